// A slow and plain model of which points are in a bump, for a window that reaches four points to
// each side. It sees a whole run at once, and mustn't call any of the library's code.
//
// Heights are in millimeters, and 15 is notable. They have to be so coarse that a point is either
// at its level or a notable height from it.

// Says of each point whether it's in a bump. One that has no height is invalid.
pub fn plain_cover(heights_mm: [Int?]) -> List<Bool> {
  var cover = List<Bool>()
  for chunk in heights_mm.chunks_by(height => height is none) {
    run = chunk.filter_map(height => height)
    if run.is_empty() { cover.grow_by(chunk.size, false) }
    cover.append(run_cover(run))
  }

  cover
}

// Returns the median rise over the nine points of a run that are nearest to `index`. Where there's
// a choice, it's the one that's nearest to halfway between the quartiles.
fn slope_at(run: [Int], index: Int) -> Int {
  nearest = run[(index - 4).clamp(0, max(0, run.size - 9))..].first_items(9)
  rises = List.filled_by(nearest.size - 1, i => nearest[i + 1] - nearest[i]).sorted()
  if rises.is_empty() { return 0 }
  quarter = (rises.size - 1) / 4
  halfway = (rises[quarter] + rises.reversed()[quarter]) / 2
  choices: List<Int> = [halfway]
  medians = (choices + rises).filter(slope => {
    2 * max(rises.count(rise => rise < slope), rises.count(rise => rise > slope)) <= rises.size
  })

  medians.min_by(slope => (slope - halfway).abs()) else never
}

// Returns the median of the road around the point `index` of a run, once its slope is taken out.
fn level_at(run: [Int], index: Int) -> Int {
  (reach, slope) = (min(4, min(index, run.size - 1 - index)), slope_at(run, index))
  List.filled_by(2 * reach + 1, i => run[index - reach + i] - slope * (i - reach)).sorted()[reach]
}

// Says that the lowest point between two rises is half the notable height above the road around
// each one's peak, and above a line between those two levels.
fn stays_raised(run: [Int], earlier: Int, between: [Int], later: Int) -> Bool {
  lowest = between.min_by(i => run[i] - slope_at(run, earlier) * i) else never
  lines = [
    (earlier, F64(slope_at(run, earlier))),
    (later, F64(slope_at(run, later))),
    (earlier, F64(level_at(run, later) - level_at(run, earlier)) / F64(later - earlier)),
  ]

  lines.all(((peak, slope)) => {
    F64(run[lowest] - level_at(run, peak)) - slope * F64(lowest - peak) >= 7.5
  })
}

// Says which points of a run are in a bump. They're those that are off their level, and those
// between two such fragments if the road never came back there.
fn run_cover(run: [Int]) -> List<Bool> {
  indexes = List.filled_by(run.size, i => Int(i))
  levels = indexes.map(i => level_at(run, i))
  signs = indexes.map(i => (run[i] - levels[i]).sign())
  var cover = signs.map(sign => sign != 0), start = 0, end = 0
  for fragment in indexes.chunks_by(i => signs[i]) {
    sign = signs[fragment[0]]
    if sign == 0 { continue }
    between = indexes[end..fragment[0]]
    later = fragment.min_by(i => (sign * (levels[i] - run[i]), i)) else never
    if indexes[start..end].min_by(i => (sign * (levels[i] - run[i]), i)) is some(earlier)
        and signs[start] == sign
        and between.all(i => i - earlier <= 4)
        and stays_raised(run.map(mm => sign * mm), earlier, between, later) {
      for i in between { cover[i] = true }
    } else {
      start = fragment[0]
    }

    end = fragment[0] + fragment.size
  }

  cover
}
