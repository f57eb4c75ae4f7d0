// Numbers the points, and interpolates each valid one's height at the middle of its cell. That also
// fills in the bridges, from the road's height on each side, so the body's motion isn't in them.

import ../settings { Plan }
import ../units { Spacing, meters }
import ./cell { Quality }
import ./drift { Knot, LeveledCell, leveled_marks }

// One spacing of road.
pub data Point {
  // Counts from 0 at the start of the drive.
  index: Size,
  // The middle of the point's road, from the first pulse. It's (index + 0.5) spacings.
  position_m: F64,
  quality: Quality,
  // Up is positive. Only a valid point has a height.
  height_m: F64?,
} where quality.is_valid() == (height_m is not none)

pub type Interpolator {
  spacing_nm: Spacing,
  pub readonly next_index: Size = 0,
  // The valid cells whose middles lie past the run's latest knot.
  pub readonly held: List<Quality> = [],
  // That knot, with its offset counted from the start of cell `next_index`.
  latest: Knot? = none,
}

pub fn Interpolator.new(plan: Plan) -> Interpolator { Interpolator { spacing_nm: plan.spacing_nm } }

// Says that `points` are numbered from `first`, with none skipped or repeated.
pub spec fn counts_from(points: [Point], first: Int) -> Bool {
  every i in 0..points.size { points[i].index == first + i }
}

pub spec fn point_marks(points: [Point]) -> [Quality] { points.map(point => point.quality) }

// Takes the next cells, and returns the points that can now be worked out.
pub fn Interpolator.push(edit self, cells: [LeveledCell]) -> List<Point> {
  claim point_marks(result) + @held == old @held + leveled_marks(cells)
  claim counts_from(result, old @next_index) and @next_index == old @next_index + result.size

  var points = List<Point>()
  for at, cell in cells {
    invariant point_marks(points) + @held == old @held + leveled_marks(cells[..at])

    if cell.quality.is_valid() {
      @held.push(cell.quality)
      if cell.knot is some(knot) { points.append(@advance_to(knot)) }
    } else {
      points.append(@finish())
      points.push(@next_point(cell.quality, none))
    }
  }

  points
}

// Ends the current run. A point that lies past its last knot gets that knot's height.
pub fn Interpolator.finish(edit self) -> List<Point> {
  claim result.size == old @held.size and @held.is_empty()
  claim point_marks(result) == old @held
  claim counts_from(result, old @next_index) and @next_index == old @next_index + result.size

  points = @release(@held.size, none)
  @latest = none
  points
}

// Takes the knot of the last held cell, and returns the points that lie before it.
fn Interpolator.advance_to(edit self, knot: Knot) -> List<Point> {
  require not @held.is_empty()
  claim point_marks(result) + @held == old @held
  claim counts_from(result, old @next_index) and @next_index == old @next_index + result.size

  next = Knot { ..knot, offset: F64(@held.size - 1) + knot.offset }
  count = if knot.offset < 0.5 { @held.size - 1 } else { @held.size }
  points = @release(count, next)
  @latest = Knot { ..next, offset: next.offset - F64(count) }
  points
}

fn Interpolator.release(edit self, count: Size, next: Knot?) -> List<Point> {
  claim result.size == count and @held.size == old @held.size - count
  claim point_marks(result) + @held == old @held
  claim counts_from(result, old @next_index) and @next_index == old @next_index + count

  var points = List<Point>()
  for i in 0..count {
    points.push(@next_point(@held[i], height_between(@latest, next, F64(i) + 0.5)))
  }

  @held.remove_range(0, count)
  points
}

fn Interpolator.next_point(edit self, quality: Quality, height_m: F64?) -> Point {
  index = @next_index
  @next_index += 1
  Point { index, position_m: meters(F64(index) + 0.5, @spacing_nm), quality, height_m }
}

fn height_between(before: Knot?, after: Knot?, offset: F64) -> F64 {
  if before is some(a) and after is some(b) {
    return a.height_m + (b.height_m - a.height_m) * (offset - a.offset) / (b.offset - a.offset)
  }

  nearest = before else after else panic("a run begins with a measured cell")
  nearest.height_m
}
