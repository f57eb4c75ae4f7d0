// Finds bumps and dips, by comparing each point with the median of the road around it. A mean would
// be pulled up by a large bump, and would show a false dip on each side of it. On a slope the
// median would too, so the slope is taken out first.

import ../settings { Plan, Spacing }
import ./points { Point, meters }
import ./window { Window }

pub data Bump {
  // Where the road is at least half the notable height from its surroundings. This may reach into
  // the neighboring sections.
  start_m: F64,
  end_m: F64,
  // The point where it's farthest from them.
  peak_index: Size,
  peak_m: F64,
  // How far that is. It's negative for a dip.
  height_m: F64,
}

pub type BumpFinder {
  spacing_nm: Spacing,
  notable_m: F64,
  window: Window,
  // How many of the window's newest points haven't been compared with their surroundings.
  waiting: Size = 0,
  // The index of the next point to be compared with its surroundings.
  next_index: Size = 0,
  // A rise or a dip that hasn't ended yet, and may not turn out to be notable.
  open: Bump? = none,
  found: Deque<Bump> = Deque(),
}

pub fn BumpFinder.new(plan: Plan) -> BumpFinder {
  BumpFinder {
    spacing_nm: plan.spacing_nm,
    notable_m: plan.bump_height_m,
    window: Window.new(plan),
  }
}

// Takes the drive's next point.
pub fn BumpFinder.push(edit self, point: Point) {
  height_m = point.height_m else {
    @finish()
    @next_index += 1
    return
  }

  @window.push(height_m)
  @waiting += 1

  // A run's first points wait until there are enough of them to tell its slope.
  while @window.is_full() and @waiting > @window.reach { @judge_next() }
}

// Ends the current run.
pub fn BumpFinder.finish(edit self) {
  while @waiting > 0 { @judge_next() }
  @window.clear()
  @close()
}

// Says whether every bump that peaks before the point `index` has been found.
pub fn BumpFinder.has_passed(self, index: Int) -> Bool {
  (@open?.peak_index else @next_index) >= index
}

// Hands over the bumps that peak before the point `index`.
pub fn BumpFinder.take_before(edit self, index: Int) -> List<Bump> {
  var bumps = List<Bump>()
  while @found.first() is some(bump) and bump.peak_index < index {
    bumps.push(bump)
    @found.pop_front()
  }

  bumps
}

fn BumpFinder.judge_next(edit self) {
  height_m = @window.height_at(@window.heights.size - @waiting)
  @waiting -= 1
  index = @next_index
  @next_index += 1

  is_raised = height_m.abs() >= @notable_m / 2.0
  if @open is some(open) and (not is_raised or open.height_m * height_m < 0.0) { @close() }
  if not is_raised { return }

  here = Bump {
    start_m: meters(F64(index), @spacing_nm),
    end_m: meters(F64(index + 1), @spacing_nm),
    peak_index: index,
    peak_m: meters(F64(index) + 0.5, @spacing_nm),
    height_m,
  }

  so_far = @open else here
  peak = if height_m.abs() > so_far.height_m.abs() { here } else { so_far }
  @open = Bump { ..peak, start_m: so_far.start_m, end_m: here.end_m }
}

fn BumpFinder.close(edit self) {
  if @open.take() is some(bump) and bump.height_m.abs() >= @notable_m { @found.push_back(bump) }
}
