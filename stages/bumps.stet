// Finds bumps and dips, by comparing each point with the median of the road around it. A mean would
// be pulled up by a large bump, and would show a false dip on each side of it. On a slope the
// median would too, so the slope is taken out first.

import ../settings { Plan, PointCount, Spacing }
import ./points { Point, meters }
import ./window { Window, median_slope }

pub data Bump {
  // Where the road is at least half the notable height from its surroundings. This may reach into
  // the neighboring sections.
  start_m: F64,
  end_m: F64,
  // The point where it's farthest from them.
  peak_index: Size,
  peak_m: F64,
  // How far that is. It's negative for a dip.
  height_m: F64,
}

// The slope is measured in steps that are much shorter than the longest bump, but are long enough
// that the road's texture doesn't swamp it.
const steps_per_reach = 16

// The slope changes slowly, and a new one means sorting the window again.
const refreshes_per_reach = 4

// Returns how many points the window reaches past the bump length. A median only ignores what takes
// up less than half of it. But that length is rounded, and an edge changes the point that it falls
// in, or several if the laser's readings are farther apart than the points.
fn margin(spacing_nm: Spacing) -> Int { max(2, 100_000_000 / spacing_nm) }

// The slope is measured no farther from the window's middle than this much of the cutoff. The drift
// filter bends the road beside a step, and a slope from farther out would make a bump of that.
const slope_percent_of_cutoff = 45

pub type BumpFinder {
  spacing_nm: Spacing,
  notable_m: F64,
  // How many points the window has on each side of its middle. Near the ends of a run it shrinks on
  // both sides, since a lopsided window would take a step or a curve for a bump.
  reach: PointCount,
  // How many points at each end of the window are left out of the slope.
  inset: Size,
  // A run's first heights, which wait until there are enough of them to tell its slope.
  opening: Deque<F64> = Deque(),
  window: Window = Window.new(),
  // The index of the next point to be compared with its surroundings.
  next_index: Size = 0,
  // A rise or a dip that hasn't ended yet, and may not turn out to be notable.
  open: Bump? = none,
  found: Deque<Bump> = Deque(),
}

pub fn BumpFinder.new(plan: Plan) -> BumpFinder {
  reach = plan.bump_points + margin(plan.spacing_nm)
  inset = max(0, reach - plan.cutoff_points * slope_percent_of_cutoff / 100)
  BumpFinder { spacing_nm: plan.spacing_nm, notable_m: plan.bump_height_m, reach, inset }
}

// Takes the drive's next point.
pub fn BumpFinder.push(edit self, point: Point) {
  height_m = point.height_m else {
    @finish()
    @next_index += 1
    return
  }

  if @window.heights.is_empty() {
    @opening.push_back(height_m)
    if @opening.size == 2 * @reach + 1 { @begin_run() }
    return
  }

  @window.push(height_m)
  @window.drop_oldest()
  if @window.moved >= @reach / refreshes_per_reach { @window.set_slope(@slope_of(@window.heights)) }
  @judge_middle()
}

// Ends the current run.
pub fn BumpFinder.finish(edit self) {
  if not @opening.is_empty() { @begin_run() }
  while not @window.heights.is_empty() {
    @window.drop_oldest()
    @judge_middle()
  }

  @close()
}

// Says whether every bump that peaks before the point `index` has been found.
pub fn BumpFinder.has_passed(self, index: Int) -> Bool {
  (@open?.peak_index else @next_index) >= index
}

// Hands over the bumps that peak before the point `index`.
pub fn BumpFinder.take_before(edit self, index: Int) -> List<Bump> {
  var bumps = List<Bump>()
  while @found.first() is some(bump) and bump.peak_index < index {
    bumps.push(bump)
    @found.pop_front()
  }

  bumps
}

fn BumpFinder.begin_run(edit self) {
  @window.set_slope(@slope_of(@opening))
  while @opening.pop_front() is some(height_m) {
    @window.push(height_m)
    @judge_middle()
  }
}

fn BumpFinder.slope_of(self, heights: Deque<F64>) -> F64 {
  median_slope(heights, max(1, @reach / steps_per_reach), @inset)
}

// Each time that the window changes to an odd size, its middle has moved on by one point.
fn BumpFinder.judge_middle(edit self) {
  if @window.heights.size % 2 == 0 { return }
  height_m = @window.middle_height()
  index = @next_index
  @next_index += 1

  is_raised = height_m.abs() >= @notable_m / 2.0
  if @open is some(open) and (not is_raised or open.height_m * height_m < 0.0) { @close() }
  if not is_raised { return }

  here = Bump {
    start_m: meters(F64(index), @spacing_nm),
    end_m: meters(F64(index + 1), @spacing_nm),
    peak_index: index,
    peak_m: meters(F64(index) + 0.5, @spacing_nm),
    height_m,
  }

  so_far = @open else here
  peak = if height_m.abs() > so_far.height_m.abs() { here } else { so_far }
  @open = Bump { ..peak, start_m: so_far.start_m, end_m: here.end_m }
}

fn BumpFinder.close(edit self) {
  if @open.take() is some(bump) and bump.height_m.abs() >= @notable_m { @found.push_back(bump) }
}
