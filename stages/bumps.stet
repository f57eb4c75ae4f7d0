// Finds bumps and dips, by comparing each point with the median of the road around it. A mean would
// be pulled up by a large bump, and would show a false dip on each side of it. On a slope the
// median would too, so the slope is taken out first.
//
// A point is raised if it deviates by half the notable height, either up or down. Neighbors that
// are raised the same way make a fragment. Where about half of the road around is at each of two
// levels, the median jumps between them, and cuts one bump into several fragments. So a bump goes
// through three stages:
// 1. It's growing while its points are raised. If it then isn't notable, it's dropped.
// 2. It's joinable while a later fragment could be part of it.
// 3. It's whole once the road itself has come back, or has gone on for too long.

import ../settings { Plan }
import ../units { Spacing, meters }
import ./points { Point }
import ./window { Comparison, Spot, Window }

pub data Bump {
  // From where the road is first at least half the notable height from its surroundings, to where
  // it last is. This may reach into the neighboring sections.
  start_m: F64,
  end_m: F64,
  // The point where it's farthest from them.
  peak_index: Size,
  peak_m: F64,
  // How far that is. It's negative for a dip.
  height_m: F64,
}

// The points from `start` to just before `end`, and the one among them that deviates most.
data Fragment { start: Size, end: Size, peak: Comparison }

// A notable fragment, and the point since its end that has come nearest to its baseline.
data Joinable { fragment: Fragment, nearest: Spot? = none }

// A straight line that stands for the road without its bumps. It has its level at `index`.
data Baseline { index: Size, level_m: F64, slope: F64 }

pub type BumpFinder {
  spacing_nm: Spacing,
  notable_m: F64,
  window: Window,
  growing: Fragment? = none,
  joinable: Joinable? = none,
  whole: Deque<Bump> = Deque(),
}

pub fn BumpFinder.new(plan: Plan) -> BumpFinder {
  BumpFinder {
    spacing_nm: plan.spacing_nm,
    notable_m: plan.bump_height_m,
    window: Window.new(plan),
  }
}

// Takes the drive's next point.
pub fn BumpFinder.push(edit self, point: Point) {
  height_m = point.height_m else {
    @finish()
    @window.skip()
    return
  }

  @window.push(height_m)
  while @window.is_ready() { @judge(@window.compare_next()) }
}

// Ends the current run.
pub fn BumpFinder.finish(edit self) {
  while @window.waiting > 0 { @judge(@window.compare_next()) }
  @window.clear()
  @stop_growing()
  @stop_joining()
}

// Says whether every bump that peaks before the point `index` is whole.
pub fn BumpFinder.has_passed(self, index: Int) -> Bool {
  earliest = @joinable?.fragment else @growing
  (earliest?.peak.spot.index else @window.next_index) >= index
}

// Hands over the bumps that peak before the point `index`.
pub fn BumpFinder.take_before(edit self, index: Int) -> List<Bump> {
  var bumps = List<Bump>()
  while @whole.first() is some(bump) and bump.peak_index < index {
    bumps.push(bump)
    @whole.pop_front()
  }

  bumps
}

fn BumpFinder.judge(edit self, point: Comparison) {
  if @growing is some(fragment) and not @is_raised(fragment.sign() * point.deviation_m) {
    @stop_growing()
  }

  if @joinable?.fragment is some(fragment) and not @is_raised(fragment.sign() * point.deviation_m) {
    @keep_or_stop_joining(point.spot)
  }

  if @is_raised(point.deviation_m.abs()) { @grow(point) }
}

fn BumpFinder.is_raised(self, deviation_m: F64) -> Bool { deviation_m >= @notable_m / 2.0 }

fn BumpFinder.grow(edit self, point: Comparison) {
  alone = Fragment { start: point.spot.index, end: point.spot.index + 1, peak: point }
  @growing = if @growing is some(fragment) { fragment.join(alone) } else { alone }
}

// Makes the growing fragment joinable, either as part of the one before it or in its place.
fn BumpFinder.stop_growing(edit self) {
  var fragment = @growing.take() else return
  if fragment.peak.deviation_m.abs() < @notable_m { return }

  if @joinable is some(joinable) and @can_join(joinable, fragment) {
    fragment = joinable.fragment.join(fragment)
  } else {
    @stop_joining()
  }

  @joinable = Joinable { fragment }
}

// The road between the two is raised from the earlier one's baseline, or that wouldn't be joinable.
// It has to be so from the later one's too, or that's a bump of its own which stands on it. And
// since a row of humps can tilt both slopes, it has to be so from a line between their levels.
fn BumpFinder.can_join(self, joinable: Joinable, later: Fragment) -> Bool {
  (earlier, sign) = (joinable.fragment, later.sign())
  nearest = joinable.nearest else panic("no point came after a fragment that ended")
  across = Baseline.between(earlier.baseline(), later.baseline())
  earlier.sign() == sign
    and @is_raised(sign * later.baseline().deviation_of(nearest))
    and @is_raised(sign * across.deviation_of(nearest))
}

// Takes a point that's past the joinable fragment, and isn't raised the same way. Its own level may
// have jumped, so it's the fragment's baseline that says whether the road has come back.
fn BumpFinder.keep_or_stop_joining(edit self, spot: Spot) {
  edit joinable = @joinable else return
  (baseline, sign) = (joinable.fragment.baseline(), joinable.fragment.sign())
  left_m = sign * baseline.deviation_of(spot)
  nearest = joinable.nearest else spot
  joinable.nearest = if left_m < sign * baseline.deviation_of(nearest) { spot } else { nearest }

  is_out_of_reach = spot.index - baseline.index > @window.reach
  if is_out_of_reach or not @is_raised(left_m) { @stop_joining() }
}

// Makes the joinable fragment a whole bump.
fn BumpFinder.stop_joining(edit self) {
  if @joinable.take() is some(joinable) { @whole.push_back(joinable.fragment.as_bump(@spacing_nm)) }
}

// It's 1 for a rise, and -1 for a dip.
fn Fragment.sign(self) -> F64 {
  if @peak.deviation_m > 0.0 { 1.0 } else { -1.0 }
}

// Returns the road around its peak.
fn Fragment.baseline(self) -> Baseline {
  Baseline { index: @peak.spot.index, level_m: @peak.level_m, slope: @peak.slope }
}

fn Fragment.join(self, later: Fragment) -> Fragment {
  peak = if later.peak.deviation_m.abs() > @peak.deviation_m.abs() { later.peak } else { @peak }
  Fragment { start: @start, end: later.end, peak }
}

fn Fragment.as_bump(self, spacing_nm: Spacing) -> Bump {
  Bump {
    start_m: meters(F64(@start), spacing_nm),
    end_m: meters(F64(@end), spacing_nm),
    peak_index: @peak.spot.index,
    peak_m: meters(F64(@peak.spot.index) + 0.5, spacing_nm),
    height_m: @peak.deviation_m,
  }
}

// Returns the line through the levels of two others.
fn Baseline.between(earlier: Baseline, later: Baseline) -> Baseline {
  Baseline { ..later, slope: (later.level_m - earlier.level_m) / F64(later.index - earlier.index) }
}

fn Baseline.deviation_of(self, spot: Spot) -> F64 {
  spot.height_m - @level_m - @slope * F64(spot.index - @index)
}
