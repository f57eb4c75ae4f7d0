// The road that's played, and its mean height under a tire. Heights are whole picometers, so that
// a mean is as exact at the end of a long drive as at its start.

import ../units { Spacing }
import ./area { Shape, area_is_limited, area_past_end, area_within }
import ./settings { Travel }

// A stretch of the track, in nanometers from its start. It may lie past either end.
pub data Patch { start_nm: Int, end_nm: Int } where start_nm < end_nm

pub fn Patch.moved_back(self, distance_nm: Int) -> Patch {
  Patch { start_nm: @start_nm - distance_nm, end_nm: @end_nm - distance_nm }
}

pub type Track {
  pub readonly spacing_nm: Spacing,
  pub readonly travel_nm: Travel,
  // How many points have been forgotten.
  dropped: Size = 0,
  // The sum of all the heights before each point that's still held, and then the sum of them all.
  pub readonly totals: Deque<i128> = Deque.of([0]),
  // Every height that has been laid.
  pub readonly heights: ProofOnly<List<Int>> = proof_only([]),
}
  claim @totals.size > 0 and @dropped + @totals.size - 1 == @heights.size
  claim every i in 0..@totals.size { @totals[i] == @heights[..@dropped + i].sum() }
  claim every height_pm in @heights { -1000 * @travel_nm <= height_pm <= 1000 * @travel_nm }

pub spec fn Track.shape(self) -> Shape { Shape { heights: @heights, spacing_nm: @spacing_nm } }

pub fn Track.new(spacing_nm: Spacing, travel_nm: Travel) -> Track {
  Track { spacing_nm, travel_nm }
}

pub fn Track.length_nm(self) -> Int {
  claim result == @shape().length_nm()

  (@dropped + @totals.size - 1) * @spacing_nm
}

pub fn Track.push(edit self, height_pm: Int) {
  proved require -1000 * @travel_nm <= height_pm <= 1000 * @travel_nm
  claim @heights == old @heights + [height_pm]

  @totals.push_back(@total() + height_pm)
  @heights = proof_only(@heights + [height_pm])
}

// Returns the mean height over a patch. The track is 0 beyond both its ends.
pub fn Track.mean_m(self, patch: Patch) -> F64 {
  claim identical(result, F64(@shape().mean(patch.start_nm, patch.end_nm)) / 1e12)
  claim is_reachable(result, @travel_nm)
  claim if patch.end_nm <= 0 or patch.start_nm >= @shape().length_nm() { result == 0.0 }

  F64(@mean_pm(patch)) / 1e12
}

// The margin is only for the prover, which assumes the worst of each rounding in a float.
pub spec fn is_reachable(height_m: F64, travel_nm: Travel) -> Bool {
  height_m.abs() <= F64(travel_nm) / 1e9 + 1e-13
}

// It's rounded toward 0.
fn Track.mean_pm(self, patch: Patch) -> Int {
  claim result == @shape().mean(patch.start_nm, patch.end_nm)
  claim -1000 * @travel_nm <= result <= 1000 * @travel_nm
  claim if patch.end_nm <= 0 or patch.start_nm >= @shape().length_nm() { result == 0 }

  area = @area_before(patch.end_nm) - @area_before(patch.start_nm)
  proof area_is_limited(@shape(), 1000 * @travel_nm, patch.start_nm, patch.end_nm)
  Int(area / (patch.end_nm - patch.start_nm))
}

// Forgets the points that a patch doesn't touch if it starts at `position_nm` or later.
pub fn Track.forget_before(edit self, position_nm: Int) {
  while @totals.size > 1 and (@dropped + 1) * @spacing_nm <= position_nm {
    @totals.pop_front()
    @dropped += 1
  }

  prove every i in 0..@totals.size { @totals[i] == (old @totals)[@dropped - old @dropped + i] }
}

fn Track.total(self) -> i128 { @totals[@totals.size - 1] }

fn Track.area_before(self, position_nm: Int) -> i128 {
  claim result == @shape().area_before(position_nm)
  claim if position_nm >= @shape().length_nm() { result == @heights.sum() * @spacing_nm }

  if position_nm >= @length_nm() {
    proof area_past_end(@shape(), position_nm)
    return @total() * @spacing_nm
  }

  if position_nm <= 0 { return 0 }
  at = position_nm / @spacing_nm - @dropped
  height_pm = @totals[at + 1] - @totals[at]
  proof area_within(@shape(), @dropped + at, position_nm % @spacing_nm)
  @totals[at] * @spacing_nm + height_pm * (position_nm % @spacing_nm)
}
