// The road that's played, and its mean height under a tire. Heights are whole picometers, so that
// a mean is as exact at the end of a long drive as at its start.

import ../settings { Spacing }

// A stretch of the track, in nanometers from its start. It may lie past either end.
pub data Patch { start_nm: Int, end_nm: Int } where start_nm < end_nm

pub fn Patch.moved_back(self, distance_nm: Int) -> Patch {
  Patch { start_nm: @start_nm - distance_nm, end_nm: @end_nm - distance_nm }
}

pub type Track {
  spacing_nm: Spacing,
  // How many points have been forgotten.
  dropped: Size = 0,
  // The sum of all the heights before each point that's still held, and then the sum of them all.
  pub readonly totals: Deque<i128> = Deque.of([0]),
}

pub fn Track.new(spacing_nm: Spacing) -> Track { Track { spacing_nm } }

pub fn Track.length_nm(self) -> Int { (@dropped + @totals.size - 1) * @spacing_nm }

pub fn Track.push(edit self, height_pm: Int) { @totals.push_back(@total() + height_pm) }

// Returns the mean height over a patch, rounded toward 0. The track is 0 beyond both its ends.
pub fn Track.mean_pm(self, patch: Patch) -> Int {
  area = @area_before(patch.end_nm) - @area_before(patch.start_nm)
  Int(area / (patch.end_nm - patch.start_nm))
}

// Forgets the points that a patch doesn't touch if it starts at `position_nm` or later.
pub fn Track.forget_before(edit self, position_nm: Int) {
  while @totals.size > 1 and (@dropped + 1) * @spacing_nm <= position_nm {
    @totals.pop_front()
    @dropped += 1
  }
}

fn Track.total(self) -> i128 { @totals[@totals.size - 1] }

fn Track.area_before(self, position_nm: Int) -> i128 {
  if position_nm <= 0 { return 0 }
  if position_nm >= @length_nm() { return @total() * @spacing_nm }
  at = position_nm / @spacing_nm - @dropped
  height_pm = @totals[at + 1] - @totals[at]
  @totals[at] * @spacing_nm + height_pm * (position_nm % @spacing_nm)
}
