// Measures the slope of the road in a window, as the median of its rises over a short step. A bump
// goes up as well as down, so it doesn't sway that as it would a fitted line.

import ../settings { PointCount }

// The slope is measured no farther from the window's middle than this much of the cutoff. The drift
// filter bends the road beside a step, and a slope from farther out would make a bump of that.
const percent_of_cutoff = 45

// The steps are much shorter than the longest bump. They're long enough that the road's texture
// doesn't swamp the slope, and that it turns gradually along a row of humps.
const steps_per_reach = 8

pub type SlopeGauge {
  // How many points a rise is measured over. It's odd, so a full window has two middle rises.
  step: PointCount,
  // How many points at each end of the window are left out of the rises.
  inset: Size,
  // The rises, from lowest to highest.
  rises: List<F64> = [],
}

// The window has `reach` points on each side of its middle.
pub fn SlopeGauge.new(reach: PointCount, cutoff_points: PointCount) -> SlopeGauge {
  SlopeGauge {
    step: round_up_to_odd(reach / steps_per_reach),
    inset: max(0, reach - cutoff_points * percent_of_cutoff / 100),
  }
}

// Takes the window's heights just after one has been added.
pub fn SlopeGauge.add_newest(edit self, heights: Deque<F64>) {
  start = heights.size - 1 - @inset - @step
  if start < @inset { return }
  rise = @rise_from(heights, start)
  @rises.insert(@rank_of(rise), rise)
}

// Takes a full window's heights just before the oldest is dropped.
pub fn SlopeGauge.drop_oldest(edit self, heights: Deque<F64>) {
  _ = @rises.remove(@rank_of(@rise_from(heights, @inset)))
}

pub fn SlopeGauge.clear(edit self) { @rises.clear() }

// Returns how far the road rises from one point to the next.
pub fn SlopeGauge.slope(self) -> F64 {
  if @rises.is_empty() { return 0.0 }
  last = @rises.size - 1
  (lower_quartile, upper_quartile) = (@rises[last / 4], @rises[last - last / 4])
  (lower_middle, upper_middle) = (@rises[last / 2], @rises[last - last / 2])

  // Anything between the middle two is a median. At a crest they're far apart, and their mean turns
  // on how the points fall, so this takes the one that's nearest to halfway between the two grades.
  halfway = (lower_quartile + upper_quartile) / 2.0
  halfway.clamp(lower_middle, upper_middle) / F64(@step)
}

fn SlopeGauge.rise_from(self, heights: Deque<F64>, start: Int) -> F64 {
  heights[start + @step] - heights[start]
}

fn SlopeGauge.rank_of(self, rise: F64) -> Size { @rises.partition_point(other => other < rise) }

fn round_up_to_odd(count: Size) -> Int {
  if count % 2 == 0 { count + 1 } else { count }
}
