// A window that slides along the road, and says how far its middle is from the road around it.

import sorted { select_nth }

pub type Window {
  pub readonly heights: Deque<F64> = Deque(),
  // The rise from one point to the next that's taken out before heights are compared.
  slope: F64 = 0.0,
  // How many points the window's start has moved since that was set.
  pub readonly moved: Size = 0,
  // The heights without the slope, from lowest to highest.
  leveled: List<F64> = [],
}

pub fn Window.new() -> Window { Window {} }

pub fn Window.push(edit self, height_m: F64) {
  @heights.push_back(height_m)
  newest = @leveled_at(@heights.size - 1)
  @leveled.insert(@leveled.partition_point(other => other < newest), newest)
}

pub fn Window.drop_oldest(edit self) {
  oldest = @leveled_at(0)
  _ = @leveled.remove(@leveled.partition_point(other => other < oldest))
  @heights.pop_front()
  @moved += 1
}

pub fn Window.set_slope(edit self, slope: F64) {
  (@slope, @moved) = (slope, 0)
  @leveled = List.filled_by(@heights.size, i => @leveled_at(i))
  @leveled.sort_by(height_m => height_m)
}

// Returns how far the middle point is above the median, once the slope is taken out.
pub fn Window.middle_height(self) -> F64 {
  @leveled_at(@heights.size / 2) - @leveled[@leveled.size / 2]
}

fn Window.leveled_at(self, i: Int) -> F64 { @heights[i] - @slope * F64(@moved + i) }

// Returns the median rise from one point to the next, measured over `step` points at a time. A bump
// goes up as well as down, so it doesn't sway this as it would a fitted line.
pub fn median_slope(heights: Deque<F64>, step: Size, inset: Size) -> F64 {
  count = heights.size - step - 2 * inset
  if count <= 0 { return 0.0 }
  var rises = List.filled_by(count, i => heights[inset + i + step] - heights[inset + i])
  middle = rises.size / 2
  select_nth(edit rises, middle, (a, b) => a < b)
  below = if rises.size % 2 == 1 {
    rises[middle]
  } else {
    rises[..middle].max_by(rise => rise) else panic("an even number of rises is at least two")
  }

  (below + rises[middle]) / 2.0 / F64(step)
}
