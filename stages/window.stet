// A window that slides along a run of road, and says how far a point is from the road around it.
// That depends only on the heights in it, and so not on where the run began.

import sorted { select_nth }
import ../settings { Plan, PointCount }
import ./slope { SlopeGauge }

// The window reaches past the bump length by this much, or by two points if that's more. A median
// only ignores what takes up less than half of it. But that length is rounded, and an edge changes
// the point that it falls in, or several if the laser's readings are farther apart than the points.
const margin_nm = 150_000_000

// Each point has a slope of its own, and so needs a new median. To keep that quick, it skips points
// at an even stride, so long as that leaves this many on each side.
const min_per_side = 32

pub type Window {
  // How many points it has on each side of its middle, once it's full.
  pub readonly reach: PointCount,
  // It's half the margin, so that the points which a median skips can't use all of that up.
  max_stride: PointCount,
  pub readonly heights: Deque<F64> = Deque(),
  gauge: SlopeGauge,
}

pub fn Window.new(plan: Plan) -> Window {
  margin = max(2, margin_nm / plan.spacing_nm)
  reach = plan.bump_points + margin
  Window { reach, max_stride: margin / 2, gauge: SlopeGauge.new(reach, plan.cutoff_points) }
}

pub fn Window.is_full(self) -> Bool { @heights.size == 2 * @reach + 1 }

// Takes the run's next height, and drops the oldest if there's no room for both.
pub fn Window.push(edit self, height_m: F64) {
  if @is_full() {
    @gauge.drop_oldest(@heights)
    @heights.pop_front()
  }

  @heights.push_back(height_m)
  @gauge.add_newest(@heights)
}

pub fn Window.clear(edit self) {
  @heights.clear()
  @gauge.clear()
}

// Returns how far the point `at` is above the median of the road around it, once the slope is taken
// out. Off the window's middle that road shrinks on both sides, since a lopsided stretch would take
// a step or a curve for a bump.
pub fn Window.height_at(self, at: Int) -> F64 {
  (reach, slope) = (min(at, @heights.size - 1 - at), @slope())
  stride = (reach / min_per_side).clamp(1, @max_stride)
  per_side = (reach + stride / 2) / stride
  var leveled = List.filled(2 * per_side + 1, @heights[at])
  for i in 1..=per_side {
    // This is the middle of the points that it stands for.
    away = i * stride - stride / 2
    leveled[per_side - i] = @heights[at - away] + slope * F64(away)
    leveled[per_side + i] = @heights[at + away] - slope * F64(away)
  }

  select_nth(edit leveled, per_side, (a, b) => a < b)
  @heights[at] - leveled[per_side]
}

pub fn Window.slope(self) -> F64 { @gauge.slope() }
