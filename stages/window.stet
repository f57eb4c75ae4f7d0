// A window that slides along a run of road, and compares each point with the road around it. That
// depends only on the heights in the window, and so not on where the run began.
//
// A point's height is its own, as the profile gives it. Its level is the median height of the road
// around it, once the slope is taken out. Its deviation is how far it's above that level.

import sorted { select_nth }
import ../settings { Plan, PointCount }
import ./slope { SlopeGauge }

// The window reaches past the bump length by this much, or by two points if that's more. A median
// only ignores what takes up less than half of it. But that length is rounded, and an edge changes
// the point that it falls in, or several if the laser's readings are farther apart than the points.
const margin_nm = 150_000_000

// Each point has a slope of its own, and so needs a new median. To keep that quick, it skips points
// at an even stride, so long as that leaves this many on each side.
const min_per_side = 32

pub data Spot { index: Size, height_m: F64 }

// One point, and how it stands to the road around it.
pub data Comparison { spot: Spot, deviation_m: F64, level_m: F64, slope: F64 }

pub type Window {
  // How many points it has on each side of its middle, once it's full.
  pub readonly reach: PointCount,
  // It's half the margin, so that the points which a median skips can't use all of that up.
  max_stride: PointCount,
  heights: Deque<F64> = Deque(),
  gauge: SlopeGauge,
  // How many of the newest heights haven't been compared.
  pub readonly waiting: Size = 0,
  // The index in the profile of the next point to be compared.
  pub readonly next_index: Size = 0,
}

pub fn Window.new(plan: Plan) -> Window {
  margin = max(2, margin_nm / plan.spacing_nm)
  reach = plan.bump_points + margin
  Window { reach, max_stride: margin / 2, gauge: SlopeGauge.new(reach, plan.cutoff_points) }
}

// Takes the run's next height, and drops the oldest if there's no room for both.
pub fn Window.push(edit self, height_m: F64) {
  if @is_full() {
    @gauge.drop_oldest(@heights)
    @heights.pop_front()
  }

  @heights.push_back(height_m)
  @gauge.add_newest(@heights)
  @waiting += 1
}

// Passes over an invalid point, between two runs.
pub fn Window.skip(edit self) { @next_index += 1 }

// Forgets a run, once all of it has been compared.
pub fn Window.clear(edit self) {
  @heights.clear()
  @gauge.clear()
}

// Says whether the next point can be compared before its run ends. A run's first points wait until
// there are enough of them to tell its slope.
pub fn Window.is_ready(self) -> Bool { @is_full() and @waiting > @reach }

// Compares the oldest point that's waiting.
pub fn Window.compare_next(edit self) -> Comparison {
  (at, slope) = (@heights.size - @waiting, @gauge.slope())
  spot = Spot { index: @next_index, height_m: @heights[at] }
  deviation_m = spot.height_m - @median_around(at, slope)
  @waiting -= 1
  @next_index += 1

  // The level is the median as rounded by way of the deviation. The median itself can differ in its
  // last bit, which would change whether two fragments of a bump are joined at a tie.
  Comparison { spot, deviation_m, level_m: spot.height_m - deviation_m, slope }
}

fn Window.is_full(self) -> Bool { @heights.size == 2 * @reach + 1 }

// Off the window's middle, the road around a point shrinks on both sides, since a lopsided stretch
// would take a step or a curve for a bump.
fn Window.median_around(self, at: Int, slope: F64) -> F64 {
  reach = min(at, @heights.size - 1 - at)
  stride = (reach / min_per_side).clamp(1, @max_stride)
  per_side = (reach + stride / 2) / stride
  var leveled = List.filled(2 * per_side + 1, @heights[at])
  for i in 1..=per_side {
    // This is the middle of the points that it stands for.
    away = i * stride - stride / 2
    leveled[per_side - i] = @heights[at - away] + slope * F64(away)
    leveled[per_side + i] = @heights[at + away] - slope * F64(away)
  }

  select_nth(edit leveled, per_side, (a, b) => a < b)
  leveled[per_side]
}
