// Removes drift and long waves from each run of valid cells.
//
// Integrating an acceleration twice leaves an error that's a quadratic in time: an unknown height,
// an unknown velocity, and the accelerometer's bias, which may include gravity. A hill is nearly a
// quadratic in distance. So each of many overlapping windows fits both and subtracts them, and the
// windows' results are blended. Unlike a recursive filter, this shifts no wave along the road,
// needs no time to settle, and carries nothing from one run to the next.

import ../settings { Plan, PointCount }
import ./cell { Cell, Quality, marks_of }
import ./fit { Fit, Terms, evaluate }

// The road's height at the middle of a cell's readings, which is `offset` of the way through it.
pub data Knot { offset: F64, height_m: F64 }

pub data LeveledCell { quality: Quality, knot: Knot? }

// A window reaches this many hops to each side of its center.
const hops_in_reach = 4

// With this reach, a wave of the cutoff length keeps 71% of its height (-3 dB).
const reach_per_cutoff = 0.9

// At a steady speed, the terms in distance are the same as those in time. This penalty on them
// keeps a tiny change of speed from being used to fit the road's own waves. It's about the square
// of a centimeter of road against a few meters of hill.
const hill_penalty = 1e-5

pub type DriftFilter {
  hop: PointCount,
  // The cells of the current run that the next window covers.
  pub readonly held: List<Slot> = [],
  // The index in `held` of that window's center.
  center: Size = 0,
}

// A cell, with the weighted total of the heights that windows have found for it so far.
pub type Slot { cell: Cell, total_m: F64 = 0.0, weight: F64 = 0.0 }

pub fn DriftFilter.new(plan: Plan) -> DriftFilter {
  hop = (F64(plan.cutoff_points) * reach_per_cutoff / F64(hops_in_reach)).round()
  DriftFilter { hop: hop.to_int() else panic("a count of points is finite") }
}

pub spec fn DriftFilter.held_marks(self) -> [Quality] { @held.map(slot => slot.cell.quality) }

pub spec fn leveled_marks(cells: [LeveledCell]) -> [Quality] { cells.map(cell => cell.quality) }

// Takes the next cells, and returns those that no later window covers.
pub fn DriftFilter.push(edit self, cells: [Cell]) -> List<LeveledCell> {
  claim leveled_marks(result) + @held_marks() == (old self).held_marks() + marks_of(cells)

  var released = List<LeveledCell>()
  for at, cell in cells {
    invariant leveled_marks(released) + @held_marks()
      == (old self).held_marks() + marks_of(cells[..at])

    if cell.quality.is_valid() {
      @held.push(Slot { cell })
      if @held.size >= @center + @reach() { released.append(@level_window()) }
    } else {
      released.append(@finish())
      released.push(LeveledCell { quality: cell.quality, knot: none })
    }
  }

  released
}

// Ends the current run. No window is centered outside it, since one that held just the run's tip
// would fit the road there too closely.
pub fn DriftFilter.finish(edit self) -> List<LeveledCell> {
  claim result.size == old @held.size and @held.is_empty()
  claim leveled_marks(result) == (old self).held_marks()

  var released = List<LeveledCell>()
  while @center < @held.size {
    invariant leveled_marks(released) + @held_marks() == (old self).held_marks()

    released.append(@level_window())
  }

  released.append(@release(@held.size))
  @center = 0
  released
}

fn DriftFilter.reach(self) -> Int { @hop * hops_in_reach }

// Levels the window, moves it on by a hop, and returns the cells that it has left behind.
fn DriftFilter.level_window(edit self) -> List<LeveledCell> {
  claim leveled_marks(result) + @held_marks() == (old self).held_marks()

  level(edit @held, @center, @reach())
  behind = max(0, @center + @hop - @reach() + 1)
  @center += @hop - behind
  @release(behind)
}

fn DriftFilter.release(edit self, count: Size) -> List<LeveledCell> {
  claim result.size == count and @held.size == old @held.size - count
  claim leveled_marks(result) + @held_marks() == (old self).held_marks()

  released = @held[..count].map(slot => slot.leveled())
  @held.remove_range(0, count)
  released
}

fn Slot.leveled(self) -> LeveledCell {
  knot = @cell.measurement.map(measurement => Knot {
    offset: measurement.delay / @cell.motion.seconds,
    height_m: @total_m / @weight,
  })

  LeveledCell { quality: @cell.quality, knot }
}

// Fits the drift in one window, and adds what's left of each height to its slot.
fn level(edit slots: [Slot], center: Int, reach: Int) {
  claim every i in 0..slots.size { slots[i].cell.quality == (old slots)[i].cell.quality }

  var fit = Fit.new(), total_weight = 0.0
  observations = observe(slots, center, reach)
  for seen in observations {
    fit.add(seen.terms, seen.height_m, seen.weight)
    total_weight += seen.weight
  }

  fit.add([0.0, 0.0, 0.0, 1.0, 0.0], 0.0, hill_penalty * total_weight)
  fit.add([0.0, 0.0, 0.0, 0.0, 1.0], 0.0, hill_penalty * total_weight)

  drift = fit.solve()
  for seen in observations {
    slots[seen.index].total_m += seen.weight * (seen.height_m - evaluate(drift, seen.terms))
    slots[seen.index].weight += seen.weight
  }
}

// One measurement, with its drift still in it.
data Observation { index: Size, height_m: F64, terms: Terms, weight: F64 }

// Chains the cells' motions together, to give all of a window's heights the same origin.
fn observe(slots: [Slot], center: Int, reach: Int) -> List<Observation> {
  // Time and distance are scaled to run from -1 to 1, which keeps the fit well conditioned.
  var duration = 0.0
  for slot in slots { duration += slot.cell.motion.seconds }
  (time_scale, distance_scale) = (2.0 / duration, 2.0 / F64(slots.size))

  var observations = List<Observation>(), elapsed = 0.0, body_m = 0.0, velocity = 0.0
  observations.reserve(slots.size)
  for index, slot in slots {
    motion = slot.cell.motion
    if slot.cell.measurement is some(measurement) {
      t = (elapsed + measurement.delay) * time_scale - 1.0
      x = (F64(index) + measurement.delay / motion.seconds) * distance_scale - 1.0
      mean_t_squared = t * t + measurement.delay_variance * time_scale * time_scale
      observations.push(Observation {
        index,
        height_m: body_m + velocity * measurement.delay + measurement.height_m,
        terms: [1.0, t, mean_t_squared, x, x * x],
        weight: taper(F64(index - center) / F64(reach)),
      })
    }

    elapsed += motion.seconds
    body_m += velocity * motion.seconds + motion.rise_m
    velocity += motion.velocity_gain
  }

  observations
}

// Falls smoothly from 1 at a window's center to 0 just outside its ends, which are at -1 and 1.
fn taper(u: F64) -> F64 { (1.0 - u * u) * (1.0 - u * u) }
