// Marks runs of valid cells that are too short to use. In a short run the road's own shape looks
// like drift and is removed with it, so the road would seem smoother than it is.

import ../settings { Plan, PointCount }
import ./cell { Cell }

pub type RunFilter {
  min_points: PointCount,
  // The start of a run that isn't yet long enough.
  pub readonly held: List<Cell> = [],
  is_long_enough: Bool = false,
}

pub fn RunFilter.new(plan: Plan) -> RunFilter { RunFilter { min_points: plan.min_run_points } }

// Takes the next cells, and returns those whose fate is now known.
pub fn RunFilter.push(edit self, cells: [Cell]) -> List<Cell> {
  claim result.size + @held.size == old @held.size + cells.size

  var released = List<Cell>()
  for cell in cells {
    if not cell.quality.is_valid() {
      released.append(@finish())
      released.push(cell)
    } else if @is_long_enough {
      released.push(cell)
    } else {
      @held.push(cell)
      @is_long_enough = @held.size >= @min_points
      if @is_long_enough { released.append(replace(edit @held, [])) }
    }
  }

  released
}

// Ends the current run.
pub fn RunFilter.finish(edit self) -> List<Cell> {
  claim result.size == old @held.size and @held.is_empty()

  @is_long_enough = false
  replace(edit @held, []).map(_ => Cell { quality: :too_short })
}
