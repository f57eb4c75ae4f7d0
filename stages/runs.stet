// Marks runs of valid cells that are too short to use. In a short run the road's own shape looks
// like drift and is removed with it, so the road would seem smoother than it is.

import ../settings { Plan, PointCount }
import ./cell { Cell, keeps_marks, marks_of }

pub type RunFilter {
  min_points: PointCount,
  // The start of a run that isn't yet long enough.
  pub readonly held: List<Cell> = [],
  is_long_enough: Bool = false,
}
  claim every cell in @held { cell.quality is :measured | :bridged }
  claim @held.is_empty() or not @is_long_enough

pub fn RunFilter.new(plan: Plan) -> RunFilter { RunFilter { min_points: plan.min_run_points } }

// Takes the next cells, and returns those whose fate is now known.
pub fn RunFilter.push(edit self, cells: [Cell]) -> List<Cell> {
  claim keeps_marks(marks_of(old @held) + marks_of(cells), marks_of(result) + marks_of(@held))

  var released = List<Cell>()
  for at, cell in cells {
    invariant keeps_marks(
      marks_of(old @held) + marks_of(cells[..at]),
      marks_of(released) + marks_of(@held),
    )

    if not cell.quality.is_valid() {
      released.append(@finish())
      released.push(cell)
    } else if @is_long_enough {
      released.push(cell)
    } else {
      @held.push(cell)
      @is_long_enough = @held.size >= @min_points
      if @is_long_enough { released.append(replace(edit @held, [])) }
    }
  }

  released
}

// Ends the current run.
pub fn RunFilter.finish(edit self) -> List<Cell> {
  claim result.size == old @held.size and @held.is_empty()
  claim every cell in result { cell.quality == :too_short }

  @is_long_enough = false
  replace(edit @held, []).map(_ => Cell { quality: :too_short })
}
