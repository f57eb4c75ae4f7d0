// Joins the stages that work by distance. Each holds some cells back, and passes the rest on.

import ../settings { Plan }
import ./bridges { Bridger }
import ./cell { Cell, keeps_marks, marks_of }
import ./drift { DriftFilter }
import ./gaps { allowed_if_kept }
import ./points { Interpolator, point_marks }
import ./runs { RunFilter }
import ./sections { Section, Sectioner }

pub type Pipeline {
  pub readonly bridger: Bridger,
  runs: RunFilter,
  drift: DriftFilter,
  interpolator: Interpolator,
  pub readonly sections: Sectioner,
  // How many cells have come in.
  pub readonly cell_count: Size = 0,
}
  claim @interpolator.next_index == @sections.delivered + @sections.held.size
  // No stage loses a cell, or adds one.
  claim @cell_count
    == @bridger.held.size
      + @runs.held.size
      + @drift.held.size
      + @interpolator.held.size
      + @interpolator.next_index
  claim if @sections.is_finished { @cell_count == @interpolator.next_index }
  // Each point has the mark that the bridger gave its cell, unless its run was too short.
  claim @bridger.cells.size == @cell_count
  claim keeps_marks(
    @bridger.marks,
    @sections.marks() + @interpolator.held + @drift.held_marks() + marks_of(@runs.held),
  )

pub fn Pipeline.new(plan: Plan) -> Pipeline {
  Pipeline {
    bridger: Bridger.new(plan),
    runs: RunFilter.new(plan),
    drift: DriftFilter.new(plan),
    interpolator: Interpolator.new(plan),
    sections: Sectioner.new(plan),
  }
}

pub fn Pipeline.push(edit self, cell: Cell) {
  proved require cell.quality != :bridged and not @sections.is_finished
  proved require (cell.quality == :measured) == (cell.measurement is not none)
  claim @cell_count == old @cell_count + 1 and not @sections.is_finished
  claim identical(@bridger.cells, old @bridger.cells + [cell])
  claim identical(@sections.profile(), (old self).sections.profile())

  @cell_count += 1
  @sections.push(@interpolator.push(@drift.push(@runs.push(@bridger.push(cell)))))
}

// Empties each stage into the next.
pub fn Pipeline.finish(edit self) {
  claim @cell_count == old @cell_count and @sections.is_finished
  claim identical(@bridger.cells, old @bridger.cells)
  claim identical(@sections.profile(), (old self).sections.profile())

  var cells = @runs.push(@bridger.finish())
  cells.append(@runs.finish())
  spec marks = @sections.marks() + @interpolator.held + @drift.held_marks() + marks_of(cells)
  prove keeps_marks(@bridger.marks, marks)
  var leveled = @drift.push(cells)
  leveled.append(@drift.finish())
  @sections.push(@interpolator.push(leveled))
  @sections.push(@interpolator.finish())
  @sections.finish()
  prove @sections.marks() == marks
}

pub fn Pipeline.next_section(edit self) -> Section? {
  // **Short bridges only.**
  claim @bridger.scan().allows(point_marks(@sections.profile()))

  section = @sections.next()
  spec later = point_marks(@sections.held.items())
    + @interpolator.held
    + @drift.held_marks()
    + marks_of(@runs.held)
  proof allowed_if_kept(@bridger.scan(), @bridger.marks, point_marks(@sections.profile()), later)
  section
}
