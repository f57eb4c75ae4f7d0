// Which marks the gaps in the laser's readings allow, in terms that only claims use. The code
// mustn't share these, or one slip would change both.

import ../settings { BridgeLength }
import ../units { Spacing }
import ./cell { Cell, Quality, keeps_marks }

// The laser may step this far with nothing missing, or a spacing if that's less.
const allowed_step_nm = 25_000_000

// What the laser found in every cell so far, and the settings by which its gaps are judged.
pub spec data Scan { cells: [Cell], spacing_nm: Spacing, max_nm: BridgeLength }

// How far apart two good readings may be, if no cell between them is empty.
pub spec fn Scan.longest_step(self, has_missing: Bool) -> Int {
  if has_missing { @max_nm } else { max(@max_nm, min(@spacing_nm, allowed_step_nm)) }
}

// Says that two cells have good readings, and that none between them does.
pub spec fn Scan.is_gap(self, from: Int, to: Int) -> Bool {
  0 <= from < to < @cells.size
    and @cells[from].measurement is not none
    and @cells[to].measurement is not none
    and every i in from + 1..to { @cells[i].measurement is none }
}

// Says that the distance from one cell's last reading to a later one's first may be bridged.
pub spec fn Scan.is_short(self, from: Int, to: Int) -> Bool {
  before = @cells.get(from)?.measurement else return false
  after = @cells.get(to)?.measurement else return false
  limit_nm = @longest_step(to > from + 1 or after.follows_missing)
  before.after_nm + (to - from - 1) * @spacing_nm + after.before_nm <= limit_nm
}

// Says that a cell has good readings, and that no long stretch of it is without one.
pub spec fn Scan.is_read(self, i: Int) -> Bool {
  @cells.get(i)?.measurement is some(measurement)
    and measurement.inner_gap_nm <= @longest_step(has_missing: true)
    and measurement.inner_step_nm <= @longest_step(has_missing: false)
    and measurement.before_nm <= @longest_step(has_missing: false)
    and measurement.after_nm <= @longest_step(has_missing: false)
}

// Says that a cell lies in a gap that may be bridged.
pub spec fn Scan.is_in_short_gap(self, i: Int) -> Bool {
  opaque
  any from in 0..i {
    any to in i + 1..@cells.size { @is_gap(from, to) and @is_short(from, to) }
  }
}

// **Short bridges only.** Says that the laser's readings justify every valid mark.
pub spec fn Scan.allows(self, marks: [Quality]) -> Bool {
  opaque
  every i, mark in marks {
    match mark {
      :bridged => @is_in_short_gap(i)
      :measured => @is_read(i) and (marks.get(i - 1) != :measured or @is_short(i - 1, i))
      else => true
    }
  }
}

// Says that every long gap shows: no point inside it is valid, and one that it touches is invalid.
pub spec fn Scan.shows_long_gaps(self, marks: [Quality]) -> Bool {
  every from in 0..marks.size {
    every to in from + 1..marks.size {
      if @is_gap(from, to) and not @is_short(from, to) {
        marks[from..to + 1].any(mark => mark is not :measured | :bridged)
          and every i in from + 1..to { marks[i] is not :measured | :bridged }
      }
    }
  }
}

pub spec fn Scan.after(self, cell: Cell) -> Scan { Scan { ..self, cells: @cells + [cell] } }

pub proof fn allowed_after(scan: Scan, cell: Cell, marks: [Quality]) {
  require scan.allows(marks)
  claim scan.after(cell).allows(marks)
}

// The marks stay allowed if short runs are made invalid, and so do the first few of them.
pub proof fn allowed_if_kept(scan: Scan, marks: [Quality], kept: [Quality], later: [Quality]) {
  require scan.allows(marks), keeps_marks(marks, kept + later)
  claim scan.allows(kept)
}

pub proof fn long_gaps_show(scan: Scan, marks: [Quality]) {
  require scan.allows(marks)
  claim scan.shows_long_gaps(marks)
}
