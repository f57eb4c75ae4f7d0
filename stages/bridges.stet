// Decides which gaps in the laser's readings are short enough to bridge. The heights are filled in
// later, once the drift is gone.

import ../settings { BridgeLength, Plan }
import ../units { Spacing }
import ./cell { Cell, Margin, Quality, marks_of }
import ./gaps { Scan, allowed_after }

// A laser that reports nothing as missing may always step this far between readings, or a spacing
// if that's less. Otherwise a chosen length of 0 would make every step a gap.
const ordinary_step_nm = 25_000_000

pub type Bridger {
  pub readonly spacing_nm: Spacing,
  pub readonly max_nm: BridgeLength,
  // The cells of a gap that may yet be bridged.
  pub readonly held: List<Cell> = [],
  // The distance from the last good reading to the end of its cell, or none if no bridge can start
  // from there.
  margin_nm: Margin? = none,
  // Every cell that has come in, and the mark of each that has gone out.
  pub readonly cells: ProofOnly<List<Cell>> = proof_only([]),
  pub readonly marks: ProofOnly<List<Quality>> = proof_only([]),
}
  claim @cells.size == @marks.size + @held.size
  claim every i in @marks.size..@cells.size {
    @cells[i].quality == :no_laser and @cells[i].measurement is none
  }
  claim @margin_nm
    == if @marks.last() == :measured { @cells[@marks.size - 1].measurement?.after_nm } else { none }
  // **Short bridges only.**
  claim @scan().allows(@marks)
  claim every i in 0..@marks.size { (@marks[i] == :too_slow) == (@cells[i].quality == :too_slow) }
  claim every cell in @held { cell.quality == :no_laser }
  claim @held.is_empty() or @margin_nm is not none
  claim @held.size * @spacing_nm <= @max_nm
  claim every method { @max_nm == old @max_nm and @spacing_nm == old @spacing_nm }

pub fn Bridger.new(plan: Plan) -> Bridger {
  Bridger { spacing_nm: plan.spacing_nm, max_nm: plan.max_bridge_nm }
}

pub spec fn Bridger.scan(self) -> Scan {
  Scan { cells: @cells, spacing_nm: @spacing_nm, max_nm: @max_nm }
}

// Takes the next cell, and returns those whose fate is now known.
pub fn Bridger.push(edit self, cell: Cell) -> List<Cell> {
  proved require cell.quality != :bridged
  proved require (cell.quality == :measured) == (cell.measurement is not none)
  spec gap = old @held
  spec scan = (old self).scan()
  spec hides_a_gap = cell.measurement is some(measurement)
    and (measurement.inner_gap_nm > scan.longest_step(has_missing: true)
      or measurement.inner_step_nm > scan.longest_step(has_missing: false)
      or measurement.before_nm > scan.longest_step(has_missing: false)
      or measurement.after_nm > scan.longest_step(has_missing: false)
      or (gap.is_empty()
        and old @margin_nm is some(margin)
        and margin + measurement.before_nm > scan.longest_step(measurement.follows_missing)))
  spec closes_a_short_gap = old @margin_nm is some(margin)
    and cell.measurement is some(measurement)
    and margin + gap.size * (old @spacing_nm) + measurement.before_nm <= old @max_nm

  claim identical(@cells, old @cells + [cell]) and @marks == old @marks + marks_of(result)

  // A cell is either held, or comes out behind all that were.
  claim result.size + @held.size == gap.size + 1
  claim if result.is_empty() { @margin_nm == old @margin_nm } else { @held.is_empty() }
  claim if result.last() is some(last) {
    if hides_a_gap { last.quality == :no_laser } else { identical(last, cell) }
      and @margin_nm == last.measurement?.after_nm
  }

  // **Short bridges only.** A gap is bridged whole or not at all, and only if the good readings on
  // its two sides are close enough.
  claim every i in 0..result.size - 1 {
    result[i].quality == if closes_a_short_gap and not hides_a_gap { :bridged } else { :no_laser }
  }

  // That measures a gap as the code does, from its margins, and would share a slip in that sum.
  // This only counts cells: no more than the chosen length of road is ever made up at once.
  claim result.count(each => each.quality == :bridged) * @spacing_nm <= @max_nm

  proof allowed_after(scan, cell, @marks)
  if cell.quality == :no_laser and @can_reach(@spacing_nm) {
    @cells = proof_only(@cells + [cell])
    @held.push(cell)
    return []
  }

  kept = if @hides_long_gap(cell) { Cell { quality: :no_laser } } else { cell }
  is_bridged = kept.measurement is some(measurement) and @can_reach(measurement.before_nm)
  var released = replace(edit @held, [])
  if is_bridged {
    released = released.map(each => Cell { ..each, quality: :bridged })
  }

  released.push(kept)
  spec (from, to) = (@marks.size - 1, @cells.size)
  prove if is_bridged and to > from + 1 {
    scan.after(cell).is_gap(from, to) and scan.after(cell).is_short(from, to)
  }

  @margin_nm = kept.measurement?.after_nm
  @cells = proof_only(@cells + [cell])
  @marks = proof_only(@marks + marks_of(released))
  released
}

// Says whether too long a stretch of this cell has no reading, or too long a gap lies between it
// and a measured neighbor before it. Either would otherwise be averaged over unnoticed.
fn Bridger.hides_long_gap(self, cell: Cell) -> Bool {
  measurement = cell.measurement else return false
  unread_nm = max(measurement.inner_step_nm, max(measurement.before_nm, measurement.after_nm))
  if @is_long_gap(measurement.inner_gap_nm) or @is_long_step(unread_nm) { return true }

  if not @held.is_empty() { return false }
  margin = @margin_nm else return false
  across_nm = margin + measurement.before_nm
  if measurement.follows_missing { @is_long_gap(across_nm) } else { @is_long_step(across_nm) }
}

// Judges a stretch in which the laser reported a reading as missing.
fn Bridger.is_long_gap(self, length_nm: Int) -> Bool { length_nm > @max_nm }

// Judges a stretch that may be just the laser's step from one reading to the next.
fn Bridger.is_long_step(self, length_nm: Int) -> Bool {
  @is_long_gap(length_nm) and length_nm > min(@spacing_nm, ordinary_step_nm)
}

// Says whether a bridge could end this far past the cells that are held.
fn Bridger.can_reach(self, beyond_nm: Margin) -> Bool {
  @margin_nm is some(margin) and margin + @held.size * @spacing_nm + beyond_nm <= @max_nm
}

// A gap that the drive ends in has no far side, so it isn't bridged.
pub fn Bridger.finish(edit self) -> List<Cell> {
  claim identical(result, old @held) and @held.is_empty()
  claim identical(@cells, old @cells) and @marks == old @marks + marks_of(result)

  // With no gap open, a bridge could still start from the last reading.
  if not @held.is_empty() { @margin_nm = none }
  @marks = proof_only(@marks + marks_of(@held))
  replace(edit @held, [])
}
