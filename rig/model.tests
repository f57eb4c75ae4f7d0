// A slow and plain model of a rig signal, written from its rules. It sees a whole profile at once,
// rounds no position, and mustn't call any of the library's code.

import math { pi }
import ../stages/cell { Quality }
import ./parts { Fate, Part }
import ./point { RigPoint }

pub data Rig {
  spacing_mm: Int,
  speed_m_s: Int,
  tenths_of_hz: Int,
  wheelbase_mm: Int,
  contact_mm: Int,
  fade_mm: Int,
  travel_mm: Int,
  scale_percent: Int,
}

fn Rig.height_m(self, point: RigPoint) -> F64 {
  (point.height_m else never) * (F64(@scale_percent) / 100.0)
}

// Groups the points by their fate.
fn Rig.stretches(self, points: [RigPoint]) -> List<(Fate, List<RigPoint>)> {
  var stretches = List<(Fate, List<RigPoint>)>()
  for streak in points.chunks_by(point => @own_fate(point)) {
    fate = @own_fate(streak[0])
    is_too_short = fate == :played and streak.size * @spacing_mm < 2 * @fade_mm
    stretches.push((if is_too_short { :too_short_to_fade } else { fate }, copy streak))
  }

  stretches
}

fn Rig.own_fate(self, point: RigPoint) -> Fate {
  if Quality.all[point.quality] is not :measured | :bridged { return :invalid }

  // A scaled height counts to the nearest picometer.
  reach_m = F64(@travel_mm) / 1000.0 + if @scale_percent == 100 { 0.0 } else { 0.5e-12 }
  if @height_m(point).abs() > reach_m { :beyond_travel } else { :played }
}

pub fn Rig.parts(self, points: [RigPoint]) -> List<Part> {
  var parts = List<Part>(), track_mm = 0
  for (fate, streak) in @stretches(points) {
    start_s = F64(track_mm) / 1000.0 / F64(@speed_m_s)
    parts.push(Part {
      start_m: F64(streak[0].index * @spacing_mm) / 1000.0,
      end_m: F64((streak[0].index + streak.size) * @spacing_mm) / 1000.0,
      fate,
      start_time_s: if fate == :played { some(start_s) } else { none },
    })

    if fate == :played { track_mm += streak.size * @spacing_mm }
  }

  parts
}

fn Rig.track(self, points: [RigPoint]) -> List<F64> {
  var track = List<F64>()
  for (fate, piece) in @stretches(points) {
    if fate != :played { continue }
    for i, point in piece {
      d = min(F64(i) + 0.5, F64(piece.size - i) - 0.5) * F64(@spacing_mm)
      factor = if d < F64(@fade_mm) { (1.0 - (pi * d / F64(@fade_mm)).cos()) / 2.0 } else { 1.0 }
      track.push(@height_m(point) * factor)
    }
  }

  track
}

// Positions are in a unit that makes both a millimeter and a step whole.
fn Rig.units(self, length_mm: Int) -> Int { length_mm * @tenths_of_hz }

fn Rig.step(self) -> Int { @speed_m_s * 10_000 }

fn Rig.patch(self) -> Int { max(@step(), @units(max(@contact_mm, @spacing_mm))) }

fn Rig.mean(self, track: [F64], end: Int) -> F64 {
  (start, spacing) = (end - @patch(), @units(@spacing_mm))
  var area = 0.0
  for i in max(0, start / spacing)..min(track.size, end / spacing + 1) {
    area += track[i] * F64(max(0, min(end, (i + 1) * spacing) - max(start, i * spacing)))
  }

  area / F64(@patch())
}

// Returns the front and the rear height of each sample.
pub fn Rig.samples(self, points: [RigPoint]) -> List<(F64, F64)> {
  track = @track(points)
  var samples = List<(F64, F64)>()
  while not track.is_empty() {
    front = samples.size * @step()
    rear = front - @units(@wheelbase_mm)
    samples.push((@mean(track, front), @mean(track, rear)))
    if rear - @patch() >= @units(track.size * @spacing_mm) { break }
  }

  samples
}

// Returns how many samples are ready when more points may follow. That's those over track that is
// the same whether the last piece ends here or goes on, so no height may be 0.
pub fn Rig.ready_count(self, points: [RigPoint]) -> Int {
  more = RigPoint { index: 0, quality: u8(Int(Quality.measured)), height_m: 0.0 }
  ending = @track(points)
  going_on = @track(points + List.filled(2 * @fade_mm / @spacing_mm + 1, more))
  var settled = 0
  while settled < ending.size and ending[settled] == going_on[settled] { settled += 1 }
  if settled == 0 { 0 } else { @units(settled * @spacing_mm) / @step() + 1 }
}
