// A slow and plain model of which points can be trusted, written from README.md and NOTES.md. It
// sees a whole drive at once, and mustn't call any of the library's code.

import ./car { Recording }
import ../stages/cell { Quality }
import ../stages/channel { Reading }

pub data Rules {
  pulse_mm: Int,
  spacing_mm: Int,
  min_speed_m_s: Int,
  max_bridge_mm: Int,
  max_acceleration_gap_ms: Int,
  min_run_mm: Int,
}

// A good laser reading, with its place in the recording and on the road.
data Spot { reading: Int, point: Int, position_nm: Int }

pub fn Rules.qualities(self, drive: Recording) -> List<Quality> {
  count = max(0, drive.pulses.size - 1) * @pulse_mm / @spacing_mm
  var qualities = List.filled(count, Quality.no_laser), spots = List<Spot>()
  for point in 0..count {
    (start, end) = (@time_at(drive.pulses, point), @time_at(drive.pulses, point + 1))
    if @is_slow(drive.pulses, point) or @touches_stop(drive.pulses, point) {
      qualities[point] = :too_slow
    } else if not @follows_body(drive.acceleration, start, end) {
      qualities[point] = :no_acceleration
    } else {
      for reading in first_from(drive.laser, start)..first_from(drive.laser, end) {
        if drive.laser[reading].value.is_nan() { continue }
        spacing_nm = @spacing_mm * 1_000_000
        (from, to) =
          (@scaled_time_at(drive.pulses, point), @scaled_time_at(drive.pulses, point + 1))
        within_nm =
          ((drive.laser[reading].time_us * @pulse_mm - from) * spacing_nm).ceil_div(to - from)
        spots.push(Spot { reading, point, position_nm: point * spacing_nm + within_nm })
        qualities[point] = :measured
      }
    }
  }

  @judge_gaps(spots, edit qualities)
  qualities.chunks_by(quality => quality is :measured | :bridged).flat_map(run => {
    is_short = run[0] is :measured | :bridged and run.size * @spacing_mm < @min_run_mm
    run.map(quality => if is_short { Quality.too_short } else { quality })
  })
}

// Returns the first microsecond at which the car had reached the start of a point.
pub fn Rules.time_at(self, pulses: [Int], point: Int) -> Int {
  @scaled_time_at(pulses, point).ceil_div(@pulse_mm)
}

// Returns just when it got there, multiplied by a pulse's length.
fn Rules.scaled_time_at(self, pulses: [Int], point: Int) -> Int {
  (pulse, past_mm) = (point * @spacing_mm / @pulse_mm, point * @spacing_mm % @pulse_mm)
  if past_mm == 0 { return pulses[pulse] * @pulse_mm }
  pulses[pulse] * @pulse_mm + (pulses[pulse + 1] - pulses[pulse]) * past_mm
}

// Adds up the time that each millimeter of a point took, multiplied by a pulse's length.
fn Rules.is_slow(self, pulses: [Int], point: Int) -> Bool {
  var total = 0
  for mm in point * @spacing_mm..(point + 1) * @spacing_mm {
    total += pulses[mm / @pulse_mm + 1] - pulses[mm / @pulse_mm]
  }

  total * @min_speed_m_s > @spacing_mm * 1000 * @pulse_mm
}

fn Rules.touches_stop(self, pulses: [Int], point: Int) -> Bool {
  (first, last) = (point * @spacing_mm / @pulse_mm, ((point + 1) * @spacing_mm).ceil_div(@pulse_mm))
  for i in first..last {
    if (pulses[i + 1] - pulses[i]) * @min_speed_m_s > max(@pulse_mm, @spacing_mm) * 1000 {
      return true
    }
  }

  false
}

// Says whether good accelerations surround a time, with no long wait between any two.
fn Rules.follows_body(self, readings: [Reading], start: Int, end: Int) -> Bool {
  var before: Int? = none
  for reading in readings {
    if reading.value.is_nan() { continue }
    if reading.time_us > start {
      wait_us = reading.time_us - (before else return false)
      if wait_us > @max_acceleration_gap_ms * 1000 { return false }
      if reading.time_us >= end { return true }
    }

    before = reading.time_us
  }

  false
}

fn first_from(readings: [Reading], time_us: Int) -> Int {
  readings.partition_point(reading => reading.time_us < time_us)
}

fn Rules.judge_gaps(self, spots: [Spot], edit qualities: [Quality]) {
  // A point is lost if too much of it lies before its first reading, or after its last.
  longest_nm = max(@max_bridge_mm, min(@spacing_mm, 25)) * 1_000_000
  for in_point in spots.chunks_by(spot => spot.point) {
    (first, last) = (in_point[0], in_point[in_point.size - 1])
    (start_nm, end_nm) =
      (first.point * @spacing_mm * 1_000_000, (first.point + 1) * @spacing_mm * 1_000_000)
    if first.position_nm - start_nm > longest_nm or end_nm - last.position_nm > longest_nm {
      qualities[first.point] = :no_laser
    }
  }

  // A long gap that leaves no point empty costs the point in which it ends.
  for i in 1..spots.size {
    (from, to) = (spots[i - 1], spots[i])
    ordinary_mm = if to.reading == from.reading + 1 { min(@spacing_mm, 25) } else { 0 }
    is_long = to.position_nm - from.position_nm > max(@max_bridge_mm, ordinary_mm) * 1_000_000
    if is_long and to.point <= from.point + 1 and qualities[from.point] == :measured {
      qualities[to.point] = :no_laser
    }
  }

  for i in 1..spots.size {
    (from, to) = (spots[i - 1], spots[i])
    if from.point == to.point or to.position_nm - from.position_nm > @max_bridge_mm * 1_000_000 {
      continue
    }

    if qualities[from.point] == :measured
        and qualities[to.point] == :measured
        and qualities[from.point + 1..to.point].all(quality => quality == :no_laser) {
      for point in from.point + 1..to.point { qualities[point] = :bridged }
    }
  }
}
