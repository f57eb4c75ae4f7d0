// Works out the body's motion during each span, and subtracts the laser's distances from it.

import ../settings { AccelerationGap, Plan }
import ../units { Spacing }
import ./cell { Cell, Margin, Motion, Measurement }
import ./channel { Channel, GoodReading }
import ./odometer { Span, Ticks, Time }

// No instrument on a car reads more than these, so a larger value is a fault or is in other units.
pub const max_laser_m = 10.0
pub const max_acceleration_m_s2 = 10_000.0

pub type Measurer {
  pub readonly spacing_nm: Spacing,
  pub readonly max_gap_us: AccelerationGap,
  pub laser: Channel = Channel.new(max_laser_m),
  pub acceleration: Channel = Channel.new(max_acceleration_m_s2),
}

pub fn Measurer.new(plan: Plan) -> Measurer {
  Measurer { spacing_nm: plan.spacing_nm, max_gap_us: plan.max_acceleration_gap_us }
}

// Says whether every reading that could affect this span has arrived.
pub fn Measurer.is_ready_for(self, span: Span) -> Bool {
  @laser.through >= span.end and @acceleration.through >= span.end + @max_gap_us
}

pub fn Measurer.forget_before(edit self, time: Int) {
  @laser.forget_before(time)
  @acceleration.forget_before(time)
}

// Says that a cell's measurement has real readings where it says, and understates no gap among
// them.
pub spec fn is_measured_from(
  cell: Cell,
  good: [GoodReading],
  span: Span,
  spacing_nm: Spacing,
) -> Bool {
  opaque
  measurement = cell.measurement else return true
  any first in 0..good.size {
    any end in first + 1..=good.size { describes(measurement, good[first..end], span, spacing_nm) }
  }
}

pub proof fn stays_measured(
  cell: Cell,
  good: [GoodReading],
  more: [GoodReading],
  span: Span,
  spacing_nm: Spacing,
) {
  require is_measured_from(cell, good, span, spacing_nm), good.is_prefix_of(more)
  claim is_measured_from(cell, more, span, spacing_nm)
}

// Each distance is multiplied by the span's duration, and each time by its length, to compare them.
spec fn describes(
  measurement: Measurement,
  readings: [GoodReading],
  span: Span,
  spacing_nm: Spacing,
) -> Bool {
  opaque
  first = readings.first() else return false
  last = readings.last() else return false
  duration = span.end_ticks - span.start_ticks
  span.start <= first.time
    and last.time < span.end
    and (first.time * span.ticks_per_us - span.start_ticks) * spacing_nm
      <= measurement.before_nm * duration
    and (span.end_ticks - last.time * span.ticks_per_us) * spacing_nm
      < (measurement.after_nm + 1) * duration
    and measurement.follows_missing == first.follows_missing
    and every i in 1..readings.size {
      limit_nm = if readings[i].follows_missing {
        measurement.inner_gap_nm
      } else {
        measurement.inner_step_nm
      }

      (readings[i].time - readings[i - 1].time) * span.ticks_per_us * spacing_nm
        <= limit_nm * duration
    }
}

// Measures a span. Spans have to come in order, since this forgets the readings before each.
pub fn Measurer.measure(edit self, span: Span) -> Cell {
  claim (result.quality == :too_slow) == span.is_too_slow
  claim (result.quality == :measured) == (result.measurement is not none)
  claim result.quality != :bridged
  claim identical(@laser.good, old @laser.good) and identical(@laser.reported, old @laser.reported)
  claim is_measured_from(result, @laser.good, span, @spacing_nm)

  @forget_before(span.start)
  if span.is_too_slow { return Cell { quality: :too_slow } }

  var motion = Motion {}, sums = Sums {}, time = span.start, next_ramp = 0, next_laser = 0
  spec readings = @laser.readings.items()
  while time < span.end {
    invariant sums.is_of(readings[next_laser - sums.count..next_laser], span)

    ramp = @ramp_at(next_ramp, time) else return Cell { quality: :no_acceleration }
    end = min(ramp.end, span.end)
    while @laser.readings.get(next_laser) is some(reading) and reading.time < end {
      invariant sums.is_of(readings[next_laser - sums.count..next_laser], span)

      next_laser += 1
      if reading.time < span.start { continue }
      body = ramp.advance(motion, seconds(reading.time - time))
      sums.add(reading, body.seconds, body.rise_m - reading.value)
    }

    motion = ramp.advance(motion, seconds(end - time))
    (time, next_ramp) = (end, next_ramp + 1)
  }

  if sums.count == 0 { return Cell { quality: :no_laser, motion } }
  measurement = sums.average(span, @spacing_nm)
  spec end = @laser.good.size - readings.size + next_laser
  prove identical(@laser.good[end - sums.count..end], readings[next_laser - sums.count..next_laser])
  Cell { quality: :measured, motion, measurement }
}

// The acceleration from now until the next reading, which is taken to change at a steady rate.
data Ramp { acceleration: F64, jerk: F64, end: Time }

// Returns the rest of the ramp that follows reading `index`, from `time` on. It's none if `time`
// isn't between two readings that are close enough together.
fn Measurer.ramp_at(self, index: Int, time: Time) -> Ramp? {
  before = try @acceleration.readings.get(index)
  after = try @acceleration.readings.get(index + 1)
  if before.time > time or after.time - before.time > @max_gap_us { return none }

  jerk = (after.value - before.value) / seconds(after.time - before.time)
  Ramp { acceleration: before.value + jerk * seconds(time - before.time), jerk, end: after.time }
}

// Integrates twice, over the ramp's first `dt` seconds.
fn Ramp.advance(self, from: Motion, dt: F64) -> Motion {
  Motion {
    seconds: from.seconds + dt,
    rise_m: from.rise_m + dt * (from.velocity_gain + dt * (@acceleration / 2.0 + dt * @jerk / 6.0)),
    velocity_gain: from.velocity_gain + dt * (@acceleration + dt * @jerk / 2.0),
  }
}

// Totals over the laser's readings in one span.
type Sums {
  count: Size = 0,
  height_m: F64 = 0.0,
  delay: F64 = 0.0,
  delay_squared: F64 = 0.0,
  first: Time = 0,
  last: Time = 0,
  follows_missing: Bool = false,
  inner_gap_us: Int = 0,
  inner_step_us: Int = 0,
}

// Says that these are the totals over some readings in a span, as far as their times go.
spec fn Sums.is_of(self, readings: [GoodReading], span: Span) -> Bool {
  first = readings.first() else return true
  last = readings.last() else return true
  span.start <= @first == first.time
    and first.time <= last.time
    and last.time == @last < span.end
    and @follows_missing == first.follows_missing
    and every i in 1..readings.size {
      limit_us = if readings[i].follows_missing { @inner_gap_us } else { @inner_step_us }
      readings[i].time - readings[i - 1].time <= limit_us
    }
}

fn Sums.add(edit self, reading: GoodReading, delay: F64, height_m: F64) {
  if @count == 0 {
    (@first, @follows_missing) = (reading.time, reading.follows_missing)
  } else {
    step_us = reading.time - @last
    @inner_step_us = max(@inner_step_us, step_us)
    if reading.follows_missing { @inner_gap_us = max(@inner_gap_us, step_us) }
  }

  @last = reading.time
  @count += 1
  @height_m += height_m
  @delay += delay
  @delay_squared += delay * delay
}

fn Sums.average(self, span: Span, spacing_nm: Spacing) -> Measurement {
  claim every readings: List<GoodReading> {
    if not readings.is_empty() and @is_of(readings, span) {
      describes(result, readings, span, spacing_nm)
    }
  }

  count = F64(@count)
  delay = @delay / count
  Measurement {
    height_m: @height_m / count,
    delay,
    delay_variance: @delay_squared / count - delay * delay,
    before_nm: distance_in(span, spacing_nm, ticks(span, @first) - span.start_ticks),
    // Both margins are measured from the start, so that a gap isn't rounded up at both of its ends.
    after_nm: spacing_nm - distance_in(span, spacing_nm, ticks(span, @last) - span.start_ticks),
    follows_missing: @follows_missing,
    inner_gap_nm: distance_in(span, spacing_nm, ticks(span, @inner_gap_us)),
    inner_step_nm: distance_in(span, spacing_nm, ticks(span, @inner_step_us)),
  }
}

// Returns how far the car goes in a part of a span's time.
fn distance_in(span: Span, spacing_nm: Spacing, part: Ticks) -> Margin {
  spec whole = span.end_ticks - span.start_ticks
  claim whole > 0 and 0 <= result * whole - part * spacing_nm < whole

  duration = span.end_ticks - span.start_ticks
  if duration <= 0 or part < 0 { panic("a reading isn't within its span") }
  Int((part * spacing_nm + duration - 1) / duration)
}

fn ticks(span: Span, microseconds: Int) -> Ticks { Ticks(microseconds) * span.ticks_per_us }

fn seconds(microseconds: Int) -> F64 { F64(microseconds) * 1e-6 }
