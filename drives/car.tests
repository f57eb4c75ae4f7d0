// A simulated test car, whose body bounces by centimeters over a road that's known exactly.

import math { tau }
import random { Rng }
import ../stages/channel { Reading }

pub data Recording { laser: List<Reading>, acceleration: List<Reading>, pulses: List<Int> }

pub const pulse_length_m = 0.0196

// The body's bounce and the engine's shake, as a height in meters and a frequency.
const vibrations: [(F64, F64); 2] = [(0.03, 1.3), (0.001, 11.0)]

// Records a drive. `position` gives the meters covered at each time in seconds, and starts at 0.
pub fn record(seconds: Int, position: fn(F64) -> F64, road: fn(F64) -> F64) -> Recording {
  var recording = Recording { laser: [], acceleration: [], pulses: [0] }
  for time_us in 0..=seconds * 1_000_000 by 500 {
    t = F64(time_us) / 1e6
    (here, before) = (position(t), position(max(0.0, t - 0.0005)))
    recording.laser.push(Reading { time_us, value: body_height(t) - road(here) })
    while F64(recording.pulses.size) * pulse_length_m <= here {
      past = (here - F64(recording.pulses.size) * pulse_length_m) / (here - before)
      recording.pulses.push(time_us - (past * 500.0).round().to_int_clamped(0, 500))
    }
  }

  // The accelerometer has its own rate, feels gravity, and has a bias that creeps.
  for time_us in 0..=seconds * 1_000_000 + 1300 by 1300 {
    t = F64(time_us) / 1e6
    value = body_acceleration(t) + 9.81 + 0.00002 * t
    recording.acceleration.push(Reading { time_us, value })
  }

  recording
}

fn body_height(t: F64) -> F64 {
  var height = 0.35
  for (size, hertz) in vibrations { height += size * (tau * hertz * t + 1.0).sin() }
  height
}

fn body_acceleration(t: F64) -> F64 {
  var total = 0.0
  for (size, hertz) in vibrations {
    total -= size * (tau * hertz).powi(2) * (tau * hertz * t + 1.0).sin()
  }

  total
}

pub fn wavy_road(x: F64) -> F64 {
  0.004 * (tau * x / 7.0).sin() + 0.001 * (tau * x / 1.3).sin()
}

// Marks an instrument's readings as missing from one time to just before another.
pub fn blank(edit readings: [Reading], from_us: Int, to_us: Int) {
  for edit reading in readings {
    if from_us <= reading.time_us < to_us { reading.value = F64.nan() }
  }
}

// Records 8 m or so of a drive on which everything goes wrong now and then. The car crawls, stops
// and drives at just 5 m/s, and each instrument's readings turn to NaN or don't come.
pub fn record_troubles(pulse_mm: Int, edit rng: Rng) -> Recording {
  var pulses: List<Int> = [5000], time_us = 5000
  while pulses.size * pulse_mm < 8000 {
    speed_m_s = rng.choice([4, 5, 6, 10, 10, 17, 20, 20, 25, 25, 31, 31]) else never
    if rng.chance(0.15) { time_us += rng.below(60_000) }
    for _ in 0..rng.between(1, 1 + 1200 / pulse_mm) {
      time_us += pulse_mm * 1000 / speed_m_s
      pulses.push(time_us)
    }
  }

  laser = patchy_readings(time_us, rng.choice([250, 500, 1100]) else never, 0.02, edit rng)
  acceleration = patchy_readings(time_us, rng.choice([1000, 2300]) else never, 0.006, edit rng)
  Recording { laser, acceleration, pulses }
}

fn patchy_readings(end_us: Int, step_us: Int, dropout_chance: F64, edit rng: Rng) -> List<Reading> {
  var readings = List<Reading>(), lost = 0, is_silent = false
  for time_us in rng.below(8) * 1000..end_us + rng.between(-5000, 5000) by step_us {
    if rng.chance(dropout_chance) {
      (lost, is_silent) = (rng.between(1, 1 << rng.below(6)), rng.chance(0.5))
    }

    if lost == 0 {
      readings.push(Reading { time_us, value: rng.float() })
    } else {
      lost -= 1
      if not is_silent { readings.push(Reading { time_us, value: F64.nan() }) }
    }
  }

  readings
}
