// What a Profiler does with any calls. The tests of simulated drives are in drives/.

import ./drives/profile { drain, fine, points_of, usual }

test "pulses are refused if they break a promise, and everything is after the finish" {
  var profiler = Profiler.new(usual)
  profiler.push_pulses([100, 200], 500)
  expect profiler.push_pulses([500], 0) fails :out_of_order(0)
  expect profiler.push_pulses([600, 700, 700], 0) fails :out_of_order(2)
  expect profiler.push_pulses([600, -1], 0) fails :bad_time(1)
  profiler.push_pulses([501], 0)
  expect profiler.points_driven() == 1

  profiler.finish()
  expect profiler.push_pulses([900], 900) fails :finished
  expect profiler.push_laser([]) fails :finished
  expect profiler.push_acceleration([]) fails :finished
}

test "a standing car's readings aren't kept" {
  var profiler = Profiler.new(usual)
  profiler.push_pulses(if each(false, true) { [0, 1000, 2000, 3000] } else { List<Int>() }, 0)
  for second in 0..5 {
    readings =
      List.filled_by(1000, i => Reading { time_us: second * 1_000_000 + i * 1000, value: 0.3 })
    profiler.push_pulses([], second * 1_000_000 + 999_999)
    profiler.push_laser(readings)
    profiler.push_acceleration(readings)
    expect profiler.measurer.laser.readings.size == 1
    expect profiler.measurer.acceleration.readings.size == 1
  }
}

// One thing that a logger might do. A wait is 2^n microseconds, and so may be an instant or years.
type Wait = Int where 0 <= it <= 52
type Step = laser(Wait, i8) | acceleration(Wait, i8) | pulse(Wait) | steady(u8) | collect
type Steps = List<Step> where it.size <= 60

test "any drive gives finite heights at every position" (steps: Steps, is_coarse: Bool) {
  set_time_limit(120s)
  (pulse_mm, spacing_mm) = if is_coarse { (1700, 500) } else { (7, 25) }
  var profiler = Profiler.new(Settings {
    ..fine,
    pulse_length_m: F64(pulse_mm) / 1000.0,
    spacing_m: F64(spacing_mm) / 1000.0,
    min_run_m: 0.0,
    min_speed_m_s: 0.1,
    max_bridge_m: 100.0,
    max_acceleration_gap_s: 1.0,
  })

  var time_us = 0, pulse_count = 0, sections = List<Section>()
  for step in steps {
    match step {
      :laser(wait, value) => {
        time_us += 1 << wait
        profiler.push_laser([Reading { time_us, value: F64(value) / 12.8 }])
      }
      :acceleration(wait, value) => {
        time_us += 1 << wait
        profiler.push_acceleration([Reading { time_us, value: F64(value) * 78.0 }])
      }
      :pulse(wait) => {
        (time_us, pulse_count) = (time_us + (1 << wait), pulse_count + 1)
        profiler.push_pulses([time_us], time_us)
      }
      :steady(count) => for i in 0..Int(count) {
        (time_us, pulse_count) = (time_us + 1 + Int(count), pulse_count + 1)
        profiler.push_pulses([time_us], time_us)
        profiler.push_acceleration([Reading { time_us, value: 9.81 }])
        if i % 3 == 0 {
          profiler.push_laser([Reading { time_us, value: F64(i % 7) }])
        }
      }
      :collect => sections.append(drain(edit profiler))
    }
  }

  profiler.finish()
  points = points_of(sections + drain(edit profiler))
  expect points.size == max(0, pulse_count - 1) * pulse_mm / spacing_mm
  for i, point in points {
    expect point.position_m.is_near((F64(i) + 0.5) * F64(spacing_mm) / 1000.0, 1e-9)
    if point.height_m is some(height) { expect height.is_finite() }
  }
}
