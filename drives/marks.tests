// Stops, crawls and dropouts of the accelerometer.

import random
import ../roadprofile { Settings }
import ../stages/sections { Stretch }
import ./car { Recording, blank, record, wavy_road }
import ./profile { invalid_of, points_of, rebuild, usual, worst_error }

test "a stop adds no road, and is marked" {
  pause = each(1, 30)
  recording =
    record(4 + pause, t => 20.0 * (min(t, 2.0) + max(0.0, t - 2.0 - F64(pause))), wavy_road)
  sections = rebuild(recording)
  expect points_of(sections).map(point => Int(point.index)) == List.filled_by(3199, i => i)
  expect invalid_of(sections) == [Stretch { start_m: 39.975, end_m: 40.025, reason: :too_slow }]
}

test "a crawl is marked from its start to its end" {
  recording = record(6, t => 20.0 * t - 16.0 * (t - 2.0).clamp(0.0, 2.0), wavy_road)
  expect invalid_of(rebuild(recording))
    == [Stretch { start_m: 40.0, end_m: 48.0, reason: :too_slow }]
}

test "exactly the minimum speed is fast enough, even if a point's time isn't whole microseconds" {
  // The pulses are exactly 2,800 microseconds apart, and a point takes 3,571.4.
  recording = record(5, t => 7.0 * t, wavy_road)
  expect invalid_of(rebuild(recording, Settings { ..usual, min_speed_m_s: 7.0 })).is_empty()
}

test "whatever is read during a crawl, no figure or height changes" {
  recording = record(6, t => 20.0 * t - 16.0 * (t - 2.0).clamp(0.0, 2.0), wavy_road)
  var wild = copy recording
  for edit reading in wild.laser {
    if 2_005_000 < reading.time_us < 3_995_000 { reading.value = F64(reading.time_us % 7) }
  }

  for edit reading in wild.acceleration {
    if 2_005_000 < reading.time_us < 3_995_000 { reading.value = 500.0 }
  }

  sections = rebuild(recording)
  expect sections[0].roughness.iri_m_km is not none and rebuild(wild) == sections
}

test "a gap in the accelerations is invalid, and so is a short run after it" {
  var recording = record(3, t => 20.0 * t, wavy_road)
  blank(edit recording.acceleration, 2_500_000, 2_600_000)
  expect invalid_of(rebuild(recording)) == [
    Stretch { start_m: 49.975, end_m: 52.0, reason: :no_acceleration },
    Stretch { start_m: 52.0, end_m: 59.975, reason: :too_short },
  ]
}

test "the car's shaking during a 25 ms dropout of the accelerometer doesn't show as road" {
  var recording = record(30, t => 6.0 * t, _ => 0.0)
  blank(edit recording.acceleration, 14_999_000, 15_022_000)
  expect worst_error(rebuild(recording), 0.0, 180.0, _ => 0.0) < 0.005
}

// The accelerometer gives from 96 to 769 readings a second, and the car goes at 5.1 to 20.1 m/s.
test "by default, no dropout of the accelerometer puts 5 mm of false road in a valid point" (
  seed: u64,
) {
  set_time_limit(120s)
  var rng = random.new(seed)
  (speed_m_s, step_us) = (5.1 + 15.0 * rng.float().powi(3), 1300 * rng.between(1, 8))
  var recording = record(16, t => speed_m_s * t, _ => 0.0)
  recording.acceleration.retain(reading => reading.time_us % step_us == 0)
  chosen = Settings { ..usual, spacing_m: 0.25 }

  // With no dropout it's all valid, up to the last acceleration.
  expect invalid_of(rebuild(recording, chosen)).all(stretch => stretch.start_m > 15.9 * speed_m_s)

  start_us = rng.between(6_000_000, 10_000_000)
  blank(edit recording.acceleration, start_us, start_us + rng.below(30_000))
  expect worst_error(rebuild(recording, chosen), 0.0, 400.0, _ => 0.0) < 0.005
}

test "pulses alone still give every position" {
  recording = Recording { ..record(1, t => 20.0 * t, wavy_road), laser: [], acceleration: [] }
  expect invalid_of(rebuild(recording))
    == [Stretch { start_m: 0.0, end_m: 19.975, reason: :no_acceleration }]
}

test "a drive with no pulses has no sections" {
  expect rebuild(Recording { ..record(1, _ => 0.0, wavy_road), pulses: [] }).is_empty()
}
