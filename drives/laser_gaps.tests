// Which gaps in the laser's readings are bridged, and which points the others cost.

import random
import ../roadprofile { Settings }
import ../stages/sections { Stretch }
import ./car { blank, record, wavy_road }
import ./profile { invalid_of, points_of, rebuild, usual, worst_error }

test "a bridge follows the road and not the body" {
  // At this speed the gap lasts for 50 ms, in which the body strays 0.6 mm from a straight line.
  var recording = record(10, t => 5.5 * t, _ => 0.0)
  blank(edit recording.laser, 5_035_000, 5_085_000)
  sections = rebuild(recording)
  expect points_of(sections).count(point => point.quality == :bridged) == 10
  expect worst_error(sections, 27.0, 29.0, _ => 0.0) < 0.00005
}

// Returns the road that's lost, in meters, if the laser misses its readings between two good ones.
// They're a centimeter apart, and it makes no difference whether they're NaN or never came.
fn lost_to_gap(last_cm: Int, next_cm: Int, spacing_m: F64, max_bridge_m: F64) -> List<(F64, F64)> {
  var recording = record(4, t => 20.0 * t, wavy_road)
  blank(edit recording.laser, (last_cm + 1) * 500, next_cm * 500)
  if each(false, true) {
    recording.laser.retain(reading => not reading.value.is_nan())
  }

  invalid = invalid_of(rebuild(recording, Settings { ..usual, spacing_m, max_bridge_m }))
  if invalid.any(stretch => stretch.reason != :no_laser) { panic("a gap has the wrong mark") }
  invalid.map(stretch => (stretch.start_m, stretch.end_m))
}

test "a long gap costs the points that it takes" {
  expect lost_to_gap(3999, 4040, 0.025, 0.3) == [(40.0, 40.4)]
}

test "a gap is judged by its length, even within one point" {
  expect lost_to_gap(4009, 4040, 0.5, 0.32).is_empty()
  expect lost_to_gap(4009, 4040, 0.5, 0.3) == [(40.0, 40.5)]
  expect lost_to_gap(4002, 4047, 0.5, 0.3) == [(40.0, 40.5)]
}

test "a long gap across two points that both keep some readings costs the one in which it ends" {
  expect lost_to_gap(4039, 4070, 0.5, 0.32).is_empty()
  expect lost_to_gap(4039, 4070, 0.5, 0.3) == [(40.5, 41.0)]
  expect lost_to_gap(4005, 4045, 0.25, 0.4).is_empty()
  expect lost_to_gap(4005, 4045, 0.25, 0.3) == [(40.25, 40.5)]
}

test "a point that's mostly in a long gap is lost, even beside a lost one or at the start" {
  expect lost_to_gap(4002, 4148, 0.5, 0.05) == [(40.0, 41.5)]
  expect lost_to_gap(-1, 48, 0.5, 0.3) == [(0.0, 0.5)]
}

test "with no bridging, the laser may still step 25 mm from one reading to the next" {
  // At this speed the readings are 12.5 mm apart.
  var recording = record(2, t => 25.0 * t, wavy_road)
  strict = Settings { ..usual, spacing_m: 0.25, max_bridge_m: 0.0, min_run_m: 0.0 }
  time_us = each(1_000_000, 1_005_000)
  recording.laser.retain(reading => reading.time_us != time_us)
  expect invalid_of(rebuild(recording, strict)).is_empty()

  recording.laser.retain(reading => reading.time_us != time_us + 500)
  expect invalid_of(rebuild(recording, strict))
    == [Stretch { start_m: 25.0, end_m: 25.25, reason: :no_laser }]
}

test "with no bridging, one missing reading makes one point invalid" {
  var recording = record(4, t => 20.0 * t, wavy_road)
  time_us = each(2_000_000, 2_000_500, 2_001_000, 2_001_500)
  blank(edit recording.laser, time_us, time_us + 1)
  points = points_of(rebuild(recording, Settings { ..usual, max_bridge_m: 0.0 }))
  expect points.count(point => point.quality != :measured) == 1
}

test "exactly the chosen length is bridged, wherever the gap begins" {
  // A point takes 3 ms, so a reading may be a third of the way through one. The gap is 0.3 m.
  var recording = record(1, t => t * 25.0 / 3.0, wavy_road)
  recording.pulses = List.filled_by(300, i => i * 3000)
  last_good_us = each(300_000, 300_500, 301_000)
  blank(edit recording.laser, last_good_us + 1, last_good_us + 36_000)
  chosen = Settings { ..usual, pulse_length_m: 0.025, min_run_m: 0.0 }
  expect points_of(rebuild(recording, chosen)).count(point => point.quality == :bridged) == 11
}

test "exactly the chosen length is bridged, even if a point's time isn't whole microseconds" {
  // A point takes 3,571.4 microseconds. The gap is 0.28 m.
  var recording = record(1, t => 7.0 * t, wavy_road)
  last_good_us = 300_000 + 500 * each(0..7)
  blank(edit recording.laser, last_good_us + 1, last_good_us + 40_000)
  expect invalid_of(rebuild(recording, Settings { ..usual, max_bridge_m: 0.28, min_run_m: 0.0 }))
    .is_empty()
}

test "a gap is measured to the nanometer, at any steady speed and spacing" (seed: u64) {
  set_time_limit(120s)
  var rng = random.new(seed)
  (speed_m_s, wait_us) = (rng.between(6, 40), rng.between(50, 5000))
  var recording = record(1, _ => 0.0, _ => 0.0)
  recording.pulses = List.filled_by(400_000 / wait_us, i => i * wait_us)
  (last_good_us, gap_us) = (500 * rng.between(200, 300), 500 * rng.between(2, 100))
  blank(edit recording.laser, last_good_us + 1, last_good_us + gap_us)

  excess_nm = each(0, 1)
  chosen = Settings {
    ..usual,
    pulse_length_m: F64(speed_m_s * wait_us) / 1e6,
    spacing_m: F64(rng.between(10, 500)) / 1000.0,
    max_bridge_m: F64(speed_m_s * gap_us * 1000 - excess_nm) / 1e9,
    min_run_m: 0.0,
  }

  // The drive may end in a point that's between two readings, and that's never bridged.
  sections = rebuild(recording, chosen)
  end_m = sections[sections.size - 1].end_m
  expect invalid_of(sections).all(stretch => stretch.end_m == end_m) == (excess_nm == 0)
}

test "one good reading is enough to end a short gap and begin a long one" {
  var recording = record(2, t => 20.0 * t, wavy_road)
  blank(edit recording.laser, 69_000, 90_000)
  blank(edit recording.laser, 90_500, 112_000)
  points = points_of(rebuild(recording, Settings { ..usual, max_bridge_m: 0.435, min_run_m: 0.0 }))
  expect points[60].quality == :bridged and points[80].quality == :no_laser
}

// Each dropout is its distance from the one before and its length, both in readings 10 mm apart.
test "no height spans a gap that's longer than the chosen length" (
  dropouts: List<(u8, u8)>,
  max_cm: u8,
  is_coarse: Bool,
) {
  set_time_limit(120s)
  var recording = record(2, t => 20.0 * t, wavy_road), gaps = List<(F64, F64)>(), at = 0
  for (wait, length) in dropouts.first_items(7) {
    (first, last) = (at + 1 + Int(wait), at + 1 + Int(wait) + Int(length) / 4)
    blank(edit recording.laser, first * 500, last * 500 + 1)
    gaps.push((F64(first - 1) / 100.0, F64(last + 1) / 100.0))
    at = last + 1
  }

  max_bridge_m = F64(Int(max_cm) / 4) / 100.0 + 0.005
  spacing_m = if is_coarse { 0.25 } else { 0.025 }
  points =
    points_of(rebuild(recording, Settings { ..usual, spacing_m, max_bridge_m, min_run_m: 0.0 }))
  for (from_m, to_m) in gaps {
    if to_m - from_m <= max_bridge_m { continue }
    touched = points.filter(point => {
      from_m - spacing_m / 2.0 <= point.position_m <= to_m + spacing_m / 2.0 + 1e-9
    })

    expect touched.any(point => point.height_m is none)

    // A point that only borders on this gap may be part of a short one next to it.
    overlap_m = spacing_m / 2.0 - 1e-9
    inside = touched.filter(point => from_m - overlap_m < point.position_m < to_m + overlap_m)
    expect inside.all(point => point.quality != :bridged)
  }

  if gaps.all(((from_m, to_m)) => to_m - from_m <= max_bridge_m) {
    expect points.all(point => point.height_m is not none)
  }
}
