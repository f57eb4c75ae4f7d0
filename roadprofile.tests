import math { pi }
import random
import ./car { Recording, blank, pulse_length_m, record, record_troubles, wavy_road }
import ./model { Rules }
import ./stages/sections { Stretch }

const usual = default_settings(pulse_length_m)

fn Profiler.drain(edit self) -> List<Section> {
  var sections = List<Section>()
  while @next_section() is some(section) { sections.push(section) }
  sections
}

fn rebuild(recording: Recording, chosen: Settings = usual) -> List<Section> {
  var profiler = Profiler.new(chosen)
  profiler.push_laser(recording.laser)
  profiler.push_acceleration(recording.acceleration)
  profiler.push_pulses(recording.pulses, 0)
  profiler.finish()
  profiler.drain()
}

fn points_of(sections: [Section]) -> List<Point> { sections.flat_map(section => section.points) }

fn invalid_of(sections: [Section]) -> List<Stretch> {
  sections.flat_map(section => section.invalid)
}

// Returns the largest difference from the true road, among the valid points in a range.
fn worst_error(sections: [Section], from_m: F64, to_m: F64, road: fn(F64) -> F64) -> F64 {
  errors = points_of(sections)
    .filter(point => from_m <= point.position_m <= to_m)
    .filter_map(point => point.height_m.map(height => (height - road(point.position_m)).abs()))

  errors.max_by(error => error) else panic("no valid points")
}

test "the road comes back without the car's bounce, at a steady or a changing speed" {
  surge = each(0.0, 12.0)
  sections = rebuild(record(20, t => 20.0 * t + surge * (t / 2.0).sin(), wavy_road))
  expect invalid_of(sections).is_empty()
  expect worst_error(sections, 80.0, 310.0, wavy_road) < 0.00005
  expect worst_error(sections, 0.0, 400.0, wavy_road) < 0.002
}

test "gravity doesn't show as road at a wide spacing, where the body falls far within a point" {
  recording = record(20, t => 14.0 * t + 8.0 * t.sin(), _ => 0.0)
  sections = rebuild(recording, Settings { ..usual, spacing_m: 0.5 })
  expect invalid_of(sections).is_empty()
  expect worst_error(sections, 0.0, 300.0, _ => 0.0) < 0.00005
}

test "a stop adds no road, and is marked" {
  pause = each(1, 30)
  recording =
    record(4 + pause, t => 20.0 * (min(t, 2.0) + max(0.0, t - 2.0 - F64(pause))), wavy_road)
  sections = rebuild(recording)
  expect points_of(sections).map(point => Int(point.index)) == List.filled_by(3199, i => i)
  expect invalid_of(sections) == [Stretch { start_m: 39.975, end_m: 40.025, reason: :too_slow }]
}

test "a crawl is marked from its start to its end" {
  recording = record(6, t => 20.0 * t - 16.0 * (t - 2.0).clamp(0.0, 2.0), wavy_road)
  expect invalid_of(rebuild(recording))
    == [Stretch { start_m: 40.0, end_m: 48.0, reason: :too_slow }]
}

test "exactly the minimum speed is fast enough, even if a point's time isn't whole microseconds" {
  // The pulses are exactly 2,800 microseconds apart, and a point takes 3,571.4.
  recording = record(5, t => 7.0 * t, wavy_road)
  expect invalid_of(rebuild(recording, Settings { ..usual, min_speed_m_s: 7.0 })).is_empty()
}

test "whatever is read during a crawl, no figure or height changes" {
  recording = record(6, t => 20.0 * t - 16.0 * (t - 2.0).clamp(0.0, 2.0), wavy_road)
  var wild = copy recording
  for edit reading in wild.laser {
    if 2_005_000 < reading.time_us < 3_995_000 { reading.value = F64(reading.time_us % 7) }
  }

  for edit reading in wild.acceleration {
    if 2_005_000 < reading.time_us < 3_995_000 { reading.value = 500.0 }
  }

  sections = rebuild(recording)
  expect sections[0].roughness.iri_m_km is not none and rebuild(wild) == sections
}

test "a flat road is smooth, however the car bounces" {
  for section in rebuild(record(10, t => 20.0 * t + 3.0 * t.sin(), _ => 0.0)) {
    expect section.roughness.iri_m_km is some(iri) and iri < 0.01
  }
}

// A smooth hump that's 1 m high and `length_m` long.
fn hump(x: F64, middle_m: F64, length_m: F64) -> F64 {
  if (x - middle_m).abs() > length_m / 2.0 { return 0.0 }
  (pi * (x - middle_m) / length_m).cos().powi(2)
}

test "a hump across two sections is reported once, and so is a pothole" {
  road = record(10, t => 20.0 * t, x => 0.08 * hump(x, 100.5, 3.7) - 0.04 * hump(x, 40.0, 0.5))
  sections = rebuild(road)
  expect sections.map(section => section.bumps.size) == [1, 1]
  (pothole, speed_hump) = (sections[0].bumps[0], sections[1].bumps[0])
  expect pothole.peak_m.is_near(40.0, 0.03) and pothole.height_m.is_near(-0.04, 0.001)
  expect speed_hump.peak_m.is_near(100.5, 0.03) and speed_hump.height_m.is_near(0.08, 0.001)
  expect speed_hump.start_m < 100.0
}

test "on the side of a long wave, a hump is found at its full height, with no dip beside it" {
  // The wave's slope there is 1%.
  height_m = each(0.075, 0.025)
  road = record(
    20,
    t => 20.0 * t,
    x => {
      0.1 * (pi * (x - 200.0) / 30.0).sin() + height_m * hump(x, 200.0, 3.7)
    },
  )

  bumps = rebuild(road).flat_map(section => section.bumps)
  expect bumps.size == 1
  expect bumps[0].peak_m.is_near(200.0, 0.1) and bumps[0].height_m.is_near(height_m, 0.002)
}

// The drift filter bends the road beside a step, so this is hardest with the longest bump length
// that a short cutoff allows.
test "no settings that are accepted list a step of 100 mm" (seed: u64) {
  set_time_limit(120s)
  var rng = random.new(seed)
  var chosen = Settings {
    ..usual,
    spacing_m: 0.025 + 0.475 * rng.float(),
    cutoff_wavelength_m: 10.0 + 30.0 * rng.float().powi(4),
    bump_length_m: 20.0,
  }

  while (some(chosen.plan()) catch _ { none }) is none { chosen.bump_length_m -= 0.125 }
  edge_m = 60.0 + 10.0 * rng.float()
  step_m = if rng.chance(0.5) { 0.1 } else { -0.1 }
  sections = rebuild(record(7, t => 20.0 * t, x => if x > edge_m { step_m } else { 0.0 }), chosen)
  expect sections.flat_map(section => section.bumps).is_empty()
}

test "a bridge follows the road and not the body" {
  // At this speed the gap lasts for 50 ms, in which the body strays 0.6 mm from a straight line.
  var recording = record(10, t => 5.5 * t, _ => 0.0)
  blank(edit recording.laser, 5_035_000, 5_085_000)
  sections = rebuild(recording)
  expect points_of(sections).count(point => point.quality == :bridged) == 10
  expect worst_error(sections, 27.0, 29.0, _ => 0.0) < 0.00005
}

test "a long gap is invalid, whether its readings are NaN or never came" {
  var recording = record(4, t => 20.0 * t, wavy_road)
  blank(edit recording.laser, 2_000_000, 2_020_000)
  if each(false, true) {
    recording.laser.retain(reading => not reading.value.is_nan())
  }

  expect invalid_of(rebuild(recording))
    == [Stretch { start_m: 40.0, end_m: 40.4, reason: :no_laser }]
}

test "a gap is judged by its length, even if it leaves no point without a reading" {
  // The gap is 0.31 m from reading to reading, within one point or across two.
  start_us = each(2_005_000, 2_020_000)
  var recording = record(4, t => 20.0 * t, wavy_road)
  blank(edit recording.laser, start_us, start_us + 15_000)
  if each(false, true) {
    recording.laser.retain(reading => not reading.value.is_nan())
  }

  coarse = Settings { ..usual, spacing_m: 0.5 }
  expect invalid_of(rebuild(recording, Settings { ..coarse, max_bridge_m: 0.32 })).is_empty()
  expect invalid_of(rebuild(recording, coarse)).map(stretch => stretch.reason) == [:no_laser]
}

test "readings that never came are a gap, even if both points keep some of theirs" {
  // The last good reading is at 40.05 m, and the next is at 40.45 m.
  var recording = record(4, t => 20.0 * t, wavy_road)
  recording.laser.retain(reading => not 2_002_500 < reading.time_us < 2_022_500)
  coarse = Settings { ..usual, spacing_m: 0.25 }
  expect invalid_of(rebuild(recording, Settings { ..coarse, max_bridge_m: 0.4 })).is_empty()
  expect invalid_of(rebuild(recording, coarse))
    == [Stretch { start_m: 40.25, end_m: 40.5, reason: :no_laser }]
}

test "readings that never came are a gap, even within one point" {
  // The last good reading is at 40.02 m, and the next is at 40.47 m.
  var recording = record(4, t => 20.0 * t, wavy_road)
  recording.laser.retain(reading => not 2_001_000 < reading.time_us < 2_023_500)
  expect invalid_of(rebuild(recording, Settings { ..usual, spacing_m: 0.5 }))
    == [Stretch { start_m: 40.0, end_m: 40.5, reason: :no_laser }]
}

test "a point that's mostly in a long gap is invalid, even if the gap shows in the next one" {
  // The last good reading is at 40.02 m, and the next is at 41.48 m.
  var recording = record(4, t => 20.0 * t, wavy_road)
  blank(edit recording.laser, 2_001_001, 2_074_000)
  expect invalid_of(rebuild(recording, Settings { ..usual, spacing_m: 0.5, max_bridge_m: 0.05 }))
    == [Stretch { start_m: 40.0, end_m: 41.5, reason: :no_laser }]
}

test "a long gap at the start of a drive is marked, even within one point" {
  var recording = record(4, t => 20.0 * t, wavy_road)
  blank(edit recording.laser, 0, 24_000)
  expect invalid_of(rebuild(recording, Settings { ..usual, spacing_m: 0.5 }))
    == [Stretch { start_m: 0.0, end_m: 0.5, reason: :no_laser }]
}

test "with no bridging, the laser may still step 25 mm from one reading to the next" {
  // At this speed the readings are 12.5 mm apart.
  var recording = record(2, t => 25.0 * t, wavy_road)
  strict = Settings { ..usual, spacing_m: 0.25, max_bridge_m: 0.0, min_run_m: 0.0 }
  time_us = each(1_000_000, 1_005_000)
  recording.laser.retain(reading => reading.time_us != time_us)
  expect invalid_of(rebuild(recording, strict)).is_empty()

  recording.laser.retain(reading => reading.time_us != time_us + 500)
  expect invalid_of(rebuild(recording, strict))
    == [Stretch { start_m: 25.0, end_m: 25.25, reason: :no_laser }]
}

test "with no bridging, one missing reading makes one point invalid" {
  var recording = record(4, t => 20.0 * t, wavy_road)
  time_us = each(2_000_000, 2_000_500, 2_001_000, 2_001_500)
  blank(edit recording.laser, time_us, time_us + 1)
  points = points_of(rebuild(recording, Settings { ..usual, max_bridge_m: 0.0 }))
  expect points.count(point => point.quality != :measured) == 1
}

test "exactly the chosen length is bridged, wherever the gap begins" {
  // A point takes 3 ms, so a reading may be a third of the way through one. The gap is 0.3 m.
  var recording = record(1, t => t * 25.0 / 3.0, wavy_road)
  recording.pulses = List.filled_by(300, i => i * 3000)
  last_good_us = each(300_000, 300_500, 301_000)
  blank(edit recording.laser, last_good_us + 1, last_good_us + 36_000)
  chosen = Settings { ..usual, pulse_length_m: 0.025, min_run_m: 0.0 }
  expect points_of(rebuild(recording, chosen)).count(point => point.quality == :bridged) == 11
}

test "exactly the chosen length is bridged, even if a point's time isn't whole microseconds" {
  // A point takes 3,571.4 microseconds. The gap is 0.28 m.
  var recording = record(1, t => 7.0 * t, wavy_road)
  last_good_us = 300_000 + 500 * each(0..7)
  blank(edit recording.laser, last_good_us + 1, last_good_us + 40_000)
  expect invalid_of(rebuild(recording, Settings { ..usual, max_bridge_m: 0.28, min_run_m: 0.0 }))
    .is_empty()
}

test "a gap is measured to the nanometer, at any steady speed and spacing" (seed: u64) {
  set_time_limit(120s)
  var rng = random.new(seed)
  (speed_m_s, wait_us) = (rng.between(6, 40), rng.between(50, 5000))
  var recording = record(1, _ => 0.0, _ => 0.0)
  recording.pulses = List.filled_by(400_000 / wait_us, i => i * wait_us)
  (last_good_us, gap_us) = (500 * rng.between(200, 300), 500 * rng.between(2, 100))
  blank(edit recording.laser, last_good_us + 1, last_good_us + gap_us)

  excess_nm = each(0, 1)
  chosen = Settings {
    ..usual,
    pulse_length_m: F64(speed_m_s * wait_us) / 1e6,
    spacing_m: F64(rng.between(10, 500)) / 1000.0,
    max_bridge_m: F64(speed_m_s * gap_us * 1000 - excess_nm) / 1e9,
    min_run_m: 0.0,
  }

  // The drive may end in a point that's between two readings, and that's never bridged.
  sections = rebuild(recording, chosen)
  end_m = sections[sections.size - 1].end_m
  expect invalid_of(sections).all(stretch => stretch.end_m == end_m) == (excess_nm == 0)
}

test "one good reading is enough to end a short gap and begin a long one" {
  var recording = record(2, t => 20.0 * t, wavy_road)
  blank(edit recording.laser, 69_000, 90_000)
  blank(edit recording.laser, 90_500, 112_000)
  points = points_of(rebuild(recording, Settings { ..usual, max_bridge_m: 0.435, min_run_m: 0.0 }))
  expect points[60].quality == :bridged and points[80].quality == :no_laser
}

// Each dropout is its distance from the one before and its length, both in readings 10 mm apart.
test "no height spans a gap that's longer than the chosen length" (
  dropouts: List<(u8, u8)>,
  max_cm: u8,
  is_coarse: Bool,
) {
  set_time_limit(120s)
  var recording = record(2, t => 20.0 * t, wavy_road), gaps = List<(F64, F64)>(), at = 0
  for (wait, length) in dropouts.first_items(7) {
    (first, last) = (at + 1 + Int(wait), at + 1 + Int(wait) + Int(length) / 4)
    blank(edit recording.laser, first * 500, last * 500 + 1)
    gaps.push((F64(first - 1) / 100.0, F64(last + 1) / 100.0))
    at = last + 1
  }

  max_bridge_m = F64(Int(max_cm) / 4) / 100.0 + 0.005
  spacing_m = if is_coarse { 0.25 } else { 0.025 }
  points =
    points_of(rebuild(recording, Settings { ..usual, spacing_m, max_bridge_m, min_run_m: 0.0 }))
  for (from_m, to_m) in gaps {
    if to_m - from_m <= max_bridge_m { continue }
    touched = points.filter(point => {
      from_m - spacing_m / 2.0 <= point.position_m <= to_m + spacing_m / 2.0 + 1e-9
    })

    expect touched.any(point => point.height_m is none)

    // A point that only borders on this gap may be part of a short one next to it.
    overlap_m = spacing_m / 2.0 - 1e-9
    inside = touched.filter(point => from_m - overlap_m < point.position_m < to_m + overlap_m)
    expect inside.all(point => point.quality != :bridged)
  }

  if gaps.all(((from_m, to_m)) => to_m - from_m <= max_bridge_m) {
    expect points.all(point => point.height_m is not none)
  }
}

test "a gap in the accelerations is invalid, and so is a short run after it" {
  var recording = record(3, t => 20.0 * t, wavy_road)
  blank(edit recording.acceleration, 2_500_000, 2_600_000)
  expect invalid_of(rebuild(recording)) == [
    Stretch { start_m: 49.975, end_m: 52.0, reason: :no_acceleration },
    Stretch { start_m: 52.0, end_m: 59.975, reason: :too_short },
  ]
}

test "the car's shaking during a 25 ms dropout of the accelerometer doesn't show as road" {
  var recording = record(30, t => 6.0 * t, _ => 0.0)
  blank(edit recording.acceleration, 14_999_000, 15_022_000)
  expect worst_error(rebuild(recording), 0.0, 180.0, _ => 0.0) < 0.005
}

// The accelerometer gives from 96 to 769 readings a second, and the car goes at 5.1 to 20.1 m/s.
test "by default, no dropout of the accelerometer puts 5 mm of false road in a valid point" (
  seed: u64,
) {
  set_time_limit(120s)
  var rng = random.new(seed)
  (speed_m_s, step_us) = (5.1 + 15.0 * rng.float().powi(3), 1300 * rng.between(1, 8))
  var recording = record(16, t => speed_m_s * t, _ => 0.0)
  recording.acceleration.retain(reading => reading.time_us % step_us == 0)
  chosen = Settings { ..usual, spacing_m: 0.25 }

  // With no dropout it's all valid, up to the last acceleration.
  expect invalid_of(rebuild(recording, chosen)).all(stretch => stretch.start_m > 15.9 * speed_m_s)

  start_us = rng.between(6_000_000, 10_000_000)
  blank(edit recording.acceleration, start_us, start_us + rng.below(30_000))
  expect worst_error(rebuild(recording, chosen), 0.0, 400.0, _ => 0.0) < 0.005
}

test "pulses alone still give every position" {
  recording = Recording { ..record(1, t => 20.0 * t, wavy_road), laser: [], acceleration: [] }
  expect invalid_of(rebuild(recording))
    == [Stretch { start_m: 0.0, end_m: 19.975, reason: :no_acceleration }]
}

test "a drive with no pulses has no sections" {
  expect rebuild(Recording { ..record(1, _ => 0.0, wavy_road), pulses: [] }).is_empty()
}

test "pulses are refused if they break a promise, and everything is after the finish" {
  var profiler = Profiler.new(usual)
  profiler.push_pulses([100, 200], 500)
  expect profiler.push_pulses([500], 0) fails :out_of_order(0)
  expect profiler.push_pulses([600, 700, 700], 0) fails :out_of_order(2)
  expect profiler.push_pulses([600, -1], 0) fails :bad_time(1)
  profiler.push_pulses([501], 0)
  expect profiler.points_driven() == 1

  profiler.finish()
  expect profiler.push_pulses([900], 900) fails :finished
  expect profiler.push_laser([]) fails :finished
  expect profiler.push_acceleration([]) fails :finished
}

// Fine settings, so that a short drive goes through many windows and sections.
const fine = Settings {
  ..usual,
  section_length_m: 3.0,
  cutoff_wavelength_m: 10.0,
  min_run_m: 2.0,
  bump_height_m: 0.001,
}

// Pushes a recording in batches of random sizes, from whichever instrument chance picks.
fn rebuild_in_batches(recording: Recording, chosen: Settings, seed: u64) -> List<Section> {
  var profiler = Profiler.new(chosen), rng = random.new(seed), sections = List<Section>()
  var laser = recording.laser[..], acceleration = recording.acceleration[..]
  var pulses = recording.pulses[..], wheel_clock = 0
  while laser.size + acceleration.size + pulses.size > 0 {
    size = rng.below(if rng.chance(0.05) { 400 } else { 12 })
    match rng.below(4) {
      0 => {
        profiler.push_laser(laser.first_items(size))
        laser = laser[min(size, laser.size)..]
      }
      1 => {
        profiler.push_acceleration(acceleration.first_items(size))
        acceleration = acceleration[min(size, acceleration.size)..]
      }
      2 => {
        wheel_clock += size * 700
        count = pulses.partition_point(time => time <= wheel_clock)
        profiler.push_pulses(pulses[..count], wheel_clock)
        pulses = pulses[count..]
      }
      else => sections.append(profiler.drain())
    }
  }

  profiler.finish()
  sections + profiler.drain()
}

test "the profile is the same however the readings are batched" (seed: u64, gap_ms: u8) {
  set_time_limit(120s)
  var recording = record(3, t => 20.0 * (min(t, 1.0) + max(0.0, t - 1.5)), wavy_road)
  blank(edit recording.laser, 700_000, 700_000 + Int(gap_ms) * 200)
  blank(edit recording.acceleration, 2_000_000, 2_000_000 + Int(gap_ms) * 200)
  expect rebuild_in_batches(recording, fine, seed) == rebuild(recording, fine)
}

fn random_rules(edit rng: random.Rng) -> Rules {
  Rules {
    pulse_mm: rng.choice([5, 20, 25, 60, 700]) else never,
    spacing_mm: rng.choice([10, 25, 25, 100, 500]) else never,
    min_speed_m_s: rng.choice([1, 5, 5, 6]) else never,
    max_bridge_mm: rng.choice([0, 3, 20, 50, 100, 300, 2000]) else never,
    max_acceleration_gap_ms: rng.choice([3, 10, 25]) else never,
    min_run_mm: rng.choice([0, 0, 300, 1000]) else never,
  }
}

fn settings_for(rules: Rules) -> Settings {
  Settings {
    ..fine,
    pulse_length_m: F64(rules.pulse_mm) / 1000.0,
    spacing_m: F64(rules.spacing_mm) / 1000.0,
    min_speed_m_s: F64(rules.min_speed_m_s),
    max_bridge_m: F64(rules.max_bridge_mm) / 1000.0,
    max_acceleration_gap_s: F64(rules.max_acceleration_gap_ms) / 1000.0,
    min_run_m: F64(rules.min_run_mm) / 1000.0,
  }
}

test "on a troubled drive, every point is marked as a plain model says" (seed: u64) {
  set_time_limit(120s)
  var rng = random.new(seed)
  for _ in 0..4 {
    rules = random_rules(edit rng)
    recording = record_troubles(rules.pulse_mm, edit rng)
    sections = rebuild(recording, settings_for(rules))
    expect points_of(sections).map(point => point.quality) == rules.qualities(recording)
    expect rebuild_in_batches(recording, settings_for(rules), seed) == sections

    // A section lists each of its invalid points in just one stretch, and no valid ones.
    for section in sections {
      for point in section.points {
        listed = section.invalid.filter(each => each.start_m < point.position_m < each.end_m)
        expect listed.map(stretch => stretch.reason)
          == [point.quality].filter(quality => quality is not :measured | :bridged)
      }
    }
  }
}

// Changes each good reading that's at least `margin_us` outside all of some ranges of time.
fn spoil_outside(edit readings: [Reading], ranges: [(Int, Int)], margin_us: Int) {
  for edit reading in readings {
    next = ranges.get(ranges.partition_point(((_, end)) => end + margin_us <= reading.time_us))
    if next is some((start, _)) and start - margin_us <= reading.time_us { continue }
    reading.value -= 7.0
  }
}

test "whatever is read in an invalid stretch of any kind, no figure or height changes" (seed: u64) {
  set_time_limit(120s)
  var rng = random.new(seed)
  rules = random_rules(edit rng)
  recording = record_troubles(rules.pulse_mm, edit rng)
  sections = rebuild(recording, settings_for(rules))
  valid_times = points_of(sections)
    .filter(point => point.height_m is not none)
    .map(
      point => (
        rules.time_at(recording.pulses, point.index),
        rules.time_at(recording.pulses, point.index + 1),
      )
    )

  // An acceleration just outside valid road is needed, to interpolate up to that road's edge.
  var spoiled = copy recording
  spoil_outside(edit spoiled.laser, valid_times, 0)
  spoil_outside(edit spoiled.acceleration, valid_times, rules.max_acceleration_gap_ms * 1000)
  expect rebuild(spoiled, settings_for(rules)) == sections
}

test "a standing car's readings aren't kept" {
  var profiler = Profiler.new(usual)
  profiler.push_pulses(if each(false, true) { [0, 1000, 2000, 3000] } else { List<Int>() }, 0)
  for second in 0..5 {
    readings =
      List.filled_by(1000, i => Reading { time_us: second * 1_000_000 + i * 1000, value: 0.3 })
    profiler.push_pulses([], second * 1_000_000 + 999_999)
    profiler.push_laser(readings)
    profiler.push_acceleration(readings)
    expect profiler.measurer.laser.readings.size == 1
    expect profiler.measurer.acceleration.readings.size == 1
  }
}

// One thing that a logger might do. A wait is 2^n microseconds, and so may be an instant or years.
type Wait = Int where 0 <= it <= 52
type Step = laser(Wait, i8) | acceleration(Wait, i8) | pulse(Wait) | steady(u8) | collect
type Steps = List<Step> where it.size <= 60

test "any drive gives finite heights at every position" (steps: Steps, is_coarse: Bool) {
  set_time_limit(120s)
  (pulse_mm, spacing_mm) = if is_coarse { (1700, 500) } else { (7, 25) }
  var profiler = Profiler.new(Settings {
    ..fine,
    pulse_length_m: F64(pulse_mm) / 1000.0,
    spacing_m: F64(spacing_mm) / 1000.0,
    min_run_m: 0.0,
    min_speed_m_s: 0.1,
    max_bridge_m: 100.0,
    max_acceleration_gap_s: 1.0,
  })

  var time_us = 0, pulse_count = 0, sections = List<Section>()
  for step in steps {
    match step {
      :laser(wait, value) => {
        time_us += 1 << wait
        profiler.push_laser([Reading { time_us, value: F64(value) / 12.8 }])
      }
      :acceleration(wait, value) => {
        time_us += 1 << wait
        profiler.push_acceleration([Reading { time_us, value: F64(value) * 78.0 }])
      }
      :pulse(wait) => {
        (time_us, pulse_count) = (time_us + (1 << wait), pulse_count + 1)
        profiler.push_pulses([time_us], time_us)
      }
      :steady(count) => for i in 0..Int(count) {
        (time_us, pulse_count) = (time_us + 1 + Int(count), pulse_count + 1)
        profiler.push_pulses([time_us], time_us)
        profiler.push_acceleration([Reading { time_us, value: 9.81 }])
        if i % 3 == 0 {
          profiler.push_laser([Reading { time_us, value: F64(i % 7) }])
        }
      }
      :collect => sections.append(profiler.drain())
    }
  }

  profiler.finish()
  points = points_of(sections + profiler.drain())
  expect points.size == max(0, pulse_count - 1) * pulse_mm / spacing_mm
  for i, point in points {
    expect point.position_m.is_near((F64(i) + 0.5) * F64(spacing_mm) / 1000.0, 1e-9)
    if point.height_m is some(height) { expect height.is_finite() }
  }
}
