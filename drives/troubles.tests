// Drives on which everything goes wrong, in any batches and against a plain model.

import random
import ../roadprofile { Profiler, Settings }
import ../stages/channel { Reading }
import ../stages/sections { Section }
import ./car { Recording, blank, record, record_troubles, wavy_road }
import ./model { Rules }
import ./profile { drain, fine, points_of, rebuild }

// Pushes a recording in batches of random sizes, from whichever instrument chance picks.
fn rebuild_in_batches(recording: Recording, chosen: Settings, seed: u64) -> List<Section> {
  var profiler = Profiler.new(chosen), rng = random.new(seed), sections = List<Section>()
  var laser = recording.laser[..], acceleration = recording.acceleration[..]
  var pulses = recording.pulses[..], wheel_clock = 0
  while laser.size + acceleration.size + pulses.size > 0 {
    size = rng.below(if rng.chance(0.05) { 400 } else { 12 })
    match rng.below(4) {
      0 => {
        profiler.push_laser(laser.first_items(size))
        laser = laser[min(size, laser.size)..]
      }
      1 => {
        profiler.push_acceleration(acceleration.first_items(size))
        acceleration = acceleration[min(size, acceleration.size)..]
      }
      2 => {
        wheel_clock += size * 700
        count = pulses.partition_point(time => time <= wheel_clock)
        profiler.push_pulses(pulses[..count], wheel_clock)
        pulses = pulses[count..]
      }
      else => sections.append(drain(edit profiler))
    }
  }

  profiler.finish()
  sections + drain(edit profiler)
}

test "the profile is the same however the readings are batched" (seed: u64, gap_ms: u8) {
  set_time_limit(120s)
  var recording = record(3, t => 20.0 * (min(t, 1.0) + max(0.0, t - 1.5)), wavy_road)
  blank(edit recording.laser, 700_000, 700_000 + Int(gap_ms) * 200)
  blank(edit recording.acceleration, 2_000_000, 2_000_000 + Int(gap_ms) * 200)
  expect rebuild_in_batches(recording, fine, seed) == rebuild(recording, fine)
}

fn random_rules(edit rng: random.Rng) -> Rules {
  Rules {
    pulse_mm: rng.choice([5, 20, 25, 60, 700]) else never,
    spacing_mm: rng.choice([10, 25, 25, 100, 500]) else never,
    min_speed_m_s: rng.choice([1, 5, 5, 6]) else never,
    max_bridge_mm: rng.choice([0, 3, 20, 50, 100, 300, 2000]) else never,
    max_acceleration_gap_ms: rng.choice([3, 10, 25]) else never,
    min_run_mm: rng.choice([0, 0, 300, 1000]) else never,
  }
}

fn settings_for(rules: Rules) -> Settings {
  Settings {
    ..fine,
    pulse_length_m: F64(rules.pulse_mm) / 1000.0,
    spacing_m: F64(rules.spacing_mm) / 1000.0,
    min_speed_m_s: F64(rules.min_speed_m_s),
    max_bridge_m: F64(rules.max_bridge_mm) / 1000.0,
    max_acceleration_gap_s: F64(rules.max_acceleration_gap_ms) / 1000.0,
    min_run_m: F64(rules.min_run_mm) / 1000.0,
  }
}

test "on a troubled drive, every point is marked as a plain model says" (seed: u64) {
  set_time_limit(120s)
  var rng = random.new(seed)
  for _ in 0..4 {
    rules = random_rules(edit rng)
    recording = record_troubles(rules.pulse_mm, edit rng)
    sections = rebuild(recording, settings_for(rules))
    expect points_of(sections).map(point => point.quality) == rules.qualities(recording)
    expect rebuild_in_batches(recording, settings_for(rules), seed) == sections

    // A section lists each of its invalid points in just one stretch, and no valid ones.
    for section in sections {
      for point in section.points {
        listed = section.invalid.filter(each => each.start_m < point.position_m < each.end_m)
        expect listed.map(stretch => stretch.reason)
          == [point.quality].filter(quality => quality is not :measured | :bridged)
      }
    }
  }
}

// Changes each good reading that's at least `margin_us` outside all of some ranges of time.
fn spoil_outside(edit readings: [Reading], ranges: [(Int, Int)], margin_us: Int) {
  for edit reading in readings {
    next = ranges.get(ranges.partition_point(((_, end)) => end + margin_us <= reading.time_us))
    if next is some((start, _)) and start - margin_us <= reading.time_us { continue }
    reading.value -= 7.0
  }
}

test "whatever is read in an invalid stretch of any kind, no figure or height changes" (seed: u64) {
  set_time_limit(120s)
  var rng = random.new(seed)
  rules = random_rules(edit rng)
  recording = record_troubles(rules.pulse_mm, edit rng)
  sections = rebuild(recording, settings_for(rules))
  valid_times = points_of(sections)
    .filter(point => point.height_m is not none)
    .map(
      point => (
        rules.time_at(recording.pulses, point.index),
        rules.time_at(recording.pulses, point.index + 1),
      )
    )

  // An acceleration just outside valid road is needed, to interpolate up to that road's edge.
  var spoiled = copy recording
  spoil_outside(edit spoiled.laser, valid_times, 0)
  spoil_outside(edit spoiled.acceleration, valid_times, rules.max_acceleration_gap_ms * 1000)
  expect rebuild(spoiled, settings_for(rules)) == sections
}
