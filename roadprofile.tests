import ./car { Recording, blank, pulse_length_m, record, wavy_road }
import ./stages/cell { Quality }
import ./stages/points { Point }
import ./stages/sections { Stretch }

const usual = default_settings(pulse_length_m)

fn Profiler.drain(edit self) -> List<Section> {
  var sections = List<Section>()
  while @next_section() is some(section) { sections.push(section) }
  sections
}

fn rebuild(recording: Recording, chosen: Settings = usual) -> List<Section> {
  var profiler = Profiler.new(chosen)
  profiler.push_laser(recording.laser)
  profiler.push_acceleration(recording.acceleration)
  profiler.push_pulses(recording.pulses, 0)
  profiler.finish()
  profiler.drain()
}

fn points_of(sections: [Section]) -> List<Point> { sections.flat_map(section => section.points) }

fn invalid_of(sections: [Section]) -> List<Stretch> {
  sections.flat_map(section => section.invalid)
}

// Returns the largest difference from the true road, among the valid points in a range.
fn worst_error(sections: [Section], from_m: F64, to_m: F64, road: fn(F64) -> F64) -> F64 {
  errors = points_of(sections)
    .filter(point => from_m <= point.position_m <= to_m)
    .filter_map(point => point.height_m.map(height => (height - road(point.position_m)).abs()))

  errors.max_by(error => error) else panic("no valid points")
}

test "the road comes back without the car's bounce, at a steady or a changing speed" {
  surge = each(0.0, 12.0)
  sections = rebuild(record(20, t => 20.0 * t + surge * (t / 2.0).sin(), wavy_road))
  expect invalid_of(sections).is_empty()
  expect worst_error(sections, 80.0, 310.0, wavy_road) < 0.00005
  expect worst_error(sections, 0.0, 400.0, wavy_road) < 0.002
}

test "a stop adds no road, and is marked" {
  pause = each(1, 30)
  recording =
    record(4 + pause, t => 20.0 * (min(t, 2.0) + max(0.0, t - 2.0 - F64(pause))), wavy_road)
  sections = rebuild(recording)
  expect points_of(sections).map(point => Int(point.index)) == List.filled_by(3199, i => i)
  expect invalid_of(sections) == [Stretch { start_m: 39.975, end_m: 40.025, reason: :too_slow }]
}

test "a crawl is marked from its start to its end" {
  recording = record(6, t => 20.0 * t - 16.0 * (t - 2.0).clamp(0.0, 2.0), wavy_road)
  expect invalid_of(rebuild(recording))
    == [Stretch { start_m: 40.0, end_m: 48.0, reason: :too_slow }]
}

test "a bridge follows the road and not the body" {
  // At this speed the gap lasts for 50 ms, in which the body strays 0.6 mm from a straight line.
  var recording = record(10, t => 5.5 * t, _ => 0.0)
  blank(edit recording.laser, 5_035_000, 5_085_000)
  sections = rebuild(recording)
  expect points_of(sections).count(point => point.quality == :bridged) == 10
  expect worst_error(sections, 27.0, 29.0, _ => 0.0) < 0.00005
}

test "a long gap is invalid, whether its readings are NaN or never came" {
  var recording = record(4, t => 20.0 * t, wavy_road)
  blank(edit recording.laser, 2_000_000, 2_020_000)
  if each(false, true) {
    recording.laser.retain(reading => not reading.value.is_nan())
  }

  expect invalid_of(rebuild(recording))
    == [Stretch { start_m: 40.0, end_m: 40.4, reason: :no_laser }]
}

test "a gap in the accelerations is invalid, and so is a short run after it" {
  var recording = record(3, t => 20.0 * t, wavy_road)
  blank(edit recording.acceleration, 2_500_000, 2_600_000)
  expect invalid_of(rebuild(recording)) == [
    Stretch { start_m: 49.975, end_m: 52.0, reason: :no_acceleration },
    Stretch { start_m: 52.0, end_m: 59.975, reason: :too_short },
  ]
}

test "pulses alone still give every position" {
  recording = Recording { ..record(1, t => 20.0 * t, wavy_road), laser: [], acceleration: [] }
  expect invalid_of(rebuild(recording))
    == [Stretch { start_m: 0.0, end_m: 19.975, reason: :no_acceleration }]
}

test "a drive with no pulses has no sections" {
  expect rebuild(Recording { ..record(1, _ => 0.0, wavy_road), pulses: [] }).is_empty()
}

test "pulses are refused if they break a promise, and everything is after the finish" {
  var profiler = Profiler.new(usual)
  profiler.push_pulses([100, 200], 500)
  expect profiler.push_pulses([500], 0) fails :out_of_order(0)
  expect profiler.push_pulses([600, 700, 700], 0) fails :out_of_order(2)
  expect profiler.push_pulses([600, -1], 0) fails :bad_time(1)
  profiler.push_pulses([501], 0)
  expect profiler.points_driven() == 1

  profiler.finish()
  expect profiler.push_pulses([900], 900) fails :finished
  expect profiler.push_laser([]) fails :finished
  expect profiler.push_acceleration([]) fails :finished
}
