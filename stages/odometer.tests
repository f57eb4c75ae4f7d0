import ../settings { Settings }

// The points are 25 mm apart, and at the minimum speed each takes 5 ms.
fn spans_of(pulse_length_m: F64, pulses: [Int]) -> List<Span> {
  var odometer = Odometer.new(Settings { pulse_length_m }.plan()), spans = List<Span>()
  for time in pulses { spans.append(odometer.push(time)) }
  spans
}

fn slow_marks(pulse_length_m: F64, pulses: [Int]) -> List<Bool> {
  spans_of(pulse_length_m, pulses).map(span => span.is_too_slow)
}

test "one pulse is no road" { expect spans_of(0.1, [500]).is_empty() }

test "a long pulse is divided evenly, and what's left is carried over" {
  spans = spans_of(0.06, [1000, 7000, 10_000])
  expect spans.map(span => span.start) == [1000, 3500, 6000, 7750]
  expect spans.map(span => span.end) == [3500, 6000, 7750, 9000]
}

test "the minimum speed itself is fast enough" {
  expect slow_marks(0.025, [0, 5000, 10_001, 15_000]) == [false, true, false]
  expect slow_marks(0.0125, [0, 2500, 5000, 7500, 10_001]) == [false, true]
}

test "at a steady speed, every span is slow or none is, however near the minimum" (
  pulse_tenths_mm: u8,
  spacing_mm: u8,
  speed_m_s: u8,
) {
  (pulse_um, min_speed) = (Int(pulse_tenths_mm) * 100 + 100, Int(speed_m_s) % 40 + 1)
  settings = Settings {
    pulse_length_m: F64(pulse_um) / 1e6,
    spacing_m: F64(Int(spacing_mm) + 1) / 1000.0,
    min_speed_m_s: F64(min_speed),
  }

  wait_us = pulse_um / min_speed + each(-1, 0, 1)
  var odometer = Odometer.new(settings.plan())
  for pulse in 0..3000 {
    for span in odometer.push(pulse * wait_us) {
      expect span.is_too_slow == (wait_us * min_speed > pulse_um)
    }
  }
}

test "one late pulse doesn't make a span slow" {
  expect slow_marks(0.005, [0, 100, 200, 4000, 4100, 4200]) == [false]
}

test "a stop marks the spans that it touches, and no others" {
  expect slow_marks(0.025, [0, 1000, 60_001_000, 60_002_000]) == [false, true, false]
  expect slow_marks(0.02, [0, 1000, 60_001_000, 60_002_000, 60_003_000]) == [true, true, false]
}

test "a stall marks a span that it only just touches" {
  expect slow_marks(0.0251, [0, 6000, 7000, 8000]) == [true, true, false]
}

test "spans follow one another, as far as the pulses reach" (waits: List<u32>, length: u8) {
  var pulses: List<Int> = [0], time = 0
  for wait in waits {
    time += Int(wait) + 1
    pulses.push(time)
  }

  spans = spans_of(F64(Int(length) + 1) * 0.0003, pulses)
  expect spans.size == waits.size * (Int(length) + 1) * 3 / 250
  for i in 1..spans.size { expect spans[i].start == spans[i - 1].end }
}
