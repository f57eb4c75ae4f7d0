import math { pi, tau }

// The points are invalid where there's no height.
fn points_of(count: Size, height_at: fn(F64) -> F64?, spacing_m: F64 = 0.025) -> List<Point> {
  List.filled_by(count, index => {
    position_m = (F64(index) + 0.5) * spacing_m
    height_m = height_at(position_m)
    Point {
      index,
      position_m,
      quality: if height_m is none { :too_slow } else { :measured },
      height_m,
    }
  })
}

fn rated(points: [Point]) -> Roughness {
  var meter = Meter.new(25_000_000)
  meter.rate(points)
}

// The index of a sine wave, from the golden car's frequency response and not from a simulation.
fn exact_iri(height_m: F64, wavelength_m: F64) -> F64 {
  w = tau * 80.0 / 3.6 / wavelength_m
  (tire, mass) = (653.0 - 0.15 * w * w, w * w)
  gain = 653.0 * mass / ((63.3 * (tire - mass) - mass * tire).hypot(6.0 * w * (tire - mass)))
  smoothing = (pi * 0.25 / wavelength_m).sin() / (pi * 0.25 / wavelength_m)
  1000.0 * gain * smoothing * height_m * tau / wavelength_m * 2.0 / pi
}

test "a sine wave has the figures that theory gives" {
  wavelength_m = each(0.8, 2.0, 5.0, 16.0, 40.0)
  points = points_of(9600, x => 0.003 * (tau * x / wavelength_m).sin())
  var meter = Meter.new(25_000_000)
  expect meter.rate(points[..3200]).iri_points == 3200 - 440

  roughness = meter.rate(points[3200..])
  expect roughness.iri_points == 6400
  expect ((roughness.iri_m_km else 0.0) / exact_iri(0.003, wavelength_m)).is_near(1.0, 0.003)
  expect (roughness.rms_height_m else 0.0).is_near(0.003 / 2.0.sqrt(), 1e-9)
}

// Works out the index the slow way: smooths the heights over `base` points, and drives the golden
// car over them in tiny steps of time, by its equations of motion.
fn plain_iri(heights: [F64], spacing_m: F64, base: Size, lead_in: Size) -> F64 {
  smoothed = List.filled_by(heights.size - base + 1, i => heights[i..i + base].sum() / F64(base))
  dt = spacing_m / (80.0 / 3.6) / 400.0
  var body = 0.0, body_rate = 0.0, wheel = 0.0, wheel_rate = 0.0, total = 0.0
  for i in 1..smoothed.size {
    slope = (smoothed[i] - smoothed[i - 1]) / spacing_m
    for _ in 0..400 {
      (body, wheel) = (body + body_rate * dt / 2.0, wheel + wheel_rate * dt / 2.0)
      suspension = 63.3 * (wheel - body) + 6.0 * (wheel_rate - body_rate)
      body_rate += suspension * dt
      wheel_rate += (653.0 * (slope - wheel) - suspension) / 0.15 * dt
      (body, wheel) = (body + body_rate * dt / 2.0, wheel + wheel_rate * dt / 2.0)
    }

    if i + base > lead_in { total += (body - wheel).abs() }
  }

  1000.0 * total / F64(heights.size - lead_in)
}

test "the index agrees with a plain simulation, at spacings that don't divide its lengths" {
  // Each spacing comes with its points in the 250 mm contact patch, and in the 11 m lead-in.
  (spacing_mm, base, lead_in) =
    each((30, 8, 367), (70, 4, 158), (100, 3, 110), (110, 2, 100), (160, 2, 69), (500, 1, 22))

  spacing_m = F64(spacing_mm) / 1000.0
  points = points_of(600, x => 0.002 * (x * 4.7).sin() + 0.004 * (x * 0.9).sin(), spacing_m)
  var meter = Meter.new(spacing_mm * 1_000_000)
  roughness = meter.rate(points)
  wanted = plain_iri(points.filter_map(point => point.height_m), spacing_m, base, lead_in)
  expect roughness.iri_points == 600 - lead_in
  expect ((roughness.iri_m_km else 0.0) / wanted).is_near(1.0, 0.001)
}

test "a step that's hidden in an invalid stretch isn't roughness" {
  roughness =
    rated(points_of(2000, x => if x < 20.0 { 0.5 } else if x > 20.025 { -0.5 } else { none }))
  expect roughness
    == Roughness { rms_height_m: 0.5, valid_points: 1999, iri_m_km: 0.0, iri_points: 1119 }
}

test "an invalid stretch doesn't water a figure down" {
  road = points_of(800, x => 0.003 * x.sin())
  expect rated(points_of(300, _ => none) + road + points_of(5000, _ => none)) == rated(road)
}

test "there's no figure without enough valid road" {
  expect rated(points_of(900, _ => none)).rms_height_m is none
  expect rated(points_of(440, x => x.sin())).iri_m_km is none
  expect rated(points_of(441, x => x.sin())).iri_m_km is not none
}
