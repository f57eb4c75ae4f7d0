import random { Rng }
import ../stages/cell { Quality }
import ./model { Rig }
import ./parts { Fate }
import ./settings { Travel }

const coarse = RigSettings {
  ..default_rig_settings(0.5, 25.0, 50.0),
  wheelbase_m: 1.0,
  fade_length_m: 1.0,
}

fn at_scale(height_scale: F64) -> RigSettings { RigSettings { ..coarse, height_scale } }

// Some neighboring points that are alike: how many, their quality and their height in millimeters.
type Stretch = (Int, Quality, F64?)

fn road(stretches: [Stretch], first_index: Int = 0) -> List<RigPoint> {
  var points = List<RigPoint>()
  for (count, quality, height_mm) in stretches {
    for _ in 0..count {
      height_m = height_mm.map(height => height / 1000.0)
      points.push(RigPoint {
        index: first_index + points.size,
        quality: u8(Int(quality)),
        height_m,
      })
    }
  }

  points
}

fn level(count: Int, height_mm: F64 = 10.0) -> Stretch { (count, :measured, height_mm) }

fn unread(count: Int, quality: Quality = :no_laser) -> Stretch { (count, quality, none) }

fn played(start_m: F64, end_m: F64, start_time_s: F64) -> Part {
  Part { start_m, end_m, fate: :played, start_time_s }
}

fn left_out(start_m: F64, end_m: F64, fate: Fate) -> Part {
  Part { start_m, end_m, fate, start_time_s: none }
}

data Output { samples: List<RigSample> = [], parts: List<Part> = [] }

fn Output.collect(edit self, edit signal: RigSignal) {
  while signal.next_part() is some(part) { @parts.push(part) }
  while signal.next_sample() is some(sample) { @samples.push(sample) }
}

// These give millimeters, to the nearest 0.001.
fn Output.front(self) -> List<F64> { @samples.map(sample => (sample.front_m * 1e6).round() / 1e3) }

fn Output.rear(self) -> List<F64> { @samples.map(sample => (sample.rear_m * 1e6).round() / 1e3) }

fn play(points: [RigPoint], chosen: RigSettings = coarse, batch_size: Int = 10_000) -> Output {
  var signal = RigSignal.new(chosen), output = Output {}
  for batch in points.chunks(batch_size) {
    signal.push(batch)
    output.collect(edit signal)
  }

  signal.finish()
  output.collect(edit signal)
  output
}

// The heights of a level piece that's just two fades long.
fn faded_piece(low_mm: F64, high_mm: F64) -> List<F64> { [low_mm, high_mm, high_mm, low_mm] }

// The front wheel's heights over two pieces, until the rear wheel has left them too.
fn joined(first: [F64], second: [F64]) -> List<F64> {
  List.filled(1, 0.0) + first + second + [0.0, 0.0, 0.0]
}

test "one piece is played whole, at both wheels and at any scale" {
  // A fade is two points long, and the last three columns are those and the top, as they're played.
  (height_mm, scale, low, high, top) = each(
    (10.0, 1.0, 1.464, 8.536, 10.0),
    (10.0, 0.5, 0.732, 4.268, 5.0),
    (4.0, 0.1, 0.059, 0.341, 0.4),
    (4.0, 10.0, 5.858, 34.142, 40.0),
  )

  output = play(road([level(6, height_mm)]), at_scale(scale))
  expect output.front() == [0.0, low, high, top, top, high, low, 0.0, 0.0, 0.0]
  expect output.rear() == [0.0, 0.0, 0.0, low, high, top, top, high, low, 0.0]
  expect output.samples[9] == RigSample { index: 9, time_s: 0.18, front_m: 0.0, rear_m: 0.0 }
  expect output.parts == [played(0.0, 3.0, 0.0)]
}

test "the step may be shorter than the spacing" {
  output = play(road([level(6)]), RigSettings { ..coarse, rate_hz: 100.0 })
  expect output.samples.size == 19
  expect output.front()[..7] == [0.0, 0.732, 1.464, 5.0, 8.536, 9.268, 10.0]
}

test "the step may be longer than the spacing, at any scale" {
  (scale, half, top) = each((1.0, 5.0, 10.0), (2.5, 12.5, 25.0))
  output = play(road([level(6)]), RigSettings { ..at_scale(scale), speed_m_s: 50.0 })
  expect output.front() == [0.0, half, top, half, 0.0, 0.0]
  expect output.rear() == [0.0, 0.0, half, top, half, 0.0]
}

test "the tire spreads a lone point over its contact length, and the scale changes no length" {
  height_scale = each(1.0, 2.0)
  points = road([level(400, 0.0), level(1, 40.0), level(399, 0.0)])
  output = play(points, RigSettings { ..default_rig_settings(0.025, 10.0, 1000.0), height_scale })
  var unscaled: List<F64> = [2.0, 4.0]
  unscaled += List.filled(18, 5.0) + [3.0, 1.0]
  bump = unscaled.map(height_mm => height_mm * height_scale)
  expect output.front() == List.filled(1001, 0.0) + bump + List.filled(2291 - 1023, 0.0)
  expect output.rear() == List.filled(1271, 0.0) + bump + List.filled(2291 - 1293, 0.0)
}

test "pieces are joined across the road that's left out, at any scale and in any batches" {
  (scale, dip_mm, rise, dip) = each(
    (1.0, -10.0, faded_piece(1.464, 8.536), faded_piece(-1.464, -8.536)),
    (1.5, -20.0, faded_piece(2.197, 12.803), faded_piece(-4.393, -25.607)),
  )

  (hole, stray) = each(
    (unread(1000, :too_slow), (1, Quality.no_laser, some(50.0))),
    (unread(2), unread(1, :too_slow)),
  )

  before: List<Stretch> = [level(4), hole, level(3, 20.0), stray]
  after: List<Stretch> = [level(1, dip_mm), (1, :bridged, dip_mm), level(2, dip_mm)]
  output = play(road(before + after, 200), at_scale(scale), each(1, 10_000))
  expect output.front() == joined(rise, dip)

  hole_end_m = 102.0 + F64(hole.0) * coarse.spacing_m
  expect output.parts == [
    played(100.0, 102.0, 0.0),
    left_out(102.0, hole_end_m, :invalid),
    left_out(hole_end_m, hole_end_m + 1.5, :too_short_to_fade),
    left_out(hole_end_m + 1.5, hole_end_m + 2.0, :invalid),
    played(hole_end_m + 2.0, hole_end_m + 4.0, 0.08),
  ]
}

test "a point that's beyond the travel once it's scaled is left out, and the rest is played" {
  (chosen, too_tall_mm, piece) = each(
    (
      RigSettings { ..coarse, travel_m: 0.01 },
      [-10.1, 10.0000001, 1e300],
      faded_piece(1.464, 8.536),
    ),
    (at_scale(2.0), [50.000001, -60.0, F64.max_value()], faded_piece(2.929, 17.071)),
  )

  output = play(road([level(4), level(1, too_tall_mm[each(0..3)]), level(4)]), chosen)
  expect output.front() == joined(piece, piece)
  expect output.parts
    == [played(0.0, 2.0, 0.0), left_out(2.0, 2.5, :beyond_travel), played(2.5, 4.5, 0.08)]
}

test "road at the very travel is played at it, and not one bit beyond" (travel_nm: Travel) {
  travel_m = F64(travel_nm) / 1e9
  height_m = each(travel_m, -travel_m)
  points = road([level(9)]).map(point => RigPoint { ..point, height_m })
  output = play(points, RigSettings { ..coarse, rate_hz: 75.0, travel_m })
  expect output.samples.all(sample => max(sample.front_m.abs(), sample.rear_m.abs()) <= travel_m)
  expect output.samples[7].front_m == height_m
}

test "a scale that's out of range, or NaN, is refused by name" {
  scale = each(0.099, 10.001, 0.0, -1.0, F64.infinity(), F64.nan())
  expect RigSignal.new(at_scale(scale)) fails :height_scale
}

test "road that the scale brings within the travel is played" {
  points = road([level(6, 160.0)])
  expect play(points) == Output { parts: [left_out(0.0, 3.0, :beyond_travel)] }
  expect play(points, at_scale(0.5)) == play(road([level(6, 80.0)]))
}

test "road that's scaled to exactly the travel is played at it, however the floats round" {
  (tenths, height_mm) = (each(1, 3, 11, 15, 30, 70, 100), each(25, 50, -70, 100, 999))
  travel_m = F64(tenths * height_mm.abs()) / 10_000.0
  chosen = RigSettings { ..at_scale(F64(tenths) / 10.0), travel_m }
  output = play(road([level(6, F64(height_mm))]), chosen)
  expect output.parts == [played(0.0, 3.0, 0.0)] and output.samples[3].front_m.abs() == travel_m
}

test "at a scale of 1, a height that's one bit beyond the travel is left out" {
  height_m = F64.from_bits(coarse.travel_m.bits() + 1)
  points = road([level(6)]).map(point => RigPoint { ..point, height_m })
  expect play(points, at_scale(1.0)) == Output { parts: [left_out(0.0, 3.0, :beyond_travel)] }
}

test "a road may have nothing to play" {
  expect play(road([level(3), unread(5)]))
    == Output { parts: [left_out(0.0, 1.5, :too_short_to_fade), left_out(1.5, 4.0, :invalid)] }
  expect play([]) == Output {}
}

test "invalid points make one part, whatever their reasons and heights" {
  points = road([unread(1, :too_short), (1, :too_slow, F64.nan()), (1, :no_acceleration, 1e9)])
  expect play(points) == Output { parts: [left_out(0.0, 1.5, :invalid)] }
}

test "samples and parts are ready as soon as the points so far settle them" {
  points = road([unread(2), level(5), unread(1), level(4)])
  var signal = RigSignal.new(coarse), output = Output {}, counts = List<(Int, Int)>()
  for batch in points.chunks(1) {
    signal.push(batch)
    output.collect(edit signal)
    counts.push((output.samples.size, output.parts.size))
  }

  expect counts.map(count => count.0) == [0, 0, 0, 0, 0, 3, 4, 6, 6, 6, 6, 8]
  expect counts.map(count => count.1) == [0, 0, 1, 1, 1, 1, 1, 2, 3, 3, 3, 3]
}

test "a step that isn't whole nanometers neither drifts nor changes where the signal ends" {
  // Each of these is a step of a third or two thirds of a meter, and the track is 3 km long.
  (speed_m_s, rate_hz, thirds) = each((25.0, 75.0, 1), (100.0 / 3.0, 50.0, 2), (50.0, 75.0, 2))
  chosen = RigSettings { ..coarse, spacing_m: 0.25, speed_m_s, rate_hz, travel_m: 1.0 }
  output = play(road([level(11_000, 0.0), level(1000, 1000.0)]), chosen)
  expect output.samples.size == 3001 * 3 / thirds + thirds + 1

  // The patch that ends at the rise has none of it, and the next one has nothing else.
  rise = 2750 * 3 / thirds
  expect output.samples[rise].front_m == 0.0 and output.samples[rise + 1].front_m == 1.0
}

test "a caller who keeps collecting leaves little held, however long a piece or a hole is" {
  points = road([level(3000), unread(3000), level(3000, 500.0), level(3000)])
  var signal = RigSignal.new(coarse), output = Output {}
  for batch in points.chunks(100) {
    signal.push(batch)
    output.collect(edit signal)

    // That's a fade, and then a wheelbase and a patch.
    expect signal.fader.held.size <= 2 and signal.track.totals.size - 1 <= 3
  }
}

test "a bad batch is refused whole, and the signal carries on" {
  points = road([level(7)])
  height_m = each(some(F64.nan()), some(-F64.infinity()), none)
  var signal = RigSignal.new(coarse), output = Output {}
  signal.push(points[..3])
  expect signal.push([points[3], points[5]]) fails :not_next(1)
  expect signal.push(points[2..4]) fails :not_next(0)
  expect signal.push([points[3], RigPoint { ..points[4], height_m }]) fails :bad_height(1)
  signal.push(points[3..6])
  signal.finish()
  expect signal.push(points[6..]) fails :finished
  expect signal.push([]) fails :finished

  signal.finish()
  output.collect(edit signal)
  expect output == play(points[..6])
  expect RigSignal.new(RigSettings { ..coarse, rate_hz: 49.0 }) fails :rate_hz
}

test "a point of unknown quality is named, with or without a height, and the signal carries on" {
  points = road([level(6)])
  var damaged = copy points, signal = RigSignal.new(coarse), output = Output {}
  damaged[3] = RigPoint { index: 3, quality: each(6, 255), height_m: each(some(0.01), none) }
  expect signal.push(damaged) fails :unknown_quality(3)

  signal.push(points)
  signal.finish()
  output.collect(edit signal)
  expect output == play(points)
}

test "an empty or refused batch doesn't decide the first point's number" {
  var signal = RigSignal.new(coarse)
  signal.push([])
  expect signal.push(road([level(2)], each(-1, Int.min_value()))) fails :negative_index(0)
  expect signal.push(road([level(1), (1, :bridged, none)], 7)) fails :bad_height(1)
  signal.push(road([level(4)], 2))
  signal.finish()
  expect signal.next_part() == played(1.0, 3.0, 0.0)
}

test "a point may have the greatest number there is, and nothing follows it" {
  last = road([unread(1)], Int.max_value())
  var signal = RigSignal.new(coarse)
  signal.push(last)
  expect signal.push(last) fails :not_next(0)
  expect signal.push(road([unread(1)], Int.min_value())) fails :negative_index(0)
  signal.finish()
  expect signal.next_part() == left_out(F64(1 << 62), F64(1 << 62), :invalid)
}

fn random_rig(edit rng: Rng) -> Rig {
  Rig {
    spacing_mm: rng.choice([25, 70, 200, 333, 500]) else never,
    speed_m_s: rng.choice([5, 10, 25, 33, 70]) else never,
    tenths_of_hz: rng.choice([500, 750, 1000, 2048, 3333]) else never,
    wheelbase_mm: rng.choice([0, 1000, 2700, 10_000]) else never,
    contact_mm: rng.choice([0, 200, 1000]) else never,
    fade_mm: rng.choice([500, 700, 750, 2000]) else never,
    travel_mm: rng.choice([1, 70, 100]) else never,
    scale_percent: if rng.chance(0.5) { 100 } else { 10 + rng.below(991) },
  }
}

fn settings_for(rig: Rig) -> RigSettings {
  RigSettings {
    spacing_m: F64(rig.spacing_mm) / 1000.0,
    speed_m_s: F64(rig.speed_m_s),
    rate_hz: F64(rig.tenths_of_hz) / 10.0,
    wheelbase_m: F64(rig.wheelbase_mm) / 1000.0,
    contact_length_m: F64(rig.contact_mm) / 1000.0,
    fade_length_m: F64(rig.fade_mm) / 1000.0,
    travel_m: F64(rig.travel_mm) / 1000.0,
    height_scale: F64(rig.scale_percent) / 100.0,
  }
}

// Many of its pieces are about two fades long, and some are scaled right to the travel.
fn troubled_road(rig: Rig, edit rng: Rng) -> List<RigPoint> {
  tallest_mm = F64(rig.travel_mm * 100) / F64(rig.scale_percent)
  two_fades = 2 * rig.fade_mm / rig.spacing_mm
  var stretches = List<Stretch>()
  for _ in 0..rng.below(8) {
    is_at_travel = rng.chance(0.3)
    for _ in 0..(rng.choice([0, 1, two_fades, two_fades + 1, 3 * two_fades]) else never) {
      height_mm = if is_at_travel { tallest_mm } else { tallest_mm * (2.0 * rng.float() - 1.0) }
      stretches.push((1, if rng.chance(0.1) { :bridged } else { :measured }, height_mm))
    }

    for _ in 0..rng.below(4) {
      travels = rng.choice([-1.01, -1.0, 0.5, 3.0]) else never
      stretches.push((1, rng.choice(Quality.all) else never, travels * tallest_mm))
    }
  }

  road(stretches, rng.below(1000))
}

test "on a troubled road, the samples and parts are those of a plain model" (seed: u64) {
  var rng = random.new(seed)
  rig = random_rig(edit rng)
  (chosen, points) = (settings_for(rig), troubled_road(rig, edit rng))
  (output, expected) = (play(points, chosen), rig.samples(points))
  expect output.parts == rig.parts(points) and output.samples.size == expected.size

  // Each end of a patch may be half a nanometer from the model's.
  tolerance = 2.0 * chosen.travel_m * 1e-9 / chosen.spacing_m + 2e-12
  for n, sample in output.samples {
    expect sample.index == n and sample.time_s == F64(n) / chosen.rate_hz
    expect sample.front_m.is_near(expected[n].0, tolerance)
    expect sample.rear_m.is_near(expected[n].1, tolerance)
    expect max(sample.front_m.abs(), sample.rear_m.abs()) <= chosen.travel_m
    if n == 0 or n == expected.size - 1 { expect sample.front_m == 0.0 and sample.rear_m == 0.0 }
  }
}

test "where the rig has room, a scale is the same as multiplying each sample by hand" (seed: u64) {
  var rng = random.new(seed)
  rig = random_rig(edit rng)
  points = troubled_road(rig, edit rng)
  chosen = RigSettings { ..settings_for(rig), travel_m: 10.0 }
  scale = chosen.height_scale
  (output, full) = (play(points, chosen), play(points, RigSettings { ..chosen, height_scale: 1.0 }))
  expect output.parts == full.parts and output.samples.size == full.samples.size

  // Each signal is rounded by up to two picometers.
  tolerance = 2e-12 * (1.0 + scale)
  for n, sample in output.samples {
    expect sample.time_s == full.samples[n].time_s
    expect sample.front_m.is_near(full.samples[n].front_m * scale, tolerance)
    expect sample.rear_m.is_near(full.samples[n].rear_m * scale, tolerance)
  }
}

test "any batching gives the same signal, and each sample as soon as it's settled" (seed: u64) {
  var rng = random.new(seed)
  rig = random_rig(edit rng)
  points = troubled_road(rig, edit rng)
  var signal = RigSignal.new(settings_for(rig)), output = Output {}, fed = 0
  while fed < points.size {
    batch = points[fed..].first_items(rng.below(2 + 3 * rig.fade_mm / rig.spacing_mm))
    if not batch.is_empty() { expect signal.push(batch + batch) fails :not_next(_) }
    signal.push(batch)
    fed += batch.size
    if rng.chance(0.5) {
      output.collect(edit signal)
      expect output.samples.size == rig.ready_count(points[..fed])
    }
  }

  signal.finish()
  output.collect(edit signal)
  expect output == play(points, settings_for(rig))
}

test "whatever the heights of the road that's left out, the signal is the same" (seed: u64) {
  var rng = random.new(seed)
  rig = random_rig(edit rng)
  var points = troubled_road(rig, edit rng)
  chosen = settings_for(rig)
  output = play(points, chosen)
  for edit point in points {
    middle_m = (F64(point.index) + 0.5) * chosen.spacing_m
    [part] = output.parts.filter(each => each.start_m < middle_m < each.end_m) else {
      panic("a point isn't in exactly one part")
    }

    match part.fate {
      :played => {}
      :invalid => point.height_m = F64.nan()
      :beyond_travel => point.height_m = 1e9
      :too_short_to_fade => point.height_m = rng.float() * chosen.travel_m / chosen.height_scale
    }
  }

  expect play(points, chosen) == output
}
