import math { pi }
import random { Rng }
import ../settings { Settings }
import ../units { whole }
import ./bumps_model { plain_cover }
import ./cell { Quality }

const usual = Settings { pulse_length_m: 0.01 }

// Feeds a finder one point at a time, and takes each bump as soon as the finder has passed its
// peak. A point that has no height is invalid.
fn find_bumps(heights_m: [F64?], chosen: Settings) -> List<Bump> {
  var finder = BumpFinder.new(chosen.plan()), passed = 0, bumps = List<Bump>()
  for index, height_m in heights_m {
    quality: Quality = if height_m is none { :no_laser } else { :measured }
    finder.push(Point { index, position_m: middle_of(index, chosen), quality, height_m })
    if index == heights_m.size - 1 { finder.finish() }

    while finder.has_passed(passed + 1) {
      passed += 1
      for bump in finder.take_before(passed) {
        if bump.peak_index != passed - 1 { panic("a bump was passed before it was whole") }
        bumps.push(bump)
      }
    }
  }

  if passed != heights_m.size { panic("a point wasn't judged") }
  bumps
}

fn middle_of(index: Int, chosen: Settings) -> F64 { (F64(index) + 0.5) * chosen.spacing_m }

// The points are a quarter of a meter apart, and the window reaches four to each side. A height of
// 15 mm is notable.
const coarse = Settings { ..usual, spacing_m: 0.25, bump_length_m: 0.5 }

fn bumps_of(heights_mm: [Int?]) -> List<Bump> {
  find_bumps(heights_mm.map(height => height.map(mm => F64(mm) / 1000.0)), coarse)
}

fn peaks_of(heights_mm: [Int?]) -> List<Int> {
  bumps_of(heights_mm).map(bump => Int(bump.peak_index))
}

// Finds the bumps in one run of road, which is seven and a half bump lengths long. That's 30 m with
// the default settings.
fn bumps_along(road: fn(F64) -> F64, chosen: Settings = usual) -> List<Bump> {
  count = whole(7.5 * chosen.bump_length_m / chosen.spacing_m)
  find_bumps(List.filled_by(count, index => some(road(middle_of(index, chosen)))), chosen)
}

// A square edge, where the road goes up or down from one level to the next.
data Edge { at_m: F64, rise_m: F64 }

// Returns how much it raises the point whose middle is at `x`, which may be only partly past it.
fn Edge.rise_at(self, x: F64, chosen: Settings) -> F64 {
  @rise_m * ((x - @at_m) / chosen.spacing_m + 0.5).clamp(0.0, 1.0)
}

fn patch(start_m: F64, length_m: F64, height_m: F64) -> List<Edge> {
  [Edge { at_m: start_m, rise_m: height_m }, Edge { at_m: start_m + length_m, rise_m: -height_m }]
}

fn bumps_over(edges: [Edge], slope: F64, chosen: Settings = usual) -> List<Bump> {
  bumps_along(x => slope * x + edges.sum(edge => edge.rise_at(x, chosen)), chosen)
}

type Shape = rounded | pointed | flat_topped

// Returns the height of a bump that's 1 high in its middle, where `u` is 0, and ends at -1 and 1.
fn Shape.height_at(self, u: F64) -> F64 {
  if u.abs() >= 1.0 { return 0.0 }
  match self {
    :rounded => (pi * u / 2.0).cos().powi(2)
    :pointed => 1.0 - u.abs()
    :flat_topped => min(1.0, 3.0 - 3.0 * u.abs())
  }
}

// The bump length is from 1 to 500 spacings, and is often just a few.
fn random_settings(edit rng: Rng) -> Settings {
  spacing_m = rng.choice([0.001, 0.007, 0.02, 0.025, 0.03, 0.1, 0.25, 0.3, 0.4, 0.5]) else never
  longest_m = min(20.0, 500.0 * spacing_m)
  Settings { ..usual, spacing_m, bump_length_m: 0.5 + (longest_m - 0.5) * rng.float().powi(4) }
}

test "a bump has its full height, and no dips beside it" {
  expect bumps_of([0, 0, 0, 0, 0, 7, 8, 80, 30, 0, 0, 0, 0, 0])
    == [Bump { start_m: 1.5, end_m: 2.25, peak_index: 7, peak_m: 1.875, height_m: 0.08 }]
}

test "a bump has to reach the notable height, and is one bump until it falls below half" {
  expect peaks_of([0, 0, 0, 0, 14, 0, 0, 0, 0, 15, 0, 0, 0, 0]) == [9]
  expect peaks_of([0, 0, 0, 0, 20, 8, 30, 0, 0, 0, 0]) == [6]
  expect peaks_of([0, 0, 0, 0, 20, 7, 30, 0, 0, 0, 0]) == [4, 6]
}

test "exactly half the notable height is still part of a bump, and a flat top peaks at its start" {
  heights_m: List<F64?> = [0.0, 0.0, 0.0, 0.0, 0.25, 0.5, 0.5, 0.0, 0.0, 0.0, 0.0, 0.0, 0.0]
  [bump] =
    find_bumps(heights_m, Settings { ..usual, bump_height_m: 0.5 }) else panic("not one bump")
  expect bump.start_m == 0.1 and bump.end_m == 0.175 and bump.peak_index == 5
}

test "a dip is told apart from the bump beside it" {
  expect bumps_of([0, 0, 0, 0, 20, -30, 0, 0, 0, 0]).map(bump => bump.height_m) == [0.02, -0.03]
}

test "a slope isn't a bump, even at the ends of a run" {
  expect peaks_of([0, 20, 40, 60, 80, 100, 120, 140, 160, 180, 200, none, 500, 400]).is_empty()
}

test "a lone bump or dip is found once, at its full height, on any slope" (
  shape: Shape,
  seed: u64,
) {
  set_time_limit(120s)
  var rng = random.new(seed)
  (slope, length_m) = (0.2 * (rng.float() - 0.5), 0.1 + 3.9 * rng.float())
  height_m = (0.016 + 0.1 * rng.float()) * if rng.chance(0.5) { 1.0 } else { -1.0 }
  middle_m = (F64(rng.between(400, 800)) + 0.5) * 0.025
  bumps = bumps_along(x => slope * x + height_m * shape.height_at(2.0 * (x - middle_m) / length_m))
  expect bumps.size == 1
  expect bumps[0].height_m.is_near(height_m, 1e-9)
  expect bumps[0].peak_m.is_near(middle_m, length_m / 3.0 + 1e-9)
}

test "tilting a rough road changes none of its bumps, even at the ends of a run" (seed: u64) {
  set_time_limit(120s)
  var rng = random.new(seed)
  slope = 0.2 * (rng.float() - 0.5)
  waves = List.filled_by(6, _ => (0.02 * rng.float(), 0.3 + 9.0 * rng.float()))
  level = bumps_along(x => waves.sum(((size, rate)) => size * (rate * x).sin()))
  tilted = bumps_along(x => slope * x + waves.sum(((size, rate)) => size * (rate * x).sin()))
  expect tilted.map(bump => bump.peak_index) == level.map(bump => bump.peak_index)
  for i, bump in tilted { expect bump.height_m.is_near(level[i].height_m, 1e-9) }
}

test "a lone step is no bump, on any slope" {
  (slope, step_m) = (each(0.0, 0.03, -0.03), each(0.1, -0.1))
  at_m = each(1.0, 15.0, 29.0)
  expect bumps_over([Edge { at_m, rise_m: step_m }], slope).is_empty()
}

test "a lone step is no bump, with any settings and wherever it falls in a point" (seed: u64) {
  set_time_limit(120s)
  var rng = random.new(seed)
  chosen = random_settings(edit rng)
  (slope, step_m) = (0.2 * (rng.float() - 0.5), rng.float() - 0.5)
  edge_m = (3.0 + rng.float()) * chosen.bump_length_m
  expect bumps_over([Edge { at_m: edge_m, rise_m: step_m }], slope, chosen).is_empty()
}

test "a patch of up to the bump length is listed at its height, wherever its edges fall" (
  seed: u64,
) {
  set_time_limit(120s)
  var rng = random.new(seed)
  chosen = random_settings(edit rng)
  (slope, height_m) = (0.2 * (rng.float() - 0.5), if rng.chance(0.5) { 0.04 } else { -0.04 })
  start_m = (3.0 + rng.float()) * chosen.bump_length_m
  share = if rng.chance(0.5) { 1.0 } else { rng.float() }
  length_m = max(chosen.spacing_m, share * chosen.bump_length_m)
  bumps = bumps_over(patch(start_m, length_m, height_m), slope, chosen)

  // A patch that's under two spacings long may fill no point, and then its fuller one counts.
  (points, first) = (length_m / chosen.spacing_m, start_m / chosen.spacing_m)
  fullest = min(1.0, max(first.ceil() - first, first + points - first.ceil()))
  expect bumps.size == 1
  expect bumps[0].height_m.is_near(height_m * fullest, 1e-9)
}

test "away from a run's ends, a rough road has the same bumps wherever the run began" (seed: u64) {
  set_time_limit(120s)
  var rng = random.new(seed)
  chosen = random_settings(edit rng)
  length_m = chosen.bump_length_m
  waves = List.filled_by(6, _ => (0.03 * rng.float(), (1.0 + 30.0 * rng.float()) / length_m))

  // The first run begins this many points before the second.
  lead = rng.between(1, whole(length_m / chosen.spacing_m))
  runs = [0, lead].map(skipped => {
    skipped_m = F64(skipped) * chosen.spacing_m
    bumps =
      bumps_along(x => waves.sum(((size, rate)) => size * (rate * (x + skipped_m)).sin()), chosen)
    bumps.map(bump => Bump {
      ..bump,
      start_m: bump.start_m + skipped_m + 1e-6,
      end_m: bump.end_m + skipped_m - 1e-6,
      peak_index: bump.peak_index + skipped,
    })
  })

  // A bump that reaches near an end in either run may be in fragments in the other.
  margin_m = length_m + 3.0 * chosen.spacing_m + 0.15
  var from_m = F64(lead) * chosen.spacing_m + margin_m, to_m = 7.5 * length_m - margin_m
  both = runs[0] + runs[1]
  for bump in both.sorted_by(bump => bump.start_m) {
    if bump.start_m <= from_m { from_m = max(from_m, bump.end_m) }
  }

  for bump in both.sorted_by(bump => -bump.end_m) {
    if bump.end_m >= to_m { to_m = min(to_m, bump.start_m) }
  }

  lists = runs.map(bumps => {
    inner = bumps.filter(bump => from_m < bump.start_m and bump.end_m < to_m)
    inner.map(bump => (bump.peak_index, bump.height_m))
  })

  expect lists[0].map(entry => entry.0) == lists[1].map(entry => entry.0)
  for i, entry in lists[0] { expect entry.1.is_near(lists[1][i].1, 1e-9) }
}

// Half of the road within a reach of a crest is more than half a reach from it, so that's the
// median.
test "a sharp change of grade is listed once, at much the same height wherever it lies" (
  seed: u64,
) {
  set_time_limit(120s)
  var rng = random.new(seed)
  chosen = Settings { ..random_settings(edit rng), bump_height_m: 0.001 }
  (slope, at_m) = (0.2 * (rng.float() - 0.5), (3.0 + rng.float()) * chosen.bump_length_m)
  grade = (0.02 + 0.1 * rng.float()) * if rng.chance(0.5) { 1.0 } else { -1.0 }
  bumps = bumps_along(x => slope * x - grade * (x - at_m).abs(), chosen)
  reach_m = chosen.bump_length_m + max(0.15, 2.0 * chosen.spacing_m)
  expect bumps.size == 1
  expect bumps[0].peak_m.is_near(at_m, max(0.05, chosen.spacing_m))
  expect (bumps[0].height_m / grade).is_near(reach_m / 2.0, max(0.05, chosen.spacing_m))
}

test "each hump in an even row is listed once, with at most one clear dip before the next" (
  seed: u64,
) {
  set_time_limit(120s)
  var rng = random.new(seed)
  shape: Shape = if rng.chance(0.5) { :pointed } else { :rounded }
  (count, height_m) = (rng.between(2, 4), 0.06 + 0.06 * rng.float())
  (first_m, length_m, gap_m) = (7.0 + rng.float(), 0.5 + 3.5 * rng.float(), rng.float())
  tops = List.filled_by(count, n => first_m + F64(n) * (length_m + gap_m))
  bumps = bumps_along(x => height_m * tops.sum(top => shape.height_at(2.0 * (x - top) / length_m)))
  humps = bumps.filter(bump => bump.height_m > 0.0)
  expect humps.size == count

  // A rounded top is nearly level, so the humps beside it can move its peak along it.
  tolerance_m = if shape == :pointed { 0.2 } else { max(0.2, length_m / 6.0) }
  for n, hump in humps { expect hump.peak_m.is_near(tops[n], tolerance_m) }

  // Level road between two humps can just reach the notable depth at each end, and not between.
  clear = bumps.filter(bump => bump.height_m.abs() >= 0.02)
  for n in 1..clear.size {
    expect clear[n - 1].height_m > 0.0 or clear[n].height_m > 0.0
  }
}

test "among any patches, potholes and steps, no level stretch is listed twice" (seed: u64) {
  set_time_limit(120s)
  var rng = random.new(seed)
  chosen = random_settings(edit rng)
  var edges = List<Edge>(), at_m = (1.0 + rng.float()) * chosen.bump_length_m, level_m = 0.0
  while at_m < 6.0 * chosen.bump_length_m {
    next_m = rng.choice([-0.04, 0.0, 0.0, 0.03, 0.06, 0.06]) else never
    edges.push(Edge { at_m, rise_m: next_m - level_m })
    level_m = next_m
    at_m += 2.0 * chosen.spacing_m + rng.float() * chosen.bump_length_m
  }

  // A point that an edge falls in is part of neither level.
  (bumps, rim_m) = (bumps_over(edges, 0.2 * (rng.float() - 0.5), chosen), chosen.spacing_m)
  for n in 1..edges.size {
    (start_m, end_m) = (edges[n - 1].at_m + rim_m, edges[n].at_m - rim_m)
    expect bumps.count(bump => bump.start_m < end_m and start_m < bump.end_m) <= 1
  }
}

test "each of two patches or potholes is listed once at its height, however close they are" (
  seed: u64,
) {
  set_time_limit(120s)
  var rng = random.new(seed)
  chosen = random_settings(edit rng)
  gap_m = max(0.1, 2.0 * chosen.spacing_m) + rng.float().powi(2) * chosen.bump_length_m
  var patches = List<List<Edge>>(), at_m = (2.0 + rng.float()) * chosen.bump_length_m
  for _ in 0..2 {
    length_m = max(2.0 * chosen.spacing_m, rng.float() * chosen.bump_length_m)
    height_m = (0.02 + 0.06 * rng.float()) * if rng.chance(0.5) { 1.0 } else { -1.0 }
    patches.push(patch(at_m, length_m, height_m))
    at_m += length_m + gap_m
  }

  // With fewer points, those that the edges fall in can sway the median or the slope. Then a patch
  // may come out low or be missed, as README.md says.
  has_enough_points =
    gap_m >= max(0.15, 4.0 * chosen.spacing_m) and chosen.bump_length_m >= 10.0 * chosen.spacing_m

  bumps = bumps_over(patches[0] + patches[1], 0.2 * (rng.float() - 0.5), chosen)
  for edges in patches {
    own = bumps.filter(bump => {
      edges[0].at_m < bump.peak_m < edges[1].at_m and bump.height_m * edges[0].rise_m > 0.0
    })

    expect own.size <= 1
    if has_enough_points {
      expect own.size == 1 and bumps.size <= 3
      expect own[0].height_m.is_near(edges[0].rise_m, 1e-9)
    }
  }
}

// The pothole makes a bump of the road just past the step, and the cleat stands on that same level.
test "a cleat is a bump of its own, even on level road that's listed close by" {
  (way, sign) = (each(1.0, -1.0), each(1.0, -1.0))
  var edges = patch(1.3, 0.1, 0.03) + patch(2.0, 0.8, -0.04)
  edges.push(Edge { at_m: 0.0, rise_m: 0.05 })
  turned =
    edges.map(edge => Edge { at_m: 15.0 + way * edge.at_m, rise_m: way * sign * edge.rise_m })

  heights_mm = bumps_over(turned, 0.0).map(bump => whole(sign * bump.height_m * 1000.0))
  expect heights_mm.sorted() == [-40, 30, 40]
}

// Only the middle of the second patch has both of the others around it. There the three take up
// over half of the road, so the median is at their top.
test "a patch that's found in fragments is one bump, which isn't passed until it's whole" {
  edges = patch(10.0, 1.0, 0.05) + patch(12.5, 3.0, 0.05) + patch(17.0, 1.0, 0.05)
  bumps = bumps_over(edges, 0.0).filter(bump => bump.height_m > 0.0)
  expect bumps.map(bump => (bump.start_m, bump.end_m)) == [(10.0, 11.0), (12.5, 15.5), (17.0, 18.0)]
}

test "a hump isn't listed again on its way down" {
  expect peaks_of([0, -750, 0, 500, 250, 0, -500, 0, -250, 0]) == [1, 3, 6, 7, 8]
}

test "two dips aren't joined if the road comes back to a line between their levels" {
  expect peaks_of([0, 0, 4000, -2750, -4750, -3750, -2750, -4000, 0, 0, -500]) == [1, 2, 4, 7]
}

test "narrow cleats are all listed at their height, however their pitch fits the points" {
  pitch = each(3..13)
  bumps = bumps_along(x => if whole(x / 0.025 - 0.5) % pitch == 0 { 0.02 } else { 0.0 })
  inner = bumps.filter(bump => 200 <= bump.peak_index < 200 + 50 * pitch)
  expect inner.map(bump => bump.height_m) == List.filled(50, 0.02)
}

test "a spike is found even in a run of three points" {
  expect peaks_of([0, each(20, -20), 0]) == [1]
}

// With these heights, a point is either at the median or a notable height from it. They're exact in
// meters too, so that rounding doesn't choose between two equal peaks.
test "bumps agree with a plain median" (heights_mm: List<i8?>) {
  heights: List<Int?> = heights_mm.map(height => height.map(mm => Int(mm) * 250))
  bumps = bumps_of(heights)
  for index, is_covered in plain_cover(heights) {
    middle_m = middle_of(index, coarse)
    expect bumps.count(bump => bump.start_m < middle_m < bump.end_m) == Int(is_covered)
  }
}
