// Bumps, once the drift filter has been over them.

import math { pi }
import random
import ../roadprofile { Settings }
import ./car { record }
import ./profile { rebuild, usual }

// A smooth hump that's 1 m high and `length_m` long.
fn hump(x: F64, middle_m: F64, length_m: F64) -> F64 {
  if (x - middle_m).abs() > length_m / 2.0 { return 0.0 }
  (pi * (x - middle_m) / length_m).cos().powi(2)
}

test "a hump across two sections is reported once, and so is a pothole" {
  road = record(10, t => 20.0 * t, x => 0.08 * hump(x, 100.5, 3.7) - 0.04 * hump(x, 40.0, 0.5))
  sections = rebuild(road)
  expect sections.map(section => section.bumps.size) == [1, 1]
  (pothole, speed_hump) = (sections[0].bumps[0], sections[1].bumps[0])
  expect pothole.peak_m.is_near(40.0, 0.03) and pothole.height_m.is_near(-0.04, 0.001)
  expect speed_hump.peak_m.is_near(100.5, 0.03) and speed_hump.height_m.is_near(0.08, 0.001)
  expect speed_hump.start_m < 100.0
}

test "on the side of a long wave, a hump is found at its full height, with no dip beside it" {
  // The wave's slope there is 1%.
  height_m = each(0.075, 0.025)
  road = record(
    20,
    t => 20.0 * t,
    x => {
      0.1 * (pi * (x - 200.0) / 30.0).sin() + height_m * hump(x, 200.0, 3.7)
    },
  )

  bumps = rebuild(road).flat_map(section => section.bumps)
  expect bumps.size == 1
  expect bumps[0].peak_m.is_near(200.0, 0.1) and bumps[0].height_m.is_near(height_m, 0.002)
}

// The drift filter bends the road beside a step, so this is hardest with the longest bump length
// that a short cutoff allows.
test "no settings that are accepted list a step of 100 mm" (seed: u64) {
  set_time_limit(120s)
  var rng = random.new(seed)
  var chosen = Settings {
    ..usual,
    spacing_m: 0.025 + 0.475 * rng.float(),
    cutoff_wavelength_m: 10.0 + 30.0 * rng.float().powi(4),
    bump_length_m: 20.0,
  }

  while (some(chosen.plan()) catch _ { none }) is none { chosen.bump_length_m -= 0.125 }
  edge_m = 60.0 + 10.0 * rng.float()
  step_m = if rng.chance(0.5) { 0.1 } else { -0.1 }
  sections = rebuild(record(7, t => 20.0 * t, x => if x > edge_m { step_m } else { 0.0 }), chosen)
  expect sections.flat_map(section => section.bumps).is_empty()
}
