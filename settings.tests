const usual = Settings { pulse_length_m: 0.002 }

test "the usual settings become whole numbers" {
  plan = usual.plan()
  expect plan.pulse_nm == 2_000_000 and plan.spacing_nm == 25_000_000
  expect plan.max_bridge_nm == 300_000_000 and plan.max_acceleration_gap_us == 12_000
  expect plan.section_points == 4000 and plan.cutoff_points == 3600
  expect plan.min_run_points == 800 and plan.bump_points == 160
}

test "the smallest and the largest choices are kept as they are" {
  least = Settings {
    pulse_length_m: 0.00001,
    spacing_m: 0.001,
    section_length_m: 1.0,
    min_speed_m_s: 0.1,
    max_bridge_m: 0.0,
    max_acceleration_gap_s: 0.0001,
    cutoff_wavelength_m: 10.0,
    min_run_m: 0.0,
    bump_height_m: 0.0001,
    bump_length_m: 0.5,
  }

  expect least.plan() == Plan {
    pulse_nm: 10_000,
    spacing_nm: 1_000_000,
    section_points: 1000,
    min_speed: 100_000_000,
    max_bridge_nm: 0,
    max_acceleration_gap_us: 100,
    cutoff_points: 10_000,
    min_run_points: 1,
    bump_height_m: 0.0001,
    bump_points: 500,
  }

  most = Settings {
    pulse_length_m: 10.0,
    spacing_m: 0.5,
    section_length_m: 10_000.0,
    min_speed_m_s: 100.0,
    max_bridge_m: 100.0,
    max_acceleration_gap_s: 1.0,
    cutoff_wavelength_m: 1000.0,
    min_run_m: 1000.0,
    bump_height_m: 1.0,
    bump_length_m: 20.0,
  }

  expect most.plan() == Plan {
    pulse_nm: 10_000_000_000,
    spacing_nm: 500_000_000,
    section_points: 20_000,
    min_speed: 100_000_000_000,
    max_bridge_nm: 100_000_000_000,
    max_acceleration_gap_us: 1_000_000,
    cutoff_points: 2000,
    min_run_points: 2000,
    bump_height_m: 1.0,
    bump_points: 40,
  }
}

test "a length that isn't a whole number of points gets the nearest" {
  plan = Settings { ..usual, spacing_m: 0.3, cutoff_wavelength_m: 50.0, bump_length_m: 2.0 }.plan()
  expect plan.section_points == 333 and plan.cutoff_points == 167 and plan.bump_points == 7
}

test "every setting may be at either end of its range" {
  cutoff_wavelength_m = each(10.0, 1000.0)
  settings = Settings {
    pulse_length_m: each(0.00001, 10.0),
    spacing_m: each(0.001, 0.5),
    section_length_m: each(1.0, 10_000.0),
    min_speed_m_s: each(0.1, 100.0),
    max_bridge_m: each(0.0, 100.0),
    max_acceleration_gap_s: each(0.0001, 1.0),
    cutoff_wavelength_m,
    min_run_m: each(0.0, 1000.0),
    bump_length_m: each(0.5, min(20.0, cutoff_wavelength_m / 2.0)),
  }

  expect settings.plan() succeeds
}

test "a setting that's out of range is named" {
  bad = each(-1.0, 1e6, F64.nan(), F64.infinity())
  expect Settings { ..usual, pulse_length_m: bad }.plan() fails :pulse_length_m
  expect Settings { ..usual, spacing_m: bad }.plan() fails :spacing_m
  expect Settings { ..usual, section_length_m: bad }.plan() fails :section_length_m
  expect Settings { ..usual, min_speed_m_s: bad }.plan() fails :min_speed_m_s
  expect Settings { ..usual, max_bridge_m: bad }.plan() fails :max_bridge_m
  expect Settings { ..usual, max_acceleration_gap_s: bad }.plan() fails :max_acceleration_gap_s
  expect Settings { ..usual, cutoff_wavelength_m: bad }.plan() fails :cutoff_wavelength_m
  expect Settings { ..usual, min_run_m: bad }.plan() fails :min_run_m
  expect Settings { ..usual, bump_height_m: bad }.plan() fails :bump_height_m
  expect Settings { ..usual, bump_length_m: bad }.plan() fails :bump_length_m
}

test "the bump length may be half the cutoff and no more, and a bad cutoff is named first" {
  cutoff_wavelength_m = each(10.0, 10.1, 30.0, 39.9)
  half = Settings { ..usual, cutoff_wavelength_m, bump_length_m: cutoff_wavelength_m / 2.0 }
  expect half.plan() succeeds
  expect Settings { ..half, bump_length_m: half.bump_length_m + 1e-9 }.plan() fails :bump_length_m
  expect Settings { ..half, cutoff_wavelength_m: 5.0 }.plan() fails :cutoff_wavelength_m
}

// Returns a value just under a range, or just over it.
fn beside(low: F64, high: F64, is_over: Bool) -> F64 {
  if is_over { high + 1e-9 } else { low - 1e-9 }
}

test "a setting that's only just out of range is refused" {
  is_over = each(false, true)
  expect Settings {
    ..usual,
    pulse_length_m: beside(0.00001, 10.0, is_over),
  }.plan() fails :pulse_length_m

  expect Settings { ..usual, spacing_m: beside(0.001, 0.5, is_over) }.plan() fails :spacing_m
  expect Settings {
    ..usual,
    section_length_m: beside(1.0, 10_000.0, is_over),
  }.plan() fails :section_length_m

  expect Settings {
    ..usual,
    min_speed_m_s: beside(0.1, 100.0, is_over),
  }.plan() fails :min_speed_m_s

  expect Settings { ..usual, max_bridge_m: beside(0.0, 100.0, is_over) }.plan() fails :max_bridge_m
  expect Settings {
    ..usual,
    max_acceleration_gap_s: beside(0.0001, 1.0, is_over),
  }.plan() fails :max_acceleration_gap_s

  expect Settings {
    ..usual,
    cutoff_wavelength_m: beside(10.0, 1000.0, is_over),
  }.plan() fails :cutoff_wavelength_m

  expect Settings { ..usual, min_run_m: beside(0.0, 1000.0, is_over) }.plan() fails :min_run_m
  expect Settings {
    ..usual,
    bump_height_m: beside(0.0001, 1.0, is_over),
  }.plan() fails :bump_height_m

  expect Settings { ..usual, bump_length_m: beside(0.5, 20.0, is_over) }.plan() fails :bump_length_m
}
