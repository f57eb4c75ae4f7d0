import ./ranges { outside }

const usual = Settings { pulse_length_m: 0.002 }

test "the usual settings become whole numbers" {
  plan = usual.plan()
  expect plan.pulse_nm == 2_000_000 and plan.spacing_nm == 25_000_000
  expect plan.max_bridge_nm == 300_000_000 and plan.max_acceleration_gap_us == 12_000
  expect plan.section_points == 4000 and plan.cutoff_points == 3600
  expect plan.min_run_points == 800 and plan.bump_points == 160
}

test "the smallest and the largest choices are kept as they are" {
  least = Settings {
    pulse_length_m: 0.00001,
    spacing_m: 0.001,
    section_length_m: 1.0,
    min_speed_m_s: 0.1,
    max_bridge_m: 0.0,
    max_acceleration_gap_s: 0.0001,
    cutoff_wavelength_m: 10.0,
    min_run_m: 0.0,
    bump_height_m: 0.0001,
    bump_length_m: 0.5,
  }

  expect least.plan() == Plan {
    pulse_nm: 10_000,
    spacing_nm: 1_000_000,
    section_points: 1000,
    min_speed: 100_000_000,
    max_bridge_nm: 0,
    max_acceleration_gap_us: 100,
    cutoff_points: 10_000,
    min_run_points: 1,
    bump_height_m: 0.0001,
    bump_points: 500,
  }

  most = Settings {
    pulse_length_m: 10.0,
    spacing_m: 0.5,
    section_length_m: 10_000.0,
    min_speed_m_s: 100.0,
    max_bridge_m: 100.0,
    max_acceleration_gap_s: 1.0,
    cutoff_wavelength_m: 1000.0,
    min_run_m: 1000.0,
    bump_height_m: 1.0,
    bump_length_m: 20.0,
  }

  expect most.plan() == Plan {
    pulse_nm: 10_000_000_000,
    spacing_nm: 500_000_000,
    section_points: 20_000,
    min_speed: 100_000_000_000,
    max_bridge_nm: 100_000_000_000,
    max_acceleration_gap_us: 1_000_000,
    cutoff_points: 2000,
    min_run_points: 2000,
    bump_height_m: 1.0,
    bump_points: 40,
  }
}

test "a length that isn't a whole number of points gets the nearest" {
  plan = Settings { ..usual, spacing_m: 0.3, cutoff_wavelength_m: 50.0, bump_length_m: 2.0 }.plan()
  expect plan.section_points == 333 and plan.cutoff_points == 167 and plan.bump_points == 7
}

test "every setting may be at either end of its range" {
  cutoff_wavelength_m = each(10.0, 1000.0)
  settings = Settings {
    pulse_length_m: each(0.00001, 10.0),
    spacing_m: each(0.001, 0.5),
    section_length_m: each(1.0, 10_000.0),
    min_speed_m_s: each(0.1, 100.0),
    max_bridge_m: each(0.0, 100.0),
    max_acceleration_gap_s: each(0.0001, 1.0),
    cutoff_wavelength_m,
    min_run_m: each(0.0, 1000.0),
    bump_length_m: each(0.5, min(20.0, cutoff_wavelength_m / 2.0)),
  }

  expect settings.plan() succeeds
}

test "a setting that's out of range, or NaN, is named" {
  setting = each(BadSetting.all)
  var chosen = usual
  match setting {
    :pulse_length_m => chosen.pulse_length_m = outside(0.00001, 10.0)
    :spacing_m => chosen.spacing_m = outside(0.001, 0.5)
    :section_length_m => chosen.section_length_m = outside(1.0, 10_000.0)
    :min_speed_m_s => chosen.min_speed_m_s = outside(0.1, 100.0)
    :max_bridge_m => chosen.max_bridge_m = outside(0.0, 100.0)
    :max_acceleration_gap_s => chosen.max_acceleration_gap_s = outside(0.0001, 1.0)
    :cutoff_wavelength_m => chosen.cutoff_wavelength_m = outside(10.0, 1000.0)
    :min_run_m => chosen.min_run_m = outside(0.0, 1000.0)
    :bump_height_m => chosen.bump_height_m = outside(0.0001, 1.0)
    :bump_length_m => chosen.bump_length_m = outside(0.5, 20.0)
  }

  _ = chosen.plan() catch named {
    expect named == setting
    return
  }

  panic("the setting was accepted")
}

test "the bump length may be half the cutoff and no more, and a bad cutoff is named first" {
  cutoff_wavelength_m = each(10.0, 10.1, 30.0, 39.9)
  half = Settings { ..usual, cutoff_wavelength_m, bump_length_m: cutoff_wavelength_m / 2.0 }
  expect half.plan() succeeds
  expect Settings { ..half, bump_length_m: half.bump_length_m + 1e-9 }.plan() fails :bump_length_m
  expect Settings { ..half, cutoff_wavelength_m: 5.0 }.plan() fails :cutoff_wavelength_m
}
