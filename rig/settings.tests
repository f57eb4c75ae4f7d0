import ../ranges { outside }

const usual = RigSettings { spacing_m: 0.025, speed_m_s: 20.0, rate_hz: 204.8 }

test "the defaults become whole nanometers" {
  expect usual.plan() == RigPlan {
    spacing_nm: 25_000_000,
    speed_m_s: 20.0,
    rate_hz: 204.8,
    wheelbase_nm: 2_700_000_000,
    contact_nm: 200_000_000,
    fade_nm: 2_000_000_000,
    travel_nm: 100_000_000,
    height_scale: 1.0,
  }
}

test "a length counts to the nearest nanometer" {
  plan = RigSettings { ..usual, wheelbase_m: 2.0 / 3.0, travel_m: 1.0 / 3.0 }.plan()
  expect plan.wheelbase_nm == 666_666_667 and plan.travel_nm == 333_333_333
}

test "every rig setting may be at either end of its range" {
  chosen = RigSettings {
    spacing_m: each(0.001, 0.5),
    speed_m_s: each(1.0, 70.0),
    rate_hz: each(50.0, 10_000.0),
    wheelbase_m: each(0.0, 10.0),
    contact_length_m: each(0.0, 1.0),
    fade_length_m: each(0.5, 50.0),
    travel_m: each(0.001, 10.0),
    height_scale: each(0.1, 10.0),
  }

  expect chosen.plan() succeeds
}

test "a rig setting that's out of range, or NaN, is named" {
  setting = each(BadRigSetting.all)
  var chosen = usual
  match setting {
    :spacing_m => chosen.spacing_m = outside(0.001, 0.5)
    :speed_m_s => chosen.speed_m_s = outside(1.0, 70.0)
    :rate_hz => chosen.rate_hz = outside(50.0, 10_000.0)
    :wheelbase_m => chosen.wheelbase_m = outside(0.0, 10.0)
    :contact_length_m => chosen.contact_length_m = outside(0.0, 1.0)
    :fade_length_m => chosen.fade_length_m = outside(0.5, 50.0)
    :travel_m => chosen.travel_m = outside(0.001, 10.0)
    :height_scale => chosen.height_scale = outside(0.1, 10.0)
  }

  _ = chosen.plan() catch named {
    expect named == setting
    return
  }

  panic("the setting was accepted")
}
