// What the caller chooses for a rig signal, and the same choices once they've been checked.

import ../units { Spacing, rounds_to, whole }

pub data RigSettings {
  // The distance between the profile's points, from 0.001 to 0.5.
  spacing_m: F64,
  // How fast the road is played, from 1 to 70.
  speed_m_s: F64,
  // Samples a second, from 50 to 10,000. It needn't be whole.
  rate_hz: F64,
  // How far the rear wheel is behind the front one, from 0 to 10.
  wheelbase_m: F64 = 2.7,
  // How much road a tire touches at once, from 0 to 1.
  contact_length_m: F64 = 0.2,
  // How much of each end of a piece is faded toward 0, from 0.5 to 50.
  fade_length_m: F64 = 2.0,
  // How far the rig can move from 0, either way, from 0.001 to 10.
  travel_m: F64 = 0.1,
  // How many times as tall the road is played, from 0.1 to 10. The travel isn't scaled.
  height_scale: F64 = 1.0,
}

// Names the setting that's out of its range.
pub type BadRigSetting =
  | spacing_m
  | speed_m_s
  | rate_hz
  | wheelbase_m
  | contact_length_m
  | fade_length_m
  | travel_m
  | height_scale

// These are nanometers.
pub type Wheelbase = Int where 0 <= it <= 10_000_000_000
pub type ContactLength = Int where 0 <= it <= 1_000_000_000
pub type FadeLength = Int where 500_000_000 <= it <= 50_000_000_000
pub type Travel = Int where 1_000_000 <= it <= 10_000_000_000

pub type HeightScale = F64 where 0.1 <= it <= 10.0

// The settings, with their lengths in whole nanometers.
pub data RigPlan {
  spacing_nm: Spacing,
  speed_m_s: F64,
  rate_hz: F64,
  wheelbase_nm: Wheelbase,
  contact_nm: ContactLength,
  fade_nm: FadeLength,
  travel_nm: Travel,
  height_scale: HeightScale,
}

// Says that these are the settings that the caller chose.
pub spec fn RigPlan.comes_from(self, chosen: RigSettings) -> Bool {
  rounds_to(chosen.spacing_m * 1e9, @spacing_nm)
    and @speed_m_s == chosen.speed_m_s
    and @rate_hz == chosen.rate_hz
    and rounds_to(chosen.wheelbase_m * 1e9, @wheelbase_nm)
    and rounds_to(chosen.contact_length_m * 1e9, @contact_nm)
    and rounds_to(chosen.fade_length_m * 1e9, @fade_nm)
    and rounds_to(chosen.travel_m * 1e9, @travel_nm)
    and @height_scale == chosen.height_scale
}

pub fn RigSettings.plan(self) -> RigPlan fails BadRigSetting {
  claim if succeeds { result.comes_from(self) }

  @check()
  RigPlan {
    spacing_nm: whole(@spacing_m * 1e9),
    speed_m_s: @speed_m_s,
    rate_hz: @rate_hz,
    wheelbase_nm: whole(@wheelbase_m * 1e9),
    contact_nm: whole(@contact_length_m * 1e9),
    fade_nm: whole(@fade_length_m * 1e9),
    travel_nm: whole(@travel_m * 1e9),
    height_scale: @height_scale,
  }
}

// Says whether a piece with this many points is at least two fades long.
pub fn RigPlan.can_fade(self, points: Size) -> Bool { i128(points) * @spacing_nm >= 2 * @fade_nm }

// A NaN fails every comparison, so it's refused too.
fn RigSettings.check(self) fails BadRigSetting {
  if not 0.001 <= @spacing_m <= 0.5 { fail :spacing_m }
  if not 1.0 <= @speed_m_s <= 70.0 { fail :speed_m_s }
  if not 50.0 <= @rate_hz <= 10_000.0 { fail :rate_hz }
  if not 0.0 <= @wheelbase_m <= 10.0 { fail :wheelbase_m }
  if not 0.0 <= @contact_length_m <= 1.0 { fail :contact_length_m }
  if not 0.5 <= @fade_length_m <= 50.0 { fail :fade_length_m }
  if not 0.001 <= @travel_m <= 10.0 { fail :travel_m }
  if not 0.1 <= @height_scale <= 10.0 { fail :height_scale }
}
