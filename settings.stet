// What the caller chooses, and the same choices once they've been checked.

import ./units { Spacing, rounds_to, whole }

pub data Settings {
  // How far the car moves from one wheel pulse to the next, from 0.00001 to 10.
  pulse_length_m: F64,
  // The distance between output points, from 0.001 to 0.5.
  spacing_m: F64 = 0.025,
  // The length of a section, from 1 to 10,000. It's rounded to a whole number of points.
  section_length_m: F64 = 100.0,
  // Road that's driven more slowly than this is marked. From 0.1 to 100.
  min_speed_m_s: F64 = 5.0,
  // The longest distance between two good laser readings that's bridged, from 0 to 100.
  max_bridge_m: F64 = 0.3,
  // The longest time between two accelerations that's trusted, from 0.0001 to 1. The false road
  // that a dropout leaves grows with the cube of its length, so keep this as short as you can.
  max_acceleration_gap_s: F64 = 0.012,
  // Longer waves than this are removed along with the drift. From 10 to 1,000.
  cutoff_wavelength_m: F64 = 90.0,
  // The shortest run of good road in which drift can be told from the road, from 0 to 1,000.
  min_run_m: F64 = 20.0,
  // How high a bump, or how deep a dip, has to be to be reported, from 0.0001 to 1.
  bump_height_m: F64 = 0.015,
  // The longest bump that's looked for, from 0.5 to 20, and at most half of `cutoff_wavelength_m`.
  bump_length_m: F64 = 4.0,
}

// Names the setting that's out of its range.
pub type BadSetting =
  | pulse_length_m
  | spacing_m
  | section_length_m
  | min_speed_m_s
  | max_bridge_m
  | max_acceleration_gap_s
  | cutoff_wavelength_m
  | min_run_m
  | bump_height_m
  | bump_length_m

// These are nanometers.
pub type PulseLength = Int where 10_000 <= it <= 10_000_000_000
pub type BridgeLength = Int where 0 <= it <= 100_000_000_000

pub type Speed = Int where 100_000_000 <= it <= 100_000_000_000  // In nanometers a second.
pub type AccelerationGap = Int where 100 <= it <= 1_000_000      // In microseconds.
pub type PointCount = Int where 1 <= it <= 10_000_000

// The settings, in the units that the stages work in.
pub data Plan {
  pulse_nm: PulseLength,
  spacing_nm: Spacing,
  section_points: PointCount,
  min_speed: Speed,
  max_bridge_nm: BridgeLength,
  max_acceleration_gap_us: AccelerationGap,
  cutoff_points: PointCount,
  min_run_points: PointCount,
  bump_height_m: F64,
  bump_points: PointCount,
}

pub fn Settings.plan(self) -> Plan fails BadSetting {
  // The stages work to the limits that the caller chose.
  claim if succeeds {
    rounds_to(@pulse_length_m * 1e9, result.pulse_nm)
      and rounds_to(@spacing_m * 1e9, result.spacing_nm)
      and rounds_to(@min_speed_m_s * 1e9, result.min_speed)
      and rounds_to(@max_bridge_m * 1e9, result.max_bridge_nm)
      and rounds_to(@max_acceleration_gap_s * 1e6, result.max_acceleration_gap_us)
  }

  @check()
  spacing_nm = whole(@spacing_m * 1e9)
  Plan {
    pulse_nm: whole(@pulse_length_m * 1e9),
    spacing_nm,
    section_points: whole(@section_length_m / @spacing_m),
    min_speed: whole(@min_speed_m_s * 1e9),
    max_bridge_nm: whole(@max_bridge_m * 1e9),
    max_acceleration_gap_us: whole(@max_acceleration_gap_s * 1e6),
    cutoff_points: whole(@cutoff_wavelength_m / @spacing_m),
    // Every run has at least one point.
    min_run_points: max(1, whole(@min_run_m * 1e9).ceil_div(spacing_nm)),
    bump_height_m: @bump_height_m,
    bump_points: whole(@bump_length_m / @spacing_m),
  }
}

// A NaN fails every comparison, so it's refused too.
fn Settings.check(self) fails BadSetting {
  if not 0.00001 <= @pulse_length_m <= 10.0 { fail :pulse_length_m }
  if not 0.001 <= @spacing_m <= 0.5 { fail :spacing_m }
  if not 1.0 <= @section_length_m <= 10_000.0 { fail :section_length_m }
  if not 0.1 <= @min_speed_m_s <= 100.0 { fail :min_speed_m_s }
  if not 0.0 <= @max_bridge_m <= 100.0 { fail :max_bridge_m }
  if not 0.0001 <= @max_acceleration_gap_s <= 1.0 { fail :max_acceleration_gap_s }
  if not 10.0 <= @cutoff_wavelength_m <= 1000.0 { fail :cutoff_wavelength_m }
  if not 0.0 <= @min_run_m <= 1000.0 { fail :min_run_m }
  if not 0.0001 <= @bump_height_m <= 1.0 { fail :bump_height_m }
  if not 0.5 <= @bump_length_m <= 20.0 { fail :bump_length_m }

  // The drift filter bends the road beside a step. Over a longer length, that looks like a bump.
  if @bump_length_m > @cutoff_wavelength_m / 2.0 { fail :bump_length_m }
}
