// What the profile and the rig signal share about distances. Those along the road are whole
// nanometers, so that they add up exactly however long the drive.

// The distance between two points.
pub type Spacing = Int where 1_000_000 <= it <= 500_000_000

// Converts a number of spacings to meters.
pub fn meters(spacings: F64, spacing_nm: Spacing) -> F64 { spacings * F64(spacing_nm) / 1e9 }

// Rounds a setting that has been checked, and converted to the unit that it's counted in.
pub fn whole(x: F64) -> Int {
  x.round().to_int() else panic("a setting was checked, but is huge")
}

// Says that `count` is the nearest whole number to `exact`, give or take the floats' own rounding.
pub spec fn rounds_to(exact: F64, count: Int) -> Bool { (F64(count) - exact).abs() <= 0.501 }
