// What the tests of the profile's settings and the rig's share.

// Chooses each kind of value that isn't in a setting's range.
pub fn outside(low: F64, high: F64) -> F64 {
  each(low - 1e-9, high + 1e-9, -1.0, 1e6, F64.nan(), F64.infinity())
}
