// A profile's point as a rig signal takes it, and whether it can be played.

import ../stages/cell { Quality }
import ./settings { Travel }

// A point of a profile, live or saved. Unlike a Point it may hold anything, since a saved one may
// have been edited, and a bad one has to be refused without stopping the program.
pub data RigPoint {
  index: Int,
  quality: Quality,
  // It has to be finite if the point is valid, and is ignored otherwise.
  height_m: F64?,
}

pub type Kind = playable | invalid | beyond_travel

pub fn RigPoint.lacks_height(self) -> Bool {
  @quality.is_valid() and not (@height_m is some(height_m) and height_m.is_finite())
}

pub fn RigPoint.kind(self, travel_nm: Travel) -> Kind {
  if not @quality.is_valid() { return :invalid }
  if @valid_height().abs() <= F64(travel_nm) / 1e9 { :playable } else { :beyond_travel }
}

pub fn RigPoint.valid_height(self) -> F64 {
  @height_m else panic("a valid point without a height is refused")
}

pub spec fn is_within(height_m: F64, travel_nm: Travel) -> Bool {
  height_m.abs() <= F64(travel_nm) / 1e9
}
