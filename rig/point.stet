// A profile's point as a rig signal takes it, and whether it can be played.

import ../stages/cell { Quality }
import ./settings { HeightScale, RigPlan, Travel }

// A point of a profile, live or saved. Unlike a Point it may hold anything, since a saved one may
// have been edited, and a bad one has to be refused without stopping the program.
pub data RigPoint {
  index: Int,
  // The number of a Quality. If it had that type, an unknown one would abort the caller's process.
  quality: u8,
  // It has to be finite if the point is valid, and is ignored otherwise.
  height_m: F64?,
}

pub type Kind = playable | invalid | beyond_travel

pub fn RigPoint.known_quality(self) -> Quality? { Quality.all.get(@quality) }

fn RigPoint.is_valid(self) -> Bool { @known_quality() is some(quality) and quality.is_valid() }

pub fn RigPoint.lacks_height(self) -> Bool {
  @is_valid() and not (@height_m is some(height_m) and height_m.is_finite())
}

// The travel is the rig's, so it limits the height that would be played, and not the road's own.
pub fn RigPoint.kind(self, plan: RigPlan) -> Kind {
  // No road is left out as too tall if the rig could reach it. The margin is only for the prover.
  claim if result == :beyond_travel and @height_m is some(road_m) {
    not (road_m * plan.height_scale).abs() <= F64(plan.travel_nm) / 1e9 - 1e-12
  }

  if not @is_valid() { return :invalid }
  height_m = @scaled_height(plan.height_scale)
  if height_m.abs() <= F64(plan.travel_nm) / 1e9 { :playable } else { :beyond_travel }
}

// A product is rounded to a picometer, as the track is. In floats 0.1 × 3 is just over 0.3, so road
// that's scaled to exactly the travel would otherwise be left out.
pub fn RigPoint.scaled_height(self, scale: HeightScale) -> F64 {
  // **True to scale.** No rig has a travel of over 10 m.
  claim if @height_m is some(road_m) and result.abs() <= 10.0 {
    (result - road_m * scale).abs() <= 1e-12
  }

  claim if @height_m is some(road_m) and scale == 1.0 { identical(result, road_m) }

  height_m = @height_m else panic("a valid point without a height is refused")
  if scale == 1.0 { height_m } else { (height_m * scale * 1e12).round() / 1e12 }
}

pub spec fn is_within(height_m: F64, travel_nm: Travel) -> Bool {
  height_m.abs() <= F64(travel_nm) / 1e9
}
