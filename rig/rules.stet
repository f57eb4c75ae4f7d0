// What becomes of the points that a signal is fed, in terms that only claims use.

import ./point { Kind, RigPoint, is_within }
import ./settings { RigPlan }

// Says that the points are numbered one after another from 0 or more, and that each valid one has a
// finite height.
pub spec fn are_well_formed(points: [RigPoint]) -> Bool {
  every i, point in points { is_well_formed(point, points[0].index + i) }
}

pub spec fn is_well_formed(point: RigPoint, index: Int) -> Bool {
  has_height = point.height_m is some(height_m) and height_m.is_finite()
  point.index == index and index >= 0 and (has_height or point.quality is not :measured | :bridged)
}

pub spec fn kind_of(plan: RigPlan, point: RigPoint) -> Kind {
  if point.quality is not :measured | :bridged { return :invalid }
  if point.height_m is some(height_m) and is_within(height_m, plan.travel_nm) {
    :playable
  } else {
    :beyond_travel
  }
}

pub spec fn kinds_of(plan: RigPlan, points: [RigPoint]) -> [Kind] {
  points.map(point => kind_of(plan, point))
}

// Says that the points from `start` to just before `end` are of one kind, and the next one isn't.
pub spec fn is_run(kinds: [Kind], start: Int, end: Int, kind: Kind) -> Bool {
  0 <= start < end <= kinds.size
    and (end == kinds.size or kinds[end] != kind)
    and every i in start..end { kinds[i] == kind }
}

pub spec fn is_two_fades_long(plan: RigPlan, points: Int) -> Bool {
  points * plan.spacing_nm >= 2 * plan.fade_nm
}
