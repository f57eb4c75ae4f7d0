// What becomes of the points that a signal is fed, in terms that only claims use.

import math { pi }
import ../stages/cell { Quality }
import ./area { Shape }
import ./point { Kind, RigPoint, is_within }
import ./settings { RigPlan }

// The qualities are numbered from 0. This isn't taken from `Quality.all`, which the code relies on.
const quality_count = 6

// Says that the points are numbered one after another from 0 or more, that each has a known
// quality, and that each valid one has a finite height.
pub spec fn are_well_formed(points: [RigPoint]) -> Bool {
  every i, point in points { is_well_formed(point, points[0].index + i) }
}

pub spec fn is_well_formed(point: RigPoint, index: Int) -> Bool {
  has_height = point.height_m is some(height_m) and height_m.is_finite()
  point.index == index
    and index >= 0
    and point.quality < quality_count
    and (has_height or is_invalid(point))
}

pub spec fn is_invalid(point: RigPoint) -> Bool {
  point.quality != Int(Quality.measured) and point.quality != Int(Quality.bridged)
}

// How tall a height of the road is on the rig, before any fade.
pub spec fn scaled(plan: RigPlan, height_m: F64) -> F64 {
  if plan.height_scale == 1.0 { return height_m }
  (height_m * plan.height_scale * 1e12).round() / 1e12
}

pub spec fn kind_of(plan: RigPlan, point: RigPoint) -> Kind {
  if is_invalid(point) { return :invalid }
  if point.height_m is some(height_m) and is_within(scaled(plan, height_m), plan.travel_nm) {
    :playable
  } else {
    :beyond_travel
  }
}

pub spec fn kinds_of(plan: RigPlan, points: [RigPoint]) -> [Kind] {
  points.map(point => kind_of(plan, point))
}

// Says that the points from `start` to just before `end` are of one kind, and the next one isn't.
pub spec fn is_streak(kinds: [Kind], start: Int, end: Int, kind: Kind) -> Bool {
  0 <= start < end <= kinds.size
    and (end == kinds.size or kinds[end] != kind)
    and every i in start..end { kinds[i] == kind }
}

pub spec fn is_two_fades_long(plan: RigPlan, points: Int) -> Bool {
  points * plan.spacing_nm >= 2 * plan.fade_nm
}

// The scaled heights since the last point that isn't playable.
pub spec fn open_piece(plan: RigPlan, points: [RigPoint]) -> [F64] {
  last = points.last() else return []
  if kind_of(plan, last) == :playable and last.height_m is some(height_m) {
    open_piece(plan, points[..points.size - 1]) + [scaled(plan, height_m)]
  } else {
    []
  }
}

// The track that the pieces before that point make.
pub spec fn closed_track(plan: RigPlan, points: [RigPoint]) -> [Int] {
  last = points.last() else return []
  earlier = points[..points.size - 1]
  closed_track(plan, earlier)
    + if kind_of(plan, last) == :playable { [] } else { faded(plan, open_piece(plan, earlier)) }
}

// The whole track, in picometers, if these are all the points. It reads a height only through
// `faded`, so nothing that's left out can reach it.
pub spec fn track_of(plan: RigPlan, points: [RigPoint]) -> [Int] {
  closed_track(plan, points) + faded(plan, open_piece(plan, points))
}

pub spec fn faded(plan: RigPlan, piece: [F64]) -> [Int] {
  if not is_two_fades_long(plan, piece.size) { return [] }
  range_list(0, piece.size).map(i => faded_height(plan, piece[i], min(i, piece.size - 1 - i)))
}

// Says that a point's middle is less than a fade from an end, with this many points between.
pub spec fn is_near_end(plan: RigPlan, between: Int) -> Bool {
  (2 * between + 1) * plan.spacing_nm < 2 * plan.fade_nm
}

pub spec fn faded_height(plan: RigPlan, height_m: F64, between: Int) -> Int {
  opaque
  factor = if is_near_end(plan, between) {
    (1.0 - (pi * ((F64(between) + 0.5) * F64(plan.spacing_nm)) / F64(plan.fade_nm)).cos()) / 2.0
  } else {
    1.0
  }

  (height_m * factor * 1e12).round().to_int() else 0
}

// Where the front patch of sample n ends, and where it starts.
pub spec fn patch_end(plan: RigPlan, n: Int) -> Int {
  opaque
  (F64(n) * (plan.speed_m_s * 1e9 / plan.rate_hz)).round().to_int() else 0
}

pub spec fn patch_start(plan: RigPlan, n: Int) -> Int {
  step = patch_end(plan, n) - patch_end(plan, n - 1)
  patch_end(plan, n) - max(plan.contact_nm, max(step, plan.spacing_nm))
}

// The height at sample n of a wheel that's `behind_nm` behind the front one.
pub spec fn wheel_height(plan: RigPlan, track: Shape, n: Int, behind_nm: Int) -> F64 {
  mean_pm = track.mean(patch_start(plan, n) - behind_nm, patch_end(plan, n) - behind_nm)
  if Int.min_value() <= mean_pm <= Int.max_value() { F64(mean_pm) / 1e12 } else { F64.nan() }
}

pub spec fn has_left_track(plan: RigPlan, track: Shape, n: Int) -> Bool {
  patch_start(plan, n) - plan.wheelbase_nm >= track.length_nm()
}
