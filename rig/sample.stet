// One sample of a signal, and where on the track it's taken.

import ./area { Shape, area_stays }
import ./rules { patch_end, patch_start, wheel_height }
import ./settings { RigPlan }
import ./track { Patch }

// Where the rig should hold each wheel at one time. Up is positive.
pub data RigSample {
  // Counts from 0.
  index: Size,
  time_s: F64,
  front_m: F64,
  rear_m: F64,
}

// Returns the track under the front tire at a sample. If the step is the greatest of the three
// lengths, a patch starts just where the one before it ended, however the two were rounded.
pub fn front_patch(plan: RigPlan, index: Size) -> Patch {
  claim result.start_nm == patch_start(plan, index) and result.end_nm == patch_end(plan, index)
  claim if index == 0 { result.end_nm == 0 }

  end_nm = position_nm(plan, index)
  start_nm = min(position_nm(plan, index - 1), end_nm - max(plan.contact_nm, plan.spacing_nm))
  Patch { start_nm, end_nm }
}

// The step is seldom whole nanometers. If it were rounded, the error would add up along the track.
fn position_nm(plan: RigPlan, steps: Int) -> Int {
  claim result == patch_end(plan, steps)
  claim if steps == 0 { result == 0 }

  exact_nm = F64(steps) * (plan.speed_m_s * 1e9 / plan.rate_hz)
  exact_nm.round().to_int() else panic("the track is over 9 million kilometers long")
}

// Says that this is sample n of a track.
pub spec fn RigSample.is_true_to(self, plan: RigPlan, track: Shape, n: Int) -> Bool {
  opaque
  @index == n
    and identical(@time_s, F64(n) / plan.rate_hz)
    and identical(@front_m, wheel_height(plan, track, n, 0))
    and identical(@rear_m, wheel_height(plan, track, n, plan.wheelbase_nm))
}

// Says that these are a track's first samples, and that no front patch reaches past what's laid.
pub spec fn are_settled(samples: [RigSample], plan: RigPlan, track: Shape) -> Bool {
  every n, sample in samples {
    sample.is_true_to(plan, track, n) and patch_end(plan, n) <= track.length_nm()
  }
}

// Such samples stay right whatever is laid later.
pub proof fn stay_settled(samples: [RigSample], plan: RigPlan, track: Shape, longer: Shape) {
  require track.heights.is_prefix_of(longer.heights), track.spacing_nm == longer.spacing_nm
  require are_settled(samples, plan, track)
  claim are_settled(samples, plan, longer) and longer.length_nm() >= track.length_nm()

  // Both ends of both patches lie within the shorter track.
  prove every n, sample in samples { sample.is_true_to(plan, longer, n) } by {
    area_stays(track, longer, patch_start(plan, n))
    area_stays(track, longer, patch_end(plan, n))
    area_stays(track, longer, patch_start(plan, n) - plan.wheelbase_nm)
    area_stays(track, longer, patch_end(plan, n) - plan.wheelbase_nm)
  }
}
