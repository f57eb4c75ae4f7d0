// Turns a profile's points into a signal that a rig can play.
//
// Push the points in order, in batches of any size, and call `next_part` until it gives none.

import ./parts { Part, PartLister }
import ./point { RigPoint }
import ./settings { BadRigSetting, RigPlan, RigSettings }

// Why a batch was refused. A number is the index in the batch of the first point at fault.
pub type RigRefusal =
  // The point's number is under 0.
  | negative_index(Size)
  // Its number isn't the one after the point before it.
  | not_next(Size)
  // It's valid, and has no finite height.
  | bad_height(Size)
  // The signal has been finished.
  | finished

// Returns the usual settings for playing a profile at a speed and a sample rate.
export fn default_rig_settings(spacing_m: F64, speed_m_s: F64, rate_hz: F64) -> RigSettings {
  RigSettings { spacing_m, speed_m_s, rate_hz }
}

// Plays one profile at one speed.
pub type RigSignal {
  plan: RigPlan,
  // The number of the first point, once there is one.
  first_index: Int = 0,
  is_finished: Bool = false,
  parts: PartLister,
}

export fn RigSignal.new(chosen: RigSettings) -> RigSignal fails BadRigSetting {
  plan = chosen.plan()
  RigSignal { plan, parts: PartLister.new(plan) }
}

// Takes the profile's next points, or none of them. The very first may have any number from 0 up.
export fn RigSignal.push(edit self, points: [RigPoint]) fails RigRefusal {
  if @is_finished { fail :finished }
  first = points.first() else return
  first_index = if @parts.count == 0 { first.index } else { @first_index }
  for at, point in points {
    if point.index < 0 { fail :negative_index(at) }
    if point.index != i128(first_index) + @parts.count + at { fail :not_next(at) }
    if point.lacks_height() { fail :bad_height(at) }
  }

  @first_index = first_index
  for point in points { @parts.push(point.kind(@plan.travel_nm)) }
}

// Ends the signal, so that all that's left can be collected. Later points are refused.
export fn RigSignal.finish(edit self) { @is_finished = true }

// Returns what became of the next stretch of road, or none if that isn't known yet.
export fn RigSignal.next_part(edit self) -> Part? { @parts.next(@first_index, @is_finished) }
