// Fades both ends of each piece of playable road, and lays the pieces end to end on the track.

import math { pi }
import ./settings { RigPlan }
import ./track { Track }

pub type Fader {
  plan: RigPlan,
  // How many points the piece that hasn't yet ended has.
  count: Size = 0,
  // Its latest heights, which would be faded or left out if it ended here.
  pub readonly held: Deque<F64> = Deque(),
}

pub fn Fader.new(plan: RigPlan) -> Fader { Fader { plan } }

// Takes the next height of a piece, and lays those that no later point can change.
pub fn Fader.push(edit self, height_m: F64, edit track: Track) {
  @held.push_back(height_m)
  @count += 1
  if not @plan.can_fade(@count) { return }
  while not is_in_fade(@plan, @held.size - 1) { @lay_first(edit track) }
}

// Ends the piece, if there is one. What's held is laid, unless the piece is too short.
pub fn Fader.end_piece(edit self, edit track: Track) {
  if @plan.can_fade(@count) {
    while not @held.is_empty() { @lay_first(edit track) }
  }

  @held.clear()
  @count = 0
}

fn Fader.lay_first(edit self, edit track: Track) {
  from_end = min(@count - @held.size, @held.size - 1)
  height_m = @held.pop_front() else panic("nothing is held")
  track.push(picometers(height_m * fade_factor(@plan, from_end)))
}

// In these, `from_end` is how many points lie between a point and its piece's nearer end.
fn is_in_fade(plan: RigPlan, from_end: Size) -> Bool {
  (2 * from_end + 1) * plan.spacing_nm < 2 * plan.fade_nm
}

fn fade_factor(plan: RigPlan, from_end: Size) -> F64 {
  if not is_in_fade(plan, from_end) { return 1.0 }
  distance_nm = (F64(from_end) + 0.5) * F64(plan.spacing_nm)
  (1.0 - (pi * distance_nm / F64(plan.fade_nm)).cos()) / 2.0
}

fn picometers(height_m: F64) -> Int {
  (height_m * 1e12).round().to_int() else panic("a playable height is within the travel")
}
