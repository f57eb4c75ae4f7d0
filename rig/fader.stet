// Fades both ends of each piece of playable road, and lays the pieces end to end on the track.

import math { pi }
import ./point { is_within }
import ./settings { RigPlan, Travel }
import ./track { Track }

pub type Fader {
  pub readonly plan: RigPlan,
  // How many points the piece that hasn't yet ended has.
  count: Size = 0,
  // Its latest heights, which would be faded or left out if it ended here.
  pub readonly held: Deque<F64> = Deque(),
}
  claim every height_m in @held.items() { is_within(height_m, @plan.travel_nm) }

// How much of a height is kept.
type Factor = F64 where 0.0 <= it <= 1.0

pub fn Fader.new(plan: RigPlan) -> Fader { Fader { plan } }

// Takes the next height of a piece, and lays those that no later point can change.
pub fn Fader.push(edit self, height_m: F64, edit track: Track) {
  proved require track.travel_nm == @plan.travel_nm
  proved require is_within(height_m, @plan.travel_nm)

  @held.push_back(height_m)
  @count += 1
  if not @plan.can_fade(@count) { return }
  while not is_in_fade(@plan, @held.size - 1) { @lay_first(edit track) }
}

// Ends the piece, if there is one. What's held is laid, unless the piece is too short.
pub fn Fader.end_piece(edit self, edit track: Track) {
  proved require track.travel_nm == @plan.travel_nm

  if @plan.can_fade(@count) {
    while not @held.is_empty() { @lay_first(edit track) }
  }

  @held.clear()
  @count = 0
}

fn Fader.lay_first(edit self, edit track: Track) {
  proved require track.travel_nm == @plan.travel_nm

  from_end = min(@count - @held.size, @held.size - 1)
  height_m = @held.pop_front() else panic("nothing is held")
  track.push(faded_pm(height_m, fade_factor(@plan, from_end), @plan.travel_nm))
}

// In these, `from_end` is how many points lie between a point and its piece's nearer end.
fn is_in_fade(plan: RigPlan, from_end: Size) -> Bool {
  (2 * from_end + 1) * plan.spacing_nm < 2 * plan.fade_nm
}

fn fade_factor(plan: RigPlan, from_end: Size) -> Factor {
  if not is_in_fade(plan, from_end) { return 1.0 }
  distance_nm = (F64(from_end) + 0.5) * F64(plan.spacing_nm)
  (1.0 - (pi * distance_nm / F64(plan.fade_nm)).cos()) / 2.0
}

fn faded_pm(height_m: F64, factor: Factor, travel_nm: Travel) -> Int {
  proved require is_within(height_m, travel_nm)
  claim -1000 * travel_nm <= result <= 1000 * travel_nm

  (height_m * factor * 1e12).round().to_int() else panic("a playable height is within the travel")
}
