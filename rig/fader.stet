// Fades both ends of each piece of playable road, and lays the pieces end to end on the track.

import math { pi }
import ./point { is_within }
import ./rules { faded, faded_height, is_near_end, is_two_fades_long }
import ./settings { RigPlan, Travel }
import ./track { Track }

pub type Fader {
  pub readonly plan: RigPlan,
  // How many points the piece that hasn't yet ended has.
  count: Size = 0,
  // Its latest heights, which would be faded or left out if it ended here.
  pub readonly held: Deque<F64> = Deque(),
  // All of its heights, and the track that came before it.
  pub readonly piece: ProofOnly<List<F64>> = proof_only([]),
  pub readonly before: ProofOnly<List<Int>> = proof_only([]),
}
  claim every height_m in @held.items() { is_within(height_m, @plan.travel_nm) }
  claim @held.size <= @count == @piece.size and identical(@held.items(), @piece[@laid()..])
  // A point is held for just as long as a later one could change it.
  claim if is_two_fades_long(@plan, @count) {
    is_near_end(@plan, @held.size - 1) and not is_near_end(@plan, @held.size)
  } else {
    @held.size == @count
  }

// How much of a height is kept.
type Factor = F64 where 0.0 <= it <= 1.0

spec fn Fader.laid(self) -> Int { @count - @held.size }

// Says that the track has all that came before the piece, and then the part of it that isn't held.
pub spec fn Fader.has_laid(self, track: Track) -> Bool {
  track.travel_nm == @plan.travel_nm and track.heights == @before + faded(@plan, @piece)[..@laid()]
}

pub fn Fader.new(plan: RigPlan) -> Fader { Fader { plan } }

// Takes the next height of a piece, and lays those that no later point can change.
pub fn Fader.push(edit self, height_m: F64, edit track: Track) {
  proved require @has_laid(track) and is_within(height_m, @plan.travel_nm)
  claim @has_laid(track) and (old track.heights).is_prefix_of(track.heights)
  claim identical(@piece, old @piece + [height_m]) and @before == old @before

  spec laid = @laid()
  @held.push_back(height_m)
  @count += 1
  @piece = proof_only(@piece + [height_m])
  if not @plan.can_fade(@count) { return }

  spec whole = faded(@plan, @piece)
  prove every i in 0..laid { whole[i] == faded(@plan, old @piece)[i] }
  while not is_in_fade(@plan, @held.size - 1) {
    invariant laid <= @count - @held.size and not is_near_end(@plan, @held.size)
    invariant identical(@held.items(), @piece[@count - @held.size..])
    invariant track.heights == @before + whole[..@count - @held.size]

    lay_first(@plan, @count, edit @held, edit track)
  }
}

// Ends the piece, if there is one. What's held is laid, unless the piece is too short.
pub fn Fader.end_piece(edit self, edit track: Track) {
  proved require @has_laid(track)
  claim @has_laid(track) and (old track.heights).is_prefix_of(track.heights)
  claim @piece.is_empty() and track.heights == @before == old @before + faded(@plan, old @piece)

  if @plan.can_fade(@count) {
    while not @held.is_empty() {
      invariant @held.size <= old @held.size
      invariant identical(@held.items(), @piece[@count - @held.size..])
      invariant track.heights == @before + faded(@plan, @piece)[..@count - @held.size]

      lay_first(@plan, @count, edit @held, edit track)
    }
  }

  @held.clear()
  @count = 0
  (@piece, @before) = (proof_only([]), proof_only(track.heights))
}

// Moves a height to the track, from the end of a piece that has `count` points.
fn lay_first(plan: RigPlan, count: Size, edit held: Deque<F64>, edit track: Track) {
  proved require 0 < held.size <= count and track.travel_nm == plan.travel_nm
  proved require every height_m in held.items() { is_within(height_m, plan.travel_nm) }
  claim identical(held.items(), (old held).items()[1..])
  claim track.heights
    == old track.heights
      + [faded_height(plan, (old held)[0], min(count - old held.size, held.size))]

  from_end = min(count - held.size, held.size - 1)
  height_m = held.pop_front() else never
  track.push(faded_pm(height_m, fade_factor(plan, from_end), plan.travel_nm))
}

// In these, `from_end` is how many points lie between a point and its piece's nearer end.
fn is_in_fade(plan: RigPlan, from_end: Size) -> Bool {
  (2 * from_end + 1) * plan.spacing_nm < 2 * plan.fade_nm
}

fn fade_factor(plan: RigPlan, from_end: Size) -> Factor {
  if not is_in_fade(plan, from_end) { return 1.0 }
  distance_nm = (F64(from_end) + 0.5) * F64(plan.spacing_nm)
  (1.0 - (pi * distance_nm / F64(plan.fade_nm)).cos()) / 2.0
}

fn faded_pm(height_m: F64, factor: Factor, travel_nm: Travel) -> Int {
  proved require is_within(height_m, travel_nm)
  claim -1000 * travel_nm <= result <= 1000 * travel_nm

  (height_m * factor * 1e12).round().to_int() else panic("a playable height is within the travel")
}
