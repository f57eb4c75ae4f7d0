// Says what became of each stretch of the road.

import ../units { meters }
import ./point { Kind }
import ./rules { is_streak, is_two_fades_long }
import ./settings { RigPlan }

pub type Fate =
  | played
  // The points aren't measured or bridged.
  | invalid
  // Their heights, once they're scaled, are more than the rig can reach.
  | beyond_travel
  // They could be played, but there's less than two fades of them.
  | too_short_to_fade

// Neighboring points that had the same fate. Each part starts where the one before it ended.
pub data Part {
  // These are the profile's meters, and not the track's.
  start_m: F64,
  end_m: F64,
  fate: Fate,
  // When the front wheel reaches it. Only a played part has this.
  start_time_s: F64?,
} where (fate == :played) == (start_time_s is not none)

// Neighboring points of one kind, counted from the signal's first point. `end` is past the last.
data Streak { kind: Kind, start: Size, end: Size }

pub type PartLister {
  pub readonly plan: RigPlan,
  // How many points have come in.
  pub readonly count: Size = 0,
  // The streaks that haven't been handed out. Only the last one can still grow.
  streaks: Deque<Streak> = Deque(),
  // How many points of the parts that have been handed out were played.
  played: Size = 0,
  // The kind of every point that has come in.
  pub readonly kinds: ProofOnly<List<Kind>> = proof_only([]),
}
  claim @kinds.size == @count and (@streaks.last()?.end else @count) == @count
  claim every streak in @streaks.items() {
    is_streak(@kinds, streak.start, streak.end, streak.kind)
  }
  claim every i in 1..@streaks.size { @streaks[i].start == @streaks[i - 1].end }

// How many points are in the parts that have been handed out.
pub spec fn PartLister.listed(self) -> Size { @streaks.first()?.start else @count }

// Says that `part` is the whole streak of points from `start` to just before `end`, with their
// fate.
pub spec fn PartLister.describes(
  self,
  part: Part,
  first_index: Int,
  start: Size,
  end: Size,
) -> Bool {
  is_long_enough = is_two_fades_long(@plan, end - start)
  has_its_fate = match part.fate {
    :played => is_streak(@kinds, start, end, :playable) and is_long_enough
    :too_short_to_fade => is_streak(@kinds, start, end, :playable) and not is_long_enough
    :invalid => is_streak(@kinds, start, end, :invalid)
    :beyond_travel => is_streak(@kinds, start, end, :beyond_travel)
  }

  has_its_fate
    and identical(part.start_m, meters(F64(i128(first_index) + start), @plan.spacing_nm))
    and identical(part.end_m, meters(F64(i128(first_index) + end), @plan.spacing_nm))
}

pub fn PartLister.new(plan: RigPlan) -> PartLister { PartLister { plan } }

pub fn PartLister.push(edit self, kind: Kind) {
  claim @kinds == old @kinds + [kind] and @listed() == (old self).listed()

  if edit @streaks.last() is some(streak) and streak.kind == kind {
    streak.end += 1
  } else {
    @streaks.push_back(Streak { kind, start: @count, end: @count + 1 })
  }

  @count += 1
  @kinds = proof_only(@kinds + [kind])
}

// Returns the next part, if its end is known. `first_index` is the number of the first point.
pub fn PartLister.next(edit self, first_index: Int, is_finished: Bool) -> Part? {
  claim if result is some(part) {
    @describes(part, first_index, (old self).listed(), @listed())
      and (is_finished or @listed() < @count)
  } else {
    @listed() == (old self).listed() and (@listed() == @count or not is_finished)
  }

  if @streaks.size == 1 and not is_finished { return none }
  streak = try @streaks.pop_front()
  fate: Fate = match streak.kind {
    :playable if @plan.can_fade(streak.end - streak.start) => :played
    :playable => :too_short_to_fade
    :invalid => :invalid
    :beyond_travel => :beyond_travel
  }

  var start_time_s: F64? = none
  if fate == :played {
    start_time_s = meters(F64(@played), @plan.spacing_nm) / @plan.speed_m_s
    @played += streak.end - streak.start
  }

  Part {
    start_m: meters(F64(i128(first_index) + streak.start), @plan.spacing_nm),
    end_m: meters(F64(i128(first_index) + streak.end), @plan.spacing_nm),
    fate,
    start_time_s,
  }
}
