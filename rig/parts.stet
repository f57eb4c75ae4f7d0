// Says what became of each stretch of the road.

import ../stages/points { meters }
import ./point { Kind }
import ./settings { RigPlan }

pub type Fate =
  | played
  // The points aren't measured or bridged.
  | invalid
  // Their heights are more than the rig can reach.
  | beyond_travel
  // They could be played, but there's less than two fades of them.
  | too_short_to_fade

// Neighboring points that had the same fate. Each part starts where the one before it ended.
pub data Part {
  // These are the profile's meters, and not the track's.
  start_m: F64,
  end_m: F64,
  fate: Fate,
  // When the front wheel reaches it. Only a played part has this.
  start_time_s: F64?,
} where (fate == :played) == (start_time_s is not none)

// Neighboring points of one kind, counted from the signal's first point. `end` is past the last.
data Run { kind: Kind, start: Size, end: Size }

pub type PartLister {
  plan: RigPlan,
  // How many points have come in.
  pub readonly count: Size = 0,
  // The runs that haven't been handed out. Only the last one can still grow.
  runs: Deque<Run> = Deque(),
  // How many points of the parts that have been handed out were played.
  played: Size = 0,
}

pub fn PartLister.new(plan: RigPlan) -> PartLister { PartLister { plan } }

pub fn PartLister.push(edit self, kind: Kind) {
  if edit @runs.last() is some(run) and run.kind == kind {
    run.end += 1
  } else {
    @runs.push_back(Run { kind, start: @count, end: @count + 1 })
  }

  @count += 1
}

// Returns the next part, if its end is known. `first_index` is the number of the first point.
pub fn PartLister.next(edit self, first_index: Int, is_finished: Bool) -> Part? {
  if @runs.size == 1 and not is_finished { return none }
  run = try @runs.pop_front()
  fate: Fate = match run.kind {
    :playable if @plan.can_fade(run.end - run.start) => :played
    :playable => :too_short_to_fade
    :invalid => :invalid
    :beyond_travel => :beyond_travel
  }

  var start_time_s: F64? = none
  if fate == :played {
    start_time_s = meters(F64(@played), @plan.spacing_nm) / @plan.speed_m_s
    @played += run.end - run.start
  }

  Part {
    start_m: meters(F64(i128(first_index) + run.start), @plan.spacing_nm),
    end_m: meters(F64(i128(first_index) + run.end), @plan.spacing_nm),
    fate,
    start_time_s,
  }
}
