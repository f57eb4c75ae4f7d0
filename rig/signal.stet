// Turns a profile's points into a signal that a rig can play.
//
// Push the points in order, in batches of any size, and call `next_sample` and `next_part` until
// each gives none.

import ./fader { Fader }
import ./parts { Part, PartLister }
import ./point { RigPoint }
import ./rules {
  are_well_formed, closed_track, has_left_track, is_well_formed, kind_of, kinds_of, open_piece,
  patch_end, track_of,
}
import ./sample { RigSample, are_settled, front_patch, stay_settled }
import ./settings { BadRigSetting, RigPlan, RigSettings }
import ./track { Track, is_reachable }

// Why a batch was refused. A number is the index in the batch of the first point at fault.
pub type RigRefusal =
  // The point's number is under 0.
  | negative_index(Size)
  // Its number isn't the one after the point before it.
  | not_next(Size)
  // It's valid, and has no finite height.
  | bad_height(Size)
  // The signal has been finished.
  | finished
  // The point's quality isn't the number of any Quality.
  | unknown_quality(Size)

// Returns the usual settings for playing a profile at a speed and a sample rate.
export fn default_rig_settings(spacing_m: F64, speed_m_s: F64, rate_hz: F64) -> RigSettings {
  RigSettings { spacing_m, speed_m_s, rate_hz }
}

// Plays one profile at one speed.
pub type RigSignal {
  plan: RigPlan,
  // The number of the first point, once there is one.
  first_index: Int = 0,
  is_finished: Bool = false,
  parts: PartLister,
  fader: Fader,
  track: Track,
  // How many samples have been handed out, and whether that's all of them.
  sample_count: Size = 0,
  is_played_out: Bool = false,
  // Every point that has been taken, and every sample that has been handed out.
  fed: ProofOnly<List<RigPoint>> = proof_only([]),
  samples: ProofOnly<List<RigSample>> = proof_only([]),
}
  claim are_well_formed(@fed) and (@fed.first()?.index else @first_index) == @first_index
  claim @parts.kinds == kinds_of(@plan, @fed)
  claim identical(@fader.plan, @plan) and identical(@parts.plan, @plan)
  claim @track.spacing_nm == @plan.spacing_nm and @track.travel_nm == @plan.travel_nm
  claim @fader.has_laid(@track)
  // **Nothing is left out silently.** Only the pieces that are played are in the track.
  claim if @is_finished {
    @track.heights == track_of(@plan, @fed) and @fader.piece.is_empty()
  } else {
    @fader.before == closed_track(@plan, @fed) and identical(@fader.piece, open_piece(@plan, @fed))
  }
  // **One signal.** Every sample so far is right for the track, and so at the end for the points.
  claim @samples.size == @sample_count and (@sample_count == 0 or @track.heights.size > 0)
  claim every n, sample in @samples { sample.is_true_to(@plan, @track.shape(), n) }
  claim @is_finished or (are_settled(@samples, @plan, @track.shape()) and not @is_played_out)
  // They end with the first whose rear patch has left the track.
  claim @is_played_out
    == (@sample_count > 0 and has_left_track(@plan, @track.shape(), @sample_count - 1))
  claim every n in 0..@sample_count - 1 { not has_left_track(@plan, @track.shape(), n) }
  claim every pub method { identical(@plan, old @plan) }
  claim every pub method except [finish] { @is_finished == old @is_finished }
  claim every pub method except [next_sample] { identical(@samples, old @samples) }
  claim every pub method except [push] { identical(@fed, old @fed) }
  claim every pub method except [next_part] { @parts.listed() == (old @parts).listed() }

export fn RigSignal.new(chosen: RigSettings) -> RigSignal fails BadRigSetting {
  claim if succeeds {
    result.fed.is_empty() and result.samples.is_empty() and not result.is_finished
  }

  claim if succeeds { result.plan.comes_from(chosen) }

  plan = chosen.plan()
  RigSignal {
    plan,
    parts: PartLister.new(plan),
    fader: Fader.new(plan),
    track: Track.new(plan.spacing_nm, plan.travel_nm),
  }
}

// Takes the profile's next points, or none of them. The very first may have any number from 0 up.
export fn RigSignal.push(edit self, points: [RigPoint]) fails RigRefusal {
  claim succeeds == (not @is_finished and are_well_formed(old @fed + points))
  claim if fails { identical(self, old self) } else { identical(@fed, old @fed + points) }

  if @is_finished { fail :finished }
  first = points.first() else return
  first_index = if @parts.count == 0 { first.index } else { @first_index }
  for at, point in points {
    invariant every i in 0..at { is_well_formed(points[i], first_index + @fed.size + i) }

    prove identical((@fed + points)[@fed.size + at], point)
    if point.index < 0 { fail :negative_index(at) }
    if point.index != i128(first_index) + @parts.count + at { fail :not_next(at) }
    if point.known_quality() is none { fail :unknown_quality(at) }
    if point.lacks_height() { fail :bad_height(at) }
  }

  @first_index = first_index
  for at, point in points {
    invariant @parts.kinds == kinds_of(@plan, @fed + points[..at])
    invariant @fader.has_laid(@track) and (old @track.heights).is_prefix_of(@track.heights)
    invariant @fader.before == closed_track(@plan, @fed + points[..at])
    invariant identical(@fader.piece, open_piece(@plan, @fed + points[..at]))

    kind = point.kind(@plan)
    prove kind == kind_of(@plan, point)
    @parts.push(kind)
    if kind == :playable {
      @fader.push(point.scaled_height(@plan.height_scale), edit @track)
    } else {
      @fader.end_piece(edit @track)
    }
  }

  @fed = proof_only(@fed + points)
  proof stay_settled(@samples, @plan, (old @track).shape(), @track.shape())
}

// Ends the signal, so that all that's left can be collected. Later points are refused.
export fn RigSignal.finish(edit self) {
  claim @is_finished

  if @is_finished { return }
  @fader.end_piece(edit @track)
  @is_finished = true
  proof stay_settled(@samples, @plan, (old @track).shape(), @track.shape())
}

// Returns the next sample, or none if the points so far don't settle it or there are no more.
export fn RigSignal.next_sample(edit self) -> RigSample? {
  // **One signal.** A sample is only withheld if it's past what's laid, or there are no more.
  claim if result is some(sample) {
    identical(@samples, old @samples + [sample]) and sample.index == old @samples.size
  } else {
    is_waiting = not @is_finished and patch_end(@plan, @samples.size) > @track.shape().length_nm()
    identical(self, old self) and (is_waiting or @is_played_out or @track.heights.is_empty())
  }

  // **Safe to play.**
  claim if result is some(sample) {
    is_reachable(sample.front_m, @plan.travel_nm) and is_reachable(sample.rear_m, @plan.travel_nm)
  }

  claim if result is some(sample) and (sample.index == 0 or @is_played_out) {
    sample.front_m == 0.0 and sample.rear_m == 0.0
  }

  length_nm = @track.length_nm()
  if length_nm == 0 or @is_played_out { return none }
  index = @sample_count
  front = front_patch(@plan, index)
  if front.end_nm > length_nm and not @is_finished { return none }

  rear = front.moved_back(@plan.wheelbase_nm)
  sample = RigSample {
    index,
    time_s: F64(index) / @plan.rate_hz,
    front_m: @track.mean_m(front),
    rear_m: @track.mean_m(rear),
  }

  prove sample.is_true_to(@plan, @track.shape(), index)
  @samples = proof_only(@samples + [sample])
  @sample_count += 1
  @is_played_out = rear.start_nm >= length_nm
  @track.forget_before(rear.start_nm)
  sample
}

// Returns what became of the next stretch of road, or none if that isn't known yet.
export fn RigSignal.next_part(edit self) -> Part? {
  // **Nothing is left out silently.** Each part carries on from the one before, until all are
  // listed.
  claim if result is some(part) {
    @parts.describes(part, @first_index, (old @parts).listed(), @parts.listed())
      and (@is_finished or @parts.listed() < @fed.size)
  } else {
    @parts.listed() == (old @parts).listed() and (@parts.listed() == @fed.size or not @is_finished)
  }

  @parts.next(@first_index, @is_finished)
}
