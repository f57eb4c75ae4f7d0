// Rebuilds a road's height, at even distances, from a test car's laser, accelerometer and wheel.
//
// Push each instrument's readings as they come, in batches of any size and in any order among the
// three, and call `next_section` until it gives none. All times are microseconds on one clock.
//
// A RigSignal then turns the profile's points into heights against time, which a rig can play.

import ./rig/signal
import ./settings
import ./stages/channel { Reading, Refusal, check_time }
import ./stages/figures { valid_heights }
import ./stages/gaps { long_gaps_show }
import ./stages/odometer { Odometer, Span }
import ./stages/pipeline { Pipeline }
import ./stages/points { Point, counts_from, point_marks }
import ./stages/measurer { Measurer, is_measured_from, stays_measured }
import ./stages/sections { Section }
import ./units { rounds_to }

pub type Settings = settings.Settings
pub type BadSetting = settings.BadSetting
pub type RigSignal = signal.RigSignal

// Returns the usual settings for a wheel that gives a pulse every `pulse_length_m` meters.
export fn default_settings(pulse_length_m: F64) -> Settings { Settings { pulse_length_m } }

// Rebuilds the road of one drive.
pub type Profiler {
  odometer: Odometer,
  // The wheel has reported every pulse up to and including this time.
  wheel_through: Int = -1,
  // The spans that are waiting for the laser or the accelerometer.
  spans: Deque<Span> = Deque(),
  measurer: Measurer,
  pipeline: Pipeline,
}
  claim @odometer.pulse_count == 0 or @odometer.last_pulse <= @wheel_through
  // **Even spacing.** Every span is in one of the stages, or has been handed out as a point.
  claim @odometer.span_count == @spans.size + @pipeline.cell_count
  claim if @pipeline.sections.is_finished { @spans.is_empty() }
  // Each cell was measured from the span with the same number.
  claim @spans.items() == @odometer.spans[@pipeline.cell_count..]
  claim every i, cell in @pipeline.bridger.cells {
    (cell.quality == :too_slow) == @odometer.spans[i].is_too_slow
  }
  // **Short bridges only.** The gaps that are judged lie between readings that the caller gave.
  claim every i, cell in @pipeline.bridger.cells {
    is_measured_from(cell, @measurer.laser.good, @odometer.spans[i], @measurer.spacing_nm)
  }
  claim every pub method except [push_laser] {
    identical(@measurer.laser.reported, old @measurer.laser.reported)
  }
  // Gaps and roughness are judged at the same spacing as the road was cut into.
  claim @measurer.spacing_nm == @odometer.spacing_nm == @pipeline.bridger.spacing_nm
  claim @pipeline.sections.meter.spacing_nm == @odometer.spacing_nm
  // A drive keeps its scale and its limits, and stays finished.
  claim every pub method {
    @odometer.pulse_nm == old @odometer.pulse_nm
      and @odometer.spacing_nm == old @odometer.spacing_nm
      and @odometer.min_speed == old @odometer.min_speed
      and @pipeline.bridger.max_nm == old @pipeline.bridger.max_nm
      and @measurer.max_gap_us == old @measurer.max_gap_us
      and (@pipeline.sections.is_finished or not old @pipeline.sections.is_finished)
  }
  claim every pub method except [next_section] { identical(@profile(), (old self).profile()) }
  // **A stopped car adds no road.** Nothing but the wheel is counted as a pulse.
  claim every pub method except [push_pulses] {
    @odometer.pulse_count == old @odometer.pulse_count and @odometer.pulses == old @odometer.pulses
  }

export fn Profiler.new(chosen: Settings) -> Profiler fails BadSetting {
  claim if succeeds {
    result.points_driven() == 0
      and result.points_delivered() == 0
      and result.odometer.pulses.is_empty()
      and result.measurer.laser.reported.is_empty()
  }

  // The scale and the limits that the other claims speak of are the ones that the caller chose.
  claim if succeeds {
    rounds_to(chosen.pulse_length_m * 1e9, result.odometer.pulse_nm)
      and rounds_to(chosen.spacing_m * 1e9, result.odometer.spacing_nm)
      and rounds_to(chosen.min_speed_m_s * 1e9, result.odometer.min_speed)
      and rounds_to(chosen.max_bridge_m * 1e9, result.pipeline.bridger.max_nm)
      and rounds_to(chosen.max_acceleration_gap_s * 1e6, result.measurer.max_gap_us)
  }

  plan = chosen.plan()
  Profiler {
    odometer: Odometer.new(plan),
    measurer: Measurer.new(plan),
    pipeline: Pipeline.new(plan),
  }
}

// Takes the laser's distances down to the road, in meters, from -10 to 10. Pass NaN for one that's
// missing. The profile only advances as far as the laser has reported, so keep doing that if it
// fails altogether.
export fn Profiler.push_laser(edit self, readings: [Reading]) fails Refusal {
  claim if fails { identical(self, old self) }
  claim @points_driven() == (old self).points_driven()
  claim if succeeds {
    identical(@measurer.laser.reported, old @measurer.laser.reported + readings)
  }

  @check_unfinished()
  @measurer.laser.add(readings)
  prove every i, cell in @pipeline.bridger.cells {
    is_measured_from(cell, @measurer.laser.good, @odometer.spans[i], @measurer.spacing_nm)
  } by {
    stays_measured(
      cell,
      old @measurer.laser.good,
      @measurer.laser.good,
      @odometer.spans[i],
      @measurer.spacing_nm,
    )
  }

  @advance()
}

// Takes the body's vertical accelerations, in m/s^2 with up positive, from -10,000 to 10,000. They
// may include gravity. As for the laser, pass NaN for one that's missing.
export fn Profiler.push_acceleration(edit self, readings: [Reading]) fails Refusal {
  claim if fails { identical(self, old self) }
  claim @points_driven() == (old self).points_driven()

  @check_unfinished()
  @measurer.acceleration.add(readings)
  @advance()
}

// Takes the times of the wheel's pulses, and a promise that no others came up to `through_us`.
// Keep calling it while the car stands, with no pulses, so that the other readings can be dropped.
export fn Profiler.push_pulses(edit self, times_us: [Int], through_us: Int) fails Refusal {
  claim if fails { identical(self, old self) }
  claim if succeeds {
    @odometer.pulse_count == old @odometer.pulse_count + times_us.size
      and @odometer.pulses == old @odometer.pulses + times_us
  }

  claim if times_us.is_empty() { @points_driven() == (old self).points_driven() }

  @check_unfinished()
  var latest = @wheel_through
  for index, time in times_us { latest = check_time(time, latest, index) }

  for time in times_us { enqueue(edit @spans, @odometer.push(time)) }

  @wheel_through = max(latest, through_us)
  @advance()
}

// Ends the drive, so that `next_section` gives all that's left. Readings that haven't come by now
// count as missing, and later ones are refused.
export fn Profiler.finish(edit self) {
  claim @pipeline.sections.is_finished and @points_driven() == (old self).points_driven()

  while @spans.pop_front() is some(span) { @pipeline.push(@measurer.measure(span)) }
  @pipeline.finish()
}

// Returns the next section of the profile, or none if it isn't complete yet.
export fn Profiler.next_section(edit self) -> Section? {
  // **Even spacing.** A section's points carry on from those that were handed out before.
  claim if result is some(section) {
    counts_from(section.points, (old self).points_delivered())
      and @points_delivered() == (old self).points_delivered() + section.points.size
      and section.points.size > 0
  } else {
    @points_delivered() == (old self).points_delivered()
  }

  // **Slow is marked.** A point is `too_slow` if and only if the caller's pulses say that it is.
  claim if result is some(section) {
    every point in section.points {
      span = @odometer.spans[point.index]
      span.is_true_to(@odometer.wheel(), point.index * @odometer.spacing_nm)
        and (point.quality == :too_slow) == span.is_too_slow
    }
  }

  // **Short bridges only.** That holds of all the sections so far, and so across their ends too.
  claim identical(@profile(), (old self).profile() + (result?.points else []))
  claim @pipeline.bridger.scan().allows(point_marks(@profile()))

  // That judges each mark. This follows from it, and rules out the harm itself, a hidden long gap.
  claim @pipeline.bridger.scan().shows_long_gaps(point_marks(@profile()))

  // **Honest roughness.** The figures themselves, to the last bit, are those of the valid points.
  claim if result is some(section) {
    travels = @pipeline.sections.meter.iri().travels(@profile(), (old self).profile().size)
    section.roughness.comes_from(valid_heights(section.points), travels)
  }

  // That says nothing of a figure with no points to count. This adds that there's then no figure.
  claim if result is some(section) { section.roughness.counts_only_valid(section.points) }

  // No road is invented, and none is left behind at the end.
  claim @points_driven() == (old self).points_driven() and @points_delivered() <= @points_driven()
  claim if result is none and old @pipeline.sections.is_finished {
    @points_delivered() == @points_driven()
  }

  section = @pipeline.next_section()
  proof long_gaps_show(@pipeline.bridger.scan(), point_marks(@profile()))
  section
}

// Every point that `next_section` has handed out.
pub spec fn Profiler.profile(self) -> [Point] { @pipeline.sections.profile() }

// Returns how many points the wheel has covered so far.
export fn Profiler.points_driven(self) -> Int {
  // **A stopped car adds no road.**
  claim result == max(@odometer.pulse_count - 1, 0) * @odometer.pulse_nm / @odometer.spacing_nm

  @odometer.span_count
}

// Returns how many points `next_section` has handed out.
export fn Profiler.points_delivered(self) -> Int { @pipeline.sections.delivered }

fn Profiler.check_unfinished(self) fails Refusal {
  if @pipeline.sections.is_finished { fail :finished }
}

// Measures the spans that all three instruments have passed.
fn Profiler.advance(edit self) {
  while @spans.first() is some(span) and @measurer.is_ready_for(span) {
    @pipeline.push(@measurer.measure(span))
    @spans.pop_front()
  }

  // Readings from before the first pulse, or from a stop, can't be part of any valid point.
  is_standing = @odometer.pulse_count == 0 or @odometer.has_stalled_by(@wheel_through)
  if is_standing and @spans.is_empty() { @measurer.forget_before(@wheel_through) }
}

fn enqueue(edit queue: Deque<Span>, spans: [Span]) {
  claim queue.items() == old queue.items() + spans

  for span in spans { queue.push_back(span) }
}
