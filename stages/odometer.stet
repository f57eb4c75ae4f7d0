// Turns wheel pulses into spans of equal length. Each span becomes one point of the profile.

import ../settings { Plan, PulseLength, Speed }
import ../units { Spacing }
import ./wheel { Wheel, passes_after }

// Microseconds on the logger's clock. The limit is some 36,000 years.
pub type Time = Int where 0 <= it <= 1 << 60

// A time that's interpolated between two pulses, and isn't rounded. A microsecond is as many ticks
// as a pulse is nanometers long.
pub type Ticks = i128

// The time in which the car covered one spacing of road.
pub data Span {
  // Speeds and distances come from these, since rounding could take one past its limit.
  start_ticks: Ticks,
  end_ticks: Ticks,
  ticks_per_us: PulseLength,
  // The same times, rounded up. So a reading from `start` to just before `end` is in the span.
  start: Time,
  end: Time,
  is_too_slow: Bool,
} where start <= end

// The road starts at the first pulse, and the car's speed is taken as steady between two pulses.
pub type Odometer {
  pub readonly pulse_nm: PulseLength,
  pub readonly spacing_nm: Spacing,
  pub readonly min_speed: Speed,
  pub readonly pulse_count: Size = 0,
  pub readonly span_count: Size = 0,
  pub readonly last_pulse: Time = 0,
  // These describe the span that has begun and hasn't yet ended.
  open_start: Time = 0,
  open_ticks: Ticks = 0,
  open_nm: Int = 0,
  open_has_stall: Bool = false,
  // Every pulse that has come in, and every span that has ended.
  pub readonly pulses: ProofOnly<List<Int>> = proof_only([]),
  pub readonly spans: ProofOnly<List<Span>> = proof_only([]),
}
  claim @spans.size == @span_count and @pulses.size == @pulse_count
  // The spans follow one another from the first pulse, so no time is left out or is in two of them.
  claim if @pulse_count > 0 {
    @last_pulse == @pulses[@pulse_count - 1] and @open_start == (@spans.last()?.end else @pulses[0])
  }
  claim every n, span in @spans {
    span.start == (@spans.get(n - 1)?.end else @pulses.first() else 0)
  }
  // So do their times in ticks.
  claim if @pulse_count > 0 {
    @open_ticks == (@spans.last()?.end_ticks else @pulses[0] * @pulse_nm)
  }
  claim every n, span in @spans {
    span.start_ticks == (@spans.get(n - 1)?.end_ticks else (@pulses.first() else 0) * @pulse_nm)
  }
  // **Slow is marked.**
  claim every n, span in @spans { span.is_true_to(@wheel(), n * @spacing_nm) }
  claim @open_has_stall == @wheel().stops_in(@span_count * @spacing_nm)
  claim 0 <= @open_nm < @spacing_nm and @open_start <= @last_pulse
  // **A stopped car adds no road.** The spans add up to the distance that the pulses measured.
  claim @span_count * @spacing_nm + @open_nm == max(@pulse_count - 1, 0) * @pulse_nm

pub spec fn Odometer.wheel(self) -> Wheel {
  Wheel { pulses: @pulses, pulse_nm: @pulse_nm, spacing_nm: @spacing_nm, min_speed: @min_speed }
}

// Says that the span that begins at `start_nm` ends when the pulses say, and is marked if and only
// if it was covered under the minimum speed or has a stop in it.
pub spec fn Span.is_true_to(self, wheel: Wheel, start_nm: Int) -> Bool {
  wheel.passes(start_nm + wheel.spacing_nm, @end_ticks)
    and @ticks_per_us == wheel.pulse_nm
    and @end == (@end_ticks + wheel.pulse_nm - 1) / wheel.pulse_nm
    and @is_too_slow == (wheel.is_slow(@start_ticks, @end_ticks) or wheel.stops_in(start_nm))
}

pub fn Odometer.new(plan: Plan) -> Odometer {
  Odometer { pulse_nm: plan.pulse_nm, spacing_nm: plan.spacing_nm, min_speed: plan.min_speed }
}

// Takes one pulse, and returns the spans that it completes.
pub fn Odometer.push(edit self, time: Time) -> List<Span> {
  require time >= @last_pulse
  claim @pulse_count == old @pulse_count + 1 and @last_pulse == time
  claim @pulses == old @pulses + [time]

  // The new spans join `spans`, so the claims on Odometer say how they're timed and marked.
  claim @span_count == old @span_count + result.size and @spans == old @spans + result

  var spans = List<Span>()
  if @pulse_count == 0 {
    (@pulse_count, @last_pulse, @open_start) = (1, time, time)
    @open_ticks = Ticks(time) * @pulse_nm
    @pulses = proof_only([time])
    return spans
  }

  is_stall = @has_stalled_by(time)
  longest_ticks = Ticks(@spacing_nm) * 1_000_000 * @pulse_nm / @min_speed
  var start = @open_start, start_ticks = @open_ticks, has_stall = @open_has_stall or is_stall
  spec before = @wheel()
  spec wheel = before.after(time)
  prove every n, span in @spans { span.is_true_to(wheel, n * @spacing_nm) } by {
    passes_after(before, time, n * @spacing_nm + @spacing_nm, span.end_ticks)
  }

  // This is where the open span ends, measured from the last pulse.
  var end_nm = @spacing_nm - @open_nm
  while end_nm <= @pulse_nm {
    invariant before.driven_nm() + end_nm == (@span_count + spans.size + 1) * @spacing_nm
    invariant (has_stall and end_nm < @pulse_nm + @spacing_nm)
      == wheel.stops_in((@span_count + spans.size) * @spacing_nm)

    // Each new span is timed and marked as the pulses say, now that they include this one.
    invariant every i, span in spans { span.is_true_to(wheel, (@span_count + i) * @spacing_nm) }

    end_ticks = Ticks(@last_pulse) * @pulse_nm + Ticks(time - @last_pulse) * end_nm
    end = Int((end_ticks + @pulse_nm - 1) / @pulse_nm)
    proof passes_after(before, time, before.driven_nm() + end_nm, end_ticks)
    prove (end_ticks - start_ticks > longest_ticks) == wheel.is_slow(start_ticks, end_ticks)
    is_too_slow = has_stall or end_ticks - start_ticks > longest_ticks
    spans.push(Span { start_ticks, end_ticks, ticks_per_us: @pulse_nm, start, end, is_too_slow })
    (start, start_ticks, has_stall) = (end, end_ticks, is_stall)
    end_nm += @spacing_nm
  }

  @open_nm = @pulse_nm + @spacing_nm - end_nm
  (@open_start, @open_ticks, @open_has_stall) = (start, start_ticks, has_stall and @open_nm > 0)
  (@pulse_count, @span_count, @last_pulse) = (@pulse_count + 1, @span_count + spans.size, time)
  @spans = proof_only(@spans + spans)
  @pulses = proof_only(@pulses + [time])
  spans
}

// Says whether the wait from the last pulse to `time` is so long that every span which it touches
// is too slow. One late pulse among many in a span isn't a stall, since timestamps jitter.
pub fn Odometer.has_stalled_by(self, time: Int) -> Bool {
  time > @last_pulse + max(@pulse_nm, @spacing_nm) * 1_000_000 / @min_speed
}
