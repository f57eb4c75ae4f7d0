// Turns wheel pulses into spans of equal length. Each span becomes one point of the profile.

import ../settings { Plan, PulseLength, Spacing, Speed }
import ./wheel { Wheel, passes_after }

// Microseconds on the logger's clock. The limit is some 36,000 years.
pub type Time = Int where 0 <= it <= 1 << 60

// The time in which the car covered one spacing of road.
pub data Span { start: Time, end: Time, is_too_slow: Bool } where start <= end

// The road starts at the first pulse, and the car's speed is taken as steady between two pulses.
pub type Odometer {
  pub readonly pulse_nm: PulseLength,
  pub readonly spacing_nm: Spacing,
  pub readonly min_speed: Speed,
  pub readonly pulse_count: Size = 0,
  pub readonly span_count: Size = 0,
  pub readonly last_pulse: Time = 0,
  // These describe the span that has begun and hasn't yet ended.
  open_start: Time = 0,
  open_nm: Int = 0,
  open_has_stall: Bool = false,
  // Every pulse that has come in, and every span that has ended.
  pub readonly pulses: ProofOnly<List<Int>> = proof_only([]),
  pub readonly spans: ProofOnly<List<Span>> = proof_only([]),
}
  claim @spans.size == @span_count and @pulses.size == @pulse_count
  // The spans follow one another from the first pulse.
  claim if @pulse_count > 0 {
    @last_pulse == @pulses[@pulse_count - 1] and @open_start == (@spans.last()?.end else @pulses[0])
  }
  claim every n, span in @spans {
    span.start == (@spans.get(n - 1)?.end else @pulses.first() else 0)
  }
  // **Slow is marked.**
  claim every n, span in @spans { span.is_true_to(@wheel(), n * @spacing_nm) }
  claim @open_has_stall == @wheel().stops_in(@span_count * @spacing_nm)
  claim 0 <= @open_nm < @spacing_nm and @open_start <= @last_pulse
  // **A stopped car adds no road.** The spans add up to the distance that the pulses measured.
  claim @span_count * @spacing_nm + @open_nm == max(@pulse_count - 1, 0) * @pulse_nm

pub spec fn Odometer.wheel(self) -> Wheel {
  Wheel { pulses: @pulses, pulse_nm: @pulse_nm, spacing_nm: @spacing_nm, min_speed: @min_speed }
}

// Says that the span that begins at `start_nm` ends when the pulses say, and is marked if and only
// if it was covered under the minimum speed or has a stop in it.
pub spec fn Span.is_true_to(self, wheel: Wheel, start_nm: Int) -> Bool {
  wheel.passes(start_nm + wheel.spacing_nm, @end)
    and @is_too_slow == (wheel.is_slow(wheel.spacing_nm, @end - @start) or wheel.stops_in(start_nm))
}

pub fn Odometer.new(plan: Plan) -> Odometer {
  Odometer { pulse_nm: plan.pulse_nm, spacing_nm: plan.spacing_nm, min_speed: plan.min_speed }
}

// Takes one pulse, and returns the spans that it completes.
pub fn Odometer.push(edit self, time: Time) -> List<Span> {
  require time >= @last_pulse
  claim @pulse_count == old @pulse_count + 1 and @last_pulse == time
  claim @pulses == old @pulses + [time]
  claim @span_count == old @span_count + result.size and @spans == old @spans + result

  // No time is left out between two spans, or is in both.
  claim every i in 1..result.size { result[i].start == result[i - 1].end }
  claim if result.first() is some(first) { first.start == old @open_start }
  claim if result.last() is some(last) { last.end == @open_start }

  // **Slow is marked.** A span that isn't marked was covered at the minimum speed or more.
  claim every span in result {
    span.is_too_slow or (span.end - span.start) * @min_speed <= @spacing_nm * 1_000_000
  }

  var spans = List<Span>()
  if @pulse_count == 0 {
    (@pulse_count, @last_pulse, @open_start) = (1, time, time)
    @pulses = proof_only([time])
    return spans
  }

  is_stall = @has_stalled_by(time)
  longest_us = longest_time(@spacing_nm, @min_speed)
  var start = @open_start, has_stall = @open_has_stall or is_stall
  spec before = @wheel()
  spec wheel = before.after(time)
  prove is_stall == before.is_stop(time - @last_pulse)
  prove every n, span in @spans { span.is_true_to(wheel, n * @spacing_nm) } by {
    passes_after(before, time, n * @spacing_nm + @spacing_nm, span.end)
  }

  // This is where the open span ends, measured from the last pulse.
  var end_nm = @spacing_nm - @open_nm
  while end_nm <= @pulse_nm {
    invariant before.driven_nm() + end_nm == (@span_count + spans.size + 1) * @spacing_nm
    invariant (has_stall and end_nm < @pulse_nm + @spacing_nm)
      == wheel.stops_in((@span_count + spans.size) * @spacing_nm)

    // Each new span is timed and marked as the pulses say, now that they include this one.
    invariant every i, span in spans { span.is_true_to(wheel, (@span_count + i) * @spacing_nm) }

    end = @last_pulse + ((time - @last_pulse).mul_div(end_nm, @pulse_nm, :floor) else never)
    proof passes_after(before, time, before.driven_nm() + end_nm, end)
    prove (end - start > longest_us) == wheel.is_slow(@spacing_nm, end - start)
    spans.push(Span { start, end, is_too_slow: has_stall or end - start > longest_us })
    (start, has_stall) = (end, is_stall)
    end_nm += @spacing_nm
  }

  @open_nm = @pulse_nm + @spacing_nm - end_nm
  (@open_start, @open_has_stall) = (start, has_stall and @open_nm > 0)
  (@pulse_count, @span_count, @last_pulse) = (@pulse_count + 1, @span_count + spans.size, time)
  @spans = proof_only(@spans + spans)
  @pulses = proof_only(@pulses + [time])
  spans
}

// Says whether the wait from the last pulse to `time` is so long that every span which it touches
// is too slow. One late pulse among many in a span isn't a stall, since timestamps jitter.
pub fn Odometer.has_stalled_by(self, time: Int) -> Bool {
  time > @last_pulse + longest_time(max(@pulse_nm, @spacing_nm), @min_speed)
}

// Returns the most microseconds in which a distance can be covered without going under a speed.
fn longest_time(distance_nm: PulseLength, speed: Speed) -> Int { distance_nm * 1_000_000 / speed }
