// What the wheel's pulses say about the road, in terms that only claims use.

import ../settings { PulseLength, Speed }
import ../units { Spacing }

// The time of every pulse so far, and the settings by which they're judged.
pub spec data Wheel { pulses: [Int], pulse_nm: PulseLength, spacing_nm: Spacing, min_speed: Speed }

// Says that the car had gone `distance_nm` at a time. A microsecond is `pulse_nm` ticks.
pub spec fn Wheel.passes(self, distance_nm: Int, ticks: i128) -> Bool {
  opaque
  every k in 1..@pulses.size {
    past_nm = distance_nm - (k - 1) * @pulse_nm
    if 0 < past_nm <= @pulse_nm {
      ticks == @pulses[k - 1] * @pulse_nm + (@pulses[k] - @pulses[k - 1]) * past_nm
    }
  }
}

// Says that covering a spacing between these times is under the minimum speed.
pub spec fn Wheel.is_slow(self, start_ticks: i128, end_ticks: i128) -> Bool {
  (end_ticks - start_ticks) * @min_speed > @spacing_nm * 1_000_000 * @pulse_nm
}

// Says that a wait for a pulse is too long for both a pulse's length and a spacing.
pub spec fn Wheel.is_stop(self, microseconds: Int) -> Bool {
  microseconds * @min_speed > max(@pulse_nm, @spacing_nm) * 1_000_000
}

// Says that the spacing of road that begins at `start_nm` overlaps the road between a stop's
// pulses.
pub spec fn Wheel.stops_in(self, start_nm: Int) -> Bool {
  opaque
  any k in 1..@pulses.size {
    (k - 1) * @pulse_nm < start_nm + @spacing_nm
      and start_nm < k * @pulse_nm
      and @is_stop(@pulses[k] - @pulses[k - 1])
  }
}

pub spec fn Wheel.driven_nm(self) -> Int { (@pulses.size - 1) * @pulse_nm }

pub spec fn Wheel.after(self, time: Int) -> Wheel { Wheel { ..self, pulses: @pulses + [time] } }

// A pulse times the road since the one before it, and changes no earlier time.
pub proof fn passes_after(wheel: Wheel, pulse: Int, distance_nm: Int, ticks: i128) {
  require wheel.pulses.size > 0

  spec last = wheel.pulses[wheel.pulses.size - 1]
  spec past_nm = distance_nm - wheel.driven_nm()
  claim if past_nm <= 0 and wheel.passes(distance_nm, ticks) {
    wheel.after(pulse).passes(distance_nm, ticks)
  }

  claim if 0 < past_nm <= wheel.pulse_nm
      and ticks == last * wheel.pulse_nm + (pulse - last) * past_nm {
    wheel.after(pulse).passes(distance_nm, ticks)
  }
}
