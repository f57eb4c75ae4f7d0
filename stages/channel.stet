// Checks an instrument's readings, and holds them until the other instruments have caught up.

import ./odometer { Time }

// One reading of the laser or the accelerometer. A `value` of NaN says that the instrument gave
// nothing at this time.
pub data Reading { time_us: Int, value: F64 }

// Why a batch was refused. A number is the index in the batch of the first reading at fault.
pub type Refusal =
  // The time is negative, or above 2^60.
  | bad_time(Size)
  // The time isn't after all that the instrument has already reported.
  | out_of_order(Size)
  // The value is infinite, or is more than the instrument could have measured.
  | bad_value(Size)
  // The drive has been finished.
  | finished

pub data GoodReading { time: Time, value: F64, follows_missing: Bool }

pub type Channel {
  max_value: F64,
  pub readonly readings: Deque<GoodReading> = Deque(),
  // The instrument has reported everything up to and including this time.
  pub readonly through: Int = -1,
  was_last_missing: Bool = false,
  // Every reading that has been taken, and those of them that were good.
  pub readonly reported: ProofOnly<List<Reading>> = proof_only([]),
  pub readonly good: ProofOnly<List<GoodReading>> = proof_only([]),
}
  claim @readings.size <= @good.size
    and identical(@readings.items(), @good[@good.size - @readings.size..])
  claim are_good_ones(@good, @reported) and @was_last_missing == ends_missing(@reported)
  claim every i in 1..@good.size { @good[i - 1].time < @good[i].time }
  claim if @good.last() is some(last) { last.time <= @through }

// Says that `good` lists the readings that aren't NaN, and which of them came just after one that
// is.
pub spec fn are_good_ones(good: [GoodReading], reported: [Reading]) -> Bool {
  last = reported.last() else return good.is_empty()
  earlier = reported[..reported.size - 1]
  if last.value.is_nan() { return are_good_ones(good, earlier) }
  good.last() is some(kept)
    and kept.time == last.time_us
    and kept.follows_missing == ends_missing(earlier)
    and are_good_ones(good[..good.size - 1], earlier)
}

spec fn ends_missing(reported: [Reading]) -> Bool {
  reported.last() is some(last) and last.value.is_nan()
}

pub fn Channel.new(max_value: F64) -> Channel { Channel { max_value } }

// Adds all of a batch, or none of it.
pub fn Channel.add(edit self, batch: [Reading]) fails Refusal {
  claim if fails { identical(self, old self) }
  claim if succeeds { identical(@reported, old @reported + batch) }
  claim (old @good).is_prefix_of(@good)

  var through = @through
  for index, reading in batch {
    invariant through == if index == 0 { @through } else { batch[index - 1].time_us }
    invariant every i in 0..index {
      batch[i].time_us > if i == 0 { @through } else { batch[i - 1].time_us }
        and batch[i].time_us <= through
    }

    through = check_time(reading.time_us, through, index)
    if reading.value.abs() > @max_value { fail Refusal.bad_value(index) }
  }

  @through = through
  for at, reading in batch {
    invariant if @good.last() is some(last) {
      last.time <= if at == 0 { old @through } else { batch[at - 1].time_us }
    }

    @reported = proof_only(@reported + [reading])
    follows_missing = replace(edit @was_last_missing, reading.value.is_nan())
    if reading.value.is_nan() { continue }
    good = GoodReading { time: reading.time_us, value: reading.value, follows_missing }
    @readings.push_back(good)
    @good = proof_only(@good + [good])
  }
}

// Returns the time of a batch's reading, if it may follow one at the time `after`.
pub fn check_time(time_us: Int, after: Int, index: Size) -> Time fails Refusal {
  time = Time.of(time_us) else fail Refusal.bad_time(index)
  if time <= after { fail Refusal.out_of_order(index) }
  time
}

// Forgets the readings from before `time`, apart from the last one, which is needed to interpolate.
pub fn Channel.forget_before(edit self, time: Int) {
  claim identical(@good, old @good) and identical(@reported, old @reported)

  while @readings.get(1) is some(next) and next.time <= time { @readings.pop_front() }
}
