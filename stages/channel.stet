// Checks an instrument's readings, and holds them until the other instruments have caught up.

import ./odometer { Time }

// One reading of the laser or the accelerometer. A `value` of NaN says that the instrument gave
// nothing at this time.
pub data Reading { time_us: Int, value: F64 }

// Why a batch was refused. A number is the index in the batch of the first reading at fault.
pub type Refusal =
  // The time is negative, or above 2^60.
  | bad_time(Size)
  // The time isn't after all that the instrument has already reported.
  | out_of_order(Size)
  // The value is infinite, or is more than the instrument could have measured.
  | bad_value(Size)
  // The drive has been finished.
  | finished

pub data GoodReading { time: Time, value: F64, follows_missing: Bool }

pub type Channel {
  max_value: F64,
  pub readonly readings: Deque<GoodReading> = Deque(),
  // The instrument has reported everything up to and including this time.
  pub readonly through: Int = -1,
  was_last_missing: Bool = false,
}

pub fn Channel.new(max_value: F64) -> Channel { Channel { max_value } }

// Adds all of a batch, or none of it.
pub fn Channel.add(edit self, batch: [Reading]) fails Refusal {
  claim if fails { identical(self, old self) }

  var through = @through
  for index, reading in batch {
    through = check_time(reading.time_us, through, index)
    if reading.value.abs() > @max_value { fail Refusal.bad_value(index) }
  }

  @through = through
  for reading in batch {
    follows_missing = replace(edit @was_last_missing, reading.value.is_nan())
    if reading.value.is_nan() { continue }
    @readings.push_back(GoodReading {
      time: reading.time_us,
      value: reading.value,
      follows_missing,
    })
  }
}

// Returns the time of a batch's reading, if it may follow one at the time `after`.
pub fn check_time(time_us: Int, after: Int, index: Size) -> Time fails Refusal {
  time = Time.of(time_us) else fail Refusal.bad_time(index)
  if time <= after { fail Refusal.out_of_order(index) }
  time
}

// Forgets the readings from before `time`, apart from the last one, which is needed to interpolate.
pub fn Channel.forget_before(edit self, time: Int) {
  while @readings.get(1) is some(next) and next.time <= time { @readings.pop_front() }
}
