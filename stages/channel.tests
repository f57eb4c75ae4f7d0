fn at(time_us: Int, value: F64 = 0.3) -> Reading { Reading { time_us, value } }

fn Channel.times(self) -> List<Int> { @readings.map(reading => Int(reading.time)) }

test "a missing reading moves the clock on, and isn't kept" {
  var channel = Channel.new(10.0)
  channel.add([at(0), at(5, F64.nan()), at(7, -10.0), at(9, F64.nan())])
  expect channel.times() == [0, 7] and channel.through == 9
}

test "a batch with a bad reading is refused whole" {
  var channel = Channel.new(10.0)
  channel.add([at(10)])
  expect channel.add([at(10)]) fails :out_of_order(0)
  expect channel.add([at(20), at(30), at(25)]) fails :out_of_order(2)
  expect channel.add([at(20), at(each(-1, Int.min_value(), Int.max_value()))]) fails :bad_time(1)
  expect channel.add([at(20), at(30, each(10.1, -10.1, F64.infinity()))]) fails :bad_value(1)
  expect channel.times() == [10] and channel.through == 10
}

test "the last reading before a time is kept" {
  var channel = Channel.new(10.0)
  channel.add([at(10), at(20), at(30), at(40)])
  channel.forget_before(25)
  expect channel.times() == [20, 30, 40]
  channel.forget_before(99)
  expect channel.times() == [40]
}
