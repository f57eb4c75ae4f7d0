import ../settings { Settings }
import ./channel { Reading }

// It's 25 mm long, and lasts for 4 ms.
const span = Span {
  start_ticks: 100_000_000,
  end_ticks: 140_000_000,
  ticks_per_us: 10_000,
  start: 10_000,
  end: 14_000,
  is_too_slow: false,
}

fn measurer_with(laser: [(Int, F64)], acceleration: [(Int, F64)]) -> Measurer {
  var measurer =
    Measurer.new(Settings { pulse_length_m: 0.01, max_acceleration_gap_s: 0.025 }.plan())
  measurer.laser.add(laser.map(((time_us, value)) => Reading { time_us, value }))
  measurer.acceleration.add(acceleration.map(((time_us, value)) => Reading { time_us, value }))
  measurer
}

fn cell_of(laser: [(Int, F64)], acceleration: [(Int, F64)]) -> Cell {
  var measurer = measurer_with(laser, acceleration)
  measurer.measure(span)
}

const still: [(Int, F64); 2] = [(0, 0.0), (20_000, 0.0)]

test "a cell averages the readings from its start to just before its end" {
  cell = cell_of([(9999, 9.0), (10_000, 0.2), (13_000, 0.4), (14_000, 9.0)], still)
  measurement = cell.measurement else panic("no measurement")
  expect cell.quality == :measured and measurement.height_m.is_near(-0.3, 1e-12)
  expect measurement.delay.is_near(0.0015, 1e-12)
    and measurement.delay_variance.is_near(2.25e-6, 1e-12)
  expect measurement.before_nm == 0 and measurement.after_nm == 6_250_000
}

test "the body's rise is integrated exactly, and cancels out of the laser's distance" {
  // The acceleration is 6,000 t from the span's start, so the body rises by 1,000 t^3.
  acceleration = [(9000, -6.0), (11_500, 9.0), (12_000, 12.0), (15_000, 30.0)]
  cell = cell_of([(11_000, 0.300001), (13_000, 0.300027)], acceleration)
  expect cell.motion.seconds.is_near(0.004, 1e-12) and cell.motion.rise_m.is_near(64e-6, 1e-12)
  expect cell.motion.velocity_gain.is_near(0.048, 1e-12)
  expect (cell.measurement?.height_m else 0.0).is_near(-0.3, 1e-12)
}

test "a cell with no laser reading still follows the body" {
  cell = cell_of([(9000, 0.3), (12_000, F64.nan())], [(0, 2.0), (20_000, 2.0)])
  expect cell.quality == :no_laser and cell.motion.rise_m.is_near(16e-6, 1e-12)
}

test "accelerations have to surround the whole cell, and be close enough together" {
  laser = [(12_000, 0.3)]
  expect cell_of(laser, [(0, 0.0), (25_000, 0.0)]).quality == :measured
  expect cell_of(laser, [(10_000, 0.0), (14_000, 0.0)]).quality == :measured
  expect cell_of(laser, [(0, 0.0), (25_001, 0.0)]).quality == :no_acceleration
  expect cell_of(laser, [(10_001, 0.0), (14_000, 0.0)]).quality == :no_acceleration
  expect cell_of(laser, [(10_000, 0.0), (13_999, 0.0)]).quality == :no_acceleration
  expect cell_of(laser, []).quality == :no_acceleration
}

test "a span waits until no later reading could change it" {
  expect measurer_with([(14_000, 0.3)], [(39_000, 0.0)]).is_ready_for(span)
  expect not measurer_with([(13_998, 0.3)], [(39_000, 0.0)]).is_ready_for(span)
  expect not measurer_with([(14_000, 0.3)], [(13_999, 0.0), (38_000, F64.nan())]).is_ready_for(span)
}
