import math { tau }
import ../settings { Settings }
import ./cell { Motion, Measurement }

// The cells are a quarter of a meter long, and the cutoff is 90 m.
const spacing_m = 0.25

// Returns the cells that an accelerometer with a steady `bias` gives, if the body doesn't move.
fn cells_of(count: Size, bias: F64, speed: fn(F64) -> F64, road: fn(F64) -> F64) -> List<Cell> {
  List.filled_by(count, index => {
    x = (F64(index) + 0.5) * spacing_m
    seconds = spacing_m / speed(x)
    delay = seconds / 2.0
    height_m = road(x) + bias * delay * delay / 2.0
    Cell {
      quality: :measured,
      motion: Motion {
        seconds,
        rise_m: bias * seconds * seconds / 2.0,
        velocity_gain: bias * seconds,
      },
      measurement: Measurement { height_m, delay, delay_variance: 0.0, before_nm: 0, after_nm: 0 },
    }
  })
}

fn heights_of(cells: [Cell]) -> List<F64> {
  var filter = DriftFilter.new(Settings { pulse_length_m: 0.01, spacing_m }.plan())
  var leveled = filter.push(cells)
  leveled.append(filter.finish())
  if leveled.size != cells.size { panic("a cell was lost") }
  leveled.filter_map(cell => cell.knot?.height_m)
}

fn wave(x: F64, wavelength_m: F64) -> F64 { 0.01 * (tau * x / wavelength_m).sin() }

test "waves pass in place, until they're near the cutoff" {
  (wavelength_m, gain) = each((2.0, 1.0), (30.0, 1.0), (60.0, 0.99), (90.0, 0.71), (360.0, 0.0))
  heights = heights_of(cells_of(2400, 0.0, _ => 20.0, x => wave(x, wavelength_m)))
  for i in 700..1700 {
    expect heights[i].is_near(gain * wave((F64(i) + 0.5) * spacing_m, wavelength_m), 1e-4)
  }
}

test "gravity leaves no trace from the first point on, however the speed changes" {
  cells = cells_of(each(1, 2, 3, 80, 2000), 9.81, x => 20.0 + 14.0 * (x / 40.0).sin(), _ => -0.3)
  for height in heights_of(cells) { expect height.abs() < 1e-6 }
}

test "a tiny change of speed isn't used to fit the road's own waves" {
  steady = heights_of(cells_of(2400, 9.81, _ => 20.0, x => wave(x, 60.0)))
  wavering =
    heights_of(cells_of(2400, 9.81, x => 20.0 + 0.01 * (x / 15.0).sin(), x => wave(x, 60.0)))
  for i in 0..2400 { expect wavering[i].is_near(steady[i], 1e-4) }
}

test "a hill is removed while the speed changes" {
  cells = cells_of(2000, 9.81, x => 20.0 + 5.0 * (x / 40.0).sin(), x => 0.05 * x - x * x / 10_000.0)
  for height in heights_of(cells) { expect height.abs() < 0.005 }
}

test "nothing is carried from one run to the next" {
  first = cells_of(500, 3.0, _ => 10.0, x => 50.0 * wave(x, 7.0))
  second = cells_of(900, 9.81, _ => 20.0, x => wave(x, 11.0))
  expect heights_of(first + [Cell { quality: :too_slow }] + second)[500..] == heights_of(second)
}

test "a run of any length gets finite heights" (count: u8, extra: u8) {
  cells = cells_of(Int(count) * 3 + Int(extra), 9.81, _ => 20.0, x => wave(x, 3.0))
  for height in heights_of(cells) { expect height.abs() < 0.02 }
}
