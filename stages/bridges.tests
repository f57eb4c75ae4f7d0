import ../settings { Settings }
import ./sketch { cells_of, sketch_of }

// The cells are 25 mm long, so a gap of two is 65 mm from one reading to the next.
fn bridged(max_bridge_m: F64, sketch: Str) -> Text {
  var bridger = Bridger.new(Settings { pulse_length_m: 0.01, max_bridge_m }.plan())
  var cells = List<Cell>()
  for cell in cells_of(sketch) {
    if cell.quality == :bridged { panic("a sketch of the input has no bridges") }
    cells.append(bridger.push(cell))
  }

  cells.append(bridger.finish())
  sketch_of(cells.map(cell => cell.quality))
}

test "a gap is bridged up to the chosen length, from reading to reading" {
  expect bridged(0.065, "#.#..#...#") == "#=#==#...#"
  expect bridged(0.064999, "#.#..#...#") == "#=#..#...#"
  expect bridged(0.0, "##.##") == "##.##"
}

test "no part of a long gap is bridged" { expect bridged(0.1, "#.........#.#") == "#.........#=#" }

test "a bridge needs a good reading on each side" {
  expect bridged(1.0, "..#..") == "..#.."
  expect bridged(1.0, "#.s.#.a.#s#") == "#.s.#.a.#s#"
}
