import ../settings { Settings }

fn measured(offset: F64, height_m: F64) -> LeveledCell {
  LeveledCell { quality: :measured, knot: Knot { offset, height_m } }
}

fn unread(quality: Quality) -> LeveledCell { LeveledCell { quality, knot: none } }

fn points_of(cells: [LeveledCell]) -> List<Point> {
  var interpolator = Interpolator.new(Settings { pulse_length_m: 0.01, spacing_m: 0.25 }.plan())
  var points = interpolator.push(cells)
  points.append(interpolator.finish())
  points
}

fn heights_of(cells: [LeveledCell]) -> List<F64?> { points_of(cells).map(point => point.height_m) }

test "readings that are off center are moved to the middle of their cell" {
  cells = [measured(0.5, 0.5), measured(0.25, 1.25), measured(0.75, 2.75), measured(0.5, 3.5)]
  expect heights_of(cells) == [some(0.5), some(1.5), some(2.5), some(3.5)]
}

test "a height lies between the readings on its two sides, and is never carried on past them" {
  offset = each(0.1, 0.45)
  heights = heights_of([measured(0.5, 0.0), measured(offset, 1.0), measured(0.5, 0.0)])
  expect (heights[1] else 0.0).is_near(1.0 / (1.5 - offset), 1e-12)
}

test "a bridge is a straight line between its two sides" {
  cells = [measured(0.5, 1.0), unread(:bridged), unread(:bridged), measured(0.5, 4.0)]
  expect heights_of(cells) == [some(1.0), some(2.0), some(3.0), some(4.0)]
}

test "no height is interpolated across an invalid cell" {
  cells = [measured(0.25, 1.0), unread(:too_slow), measured(0.75, 9.0)]
  expect heights_of(cells) == [some(1.0), none, some(9.0)]
}

test "invalid points keep their places" {
  points = points_of([unread(:no_laser), measured(0.0, 1.0), unread(:too_slow)])
  expect points.map(point => point.position_m) == [0.125, 0.375, 0.625]
  expect points.map(point => point.quality) == [:no_laser, :measured, :too_slow]
}
