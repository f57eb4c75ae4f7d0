import ../settings { Settings }

// The points are a quarter of a meter apart, and the window reaches four to each side. A height of
// 15 mm is notable.
fn bumps_of(heights_mm: [Int?]) -> List<Bump> {
  settings = Settings { pulse_length_m: 0.01, spacing_m: 0.25, bump_length_m: 1.0 }
  var finder = BumpFinder.new(settings.plan())
  for index, height_mm in heights_mm {
    finder.push(Point {
      index,
      position_m: (F64(index) + 0.5) / 4.0,
      quality: if height_mm is none { :no_laser } else { :measured },
      height_m: height_mm.map(height => F64(height) / 1000.0),
    })
  }

  finder.finish()
  if not finder.has_passed(heights_mm.size) { panic("a point wasn't judged") }
  finder.take_before(heights_mm.size)
}

fn peaks_of(heights_mm: [Int?]) -> List<Int> {
  bumps_of(heights_mm).map(bump => Int(bump.peak_index))
}

test "a bump has its full height, and no dips beside it" {
  expect bumps_of([0, 0, 0, 0, 0, 7, 8, 80, 30, 0, 0, 0, 0, 0])
    == [Bump { start_m: 1.5, end_m: 2.25, peak_index: 7, peak_m: 1.875, height_m: 0.08 }]
}

test "a bump has to reach the notable height, and is one bump until it falls below half" {
  expect peaks_of([0, 0, 0, 0, 14, 0, 0, 0, 0, 15, 0, 0, 0, 0]) == [9]
  expect peaks_of([0, 0, 0, 0, 20, 8, 30, 0, 0, 0, 0]) == [6]
  expect peaks_of([0, 0, 0, 0, 20, 7, 30, 0, 0, 0, 0]) == [4, 6]
}

test "exactly half the notable height is still part of a bump, and a flat top peaks at its start" {
  var finder = BumpFinder.new(Settings { pulse_length_m: 0.01, bump_height_m: 0.5 }.plan())
  for index, height_m in [0.0, 0.0, 0.0, 0.0, 0.25, 0.5, 0.5, 0.0, 0.0, 0.0, 0.0, 0.0, 0.0] {
    finder.push(Point { index, position_m: 0.0, quality: :measured, height_m })
  }

  finder.finish()
  [bump] = finder.take_before(13) else panic("not one bump")
  expect bump.start_m == 0.1 and bump.end_m == 0.175 and bump.peak_index == 5
}

test "a dip is told apart from the bump beside it" {
  expect bumps_of([0, 0, 0, 0, 20, -30, 0, 0, 0, 0]).map(bump => bump.height_m) == [0.02, -0.03]
}

test "a slope isn't a bump, even at the ends of a run" {
  expect peaks_of([0, 20, 40, 60, 80, 100, 120, 140, 160, 180, 200, none, 500, 400]).is_empty()
}

test "bumps agree with a plain median" (heights_mm: List<i8?>) {
  heights: List<Int?> = heights_mm.map(height => height.map(mm => Int(mm) * 16))
  bumps = bumps_of(heights)
  for index, height in heights {
    var reach = 0
    while reach < 4
        and [index - reach - 1, index + reach + 1].all(i => heights.get(i) is some(some(_))) {
      reach += 1
    }

    around = heights[index - reach..index + reach + 1].filter_map(each => each).sorted()
    is_notable = height is some(mm) and mm != around[reach]
    middle_m = (F64(index) + 0.5) / 4.0
    expect bumps.count(bump => bump.start_m < middle_m < bump.end_m) == Int(is_notable)
  }
}
