import ./settings { RigSettings }

// Lays pieces whose heights are all a meter, and returns the track's heights in millimeters. The
// last piece isn't ended.
fn laid(piece_sizes: [Int], fade_length_m: F64 = 1.0) -> List<Int> {
  plan = RigSettings {
    spacing_m: 0.5,
    speed_m_s: 1.0,
    rate_hz: 50.0,
    fade_length_m,
    travel_m: 1.0,
  }.plan()

  var fader = Fader.new(plan), track = Track.new(plan.spacing_nm, plan.travel_nm)
  for size in piece_sizes {
    fader.end_piece(edit track)
    for _ in 0..size { fader.push(1.0, edit track) }
  }

  totals = track.totals
  List.filled_by(totals.size - 1, i => Int(totals[i + 1] - totals[i] + 500_000_000) / 1_000_000_000)
}

test "a piece is faded at both ends, and untouched between them" {
  expect laid([6, 0]) == [146, 854, 1000, 1000, 854, 146]
}

test "pieces of at least two fades are laid end to end, and shorter ones leave nothing" {
  expect laid([3, 4, 1, 3, 5, 3, 0]) == [146, 854, 854, 146, 146, 854, 1000, 854, 146]
}

test "a fade needn't be a whole number of points" {
  expect laid([3, 0], 0.75) == [250, 1000, 250]
  expect laid([3, 0], 0.750000001) == []
  expect laid([4, 0], 0.9) == [179, 933, 933, 179]
}

test "a point is laid as soon as its piece is long enough, and has gone a fade past its middle" {
  expect List.filled_by(7, size => laid([size]).size) == [0, 0, 0, 0, 2, 3, 4]
  expect List.filled_by(5, size => laid([size], 0.75).size) == [0, 0, 0, 2, 3]
}

test "a fade never makes a height greater or turns it over, even a nanometer from its edge" {
  fade_length_m = each(0.500500001, 49.999500001, 50.0)
  plan = RigSettings { spacing_m: 0.001, speed_m_s: 1.0, rate_hz: 50.0, fade_length_m }.plan()
  for from_end in 0..50_001 { expect 0.0 < fade_factor(plan, from_end) <= 1.0 }
}
