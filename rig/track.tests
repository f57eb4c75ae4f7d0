const mm = 1_000_000

// Each point is a millimeter long.
fn track_of(heights_pm: [Int]) -> Track {
  var track = Track.new(mm, 10_000 * mm)
  for height_pm in heights_pm { track.push(height_pm) }
  track
}

fn patch(start_nm: Int, end_nm: Int) -> Patch { Patch { start_nm, end_nm } }

test "the track is level across each point, and a mean weighs each by how much of it is covered" {
  track = track_of([400, -800, 100])
  expect track.length_nm() == 3 * mm
  expect track.mean_pm(patch(mm - 1, mm)) == 400 and track.mean_pm(patch(mm, mm + 1)) == -800
  expect track.mean_pm(patch(mm / 4, mm + mm / 4)) == 100
  expect track.mean_pm(patch(0, 3 * mm)) == -100
}

test "the track is 0 beyond both ends" {
  track = track_of([400, 800])
  expect track.mean_pm(patch(-mm, 0)) == 0 and track.mean_pm(patch(2 * mm, 3 * mm)) == 0
  expect track.mean_pm(patch(-mm, mm)) == 200 and track.mean_pm(patch(-mm, 3 * mm)) == 300
}

test "forgetting what's behind a patch doesn't change its mean" (heights_pm: List<i32>) {
  whole = track_of(heights_pm.map(height => Int(height)))
  var track = copy whole
  for start_nm in -mm..whole.length_nm() + 2 * mm by mm / 4 {
    track.forget_before(start_nm)
    under_tire = patch(start_nm, start_nm + 2 * mm)
    expect track.mean_pm(under_tire) == whole.mean_pm(under_tire)
  }

  expect track.totals.size == 1 and track.length_nm() == whole.length_nm()
}

test "a small height is still exact after a million of the greatest" {
  track = track_of(List.filled(1_000_000, 10_000_000_000_000) + [7])
  expect track.mean_pm(patch(track.length_nm() - mm, track.length_nm())) == 7
}
