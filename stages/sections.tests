import ../settings { Settings }
import ./sketch { quality_of }

// A section has eight points, a quarter of a meter apart.
fn sectioner_with(sketch: Str) -> Sectioner {
  settings = Settings { pulse_length_m: 0.01, spacing_m: 0.25, section_length_m: 2.0 }
  var sectioner = Sectioner.new(settings.plan())
  for index, drawn in sketch.char_list() {
    quality = quality_of(drawn)
    height_m: F64? = if quality.is_valid() { 0.0 } else { none }
    sectioner.push([Point { index, position_m: (F64(index) + 0.5) / 4.0, quality, height_m }])
  }

  sectioner
}

test "a short section comes only at the end of the drive" {
  var sectioner = sectioner_with("..........")
  expect sectioner.next()?.end_m == 2.0
  expect sectioner.next() is none

  sectioner.finish()
  last = sectioner.next() else panic("no last section")
  expect last.start_m == 2.0 and last.end_m == 2.5 and last.points.size == 2
  expect sectioner.next() is none
}

test "invalid stretches are listed by reason, and end with their section" {
  var sectioner = sectioner_with("ss.#=#sss#")
  sectioner.finish()
  expect sectioner.next()?.invalid == [
    Stretch { start_m: 0.0, end_m: 0.5, reason: :too_slow },
    Stretch { start_m: 0.5, end_m: 0.75, reason: :no_laser },
    Stretch { start_m: 1.5, end_m: 2.0, reason: :too_slow },
  ]

  expect sectioner.next()?.invalid == [Stretch { start_m: 2.0, end_m: 2.25, reason: :too_slow }]
}

test "a bump is listed in the section where it peaks, even at a section's edge or the drive's end" {
  peak = each(7, 8, 15, 16, 21)
  var sectioner = sectioner_with("")
  for index in 0..24 {
    height_m = if index == peak { 0.05 } else { 0.0 }
    sectioner.push([
      Point { index, position_m: (F64(index) + 0.5) / 4.0, quality: :measured, height_m },
    ])
  }

  sectioner.finish()
  for number in 0..3 {
    section = sectioner.next() else panic("a section is missing")
    expect section.bumps.map(bump => Int(bump.peak_index)) == [peak].filter(i => i / 8 == number)
  }
}
