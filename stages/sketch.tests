// Lets a test draw a road as text, with a character for each cell.

import ./cell { Cell, Quality, Measurement }

pub table symbol(quality: Quality) -> Char {
  :measured        => '#'
  :bridged         => '='
  :too_slow        => 's'
  :no_acceleration => 'a'
  :no_laser        => '.'
  :too_short       => 'x'
}

pub fn quality_of(drawn: Char) -> Quality {
  Quality.all.first_where(quality => symbol(quality) == drawn) else panic("an unknown symbol")
}

// A measured cell's readings start 10 mm into it, and stop 5 mm before its end.
pub fn cells_of(sketch: Str) -> List<Cell> {
  measurement = Measurement {
    height_m: 0.0,
    delay: 0.0,
    delay_variance: 0.0,
    before_nm: 10_000_000,
    after_nm: 5_000_000,
  }

  sketch.char_list().map(drawn => Cell {
    quality: quality_of(drawn),
    measurement: if drawn == '#' { measurement } else { none },
  })
}

pub fn sketch_of(qualities: [Quality]) -> Text {
  qualities.map(quality => "{symbol(quality)}").join("")
}
