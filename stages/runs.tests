import ../settings { Settings }
import ./sketch { cells_of, sketch_of }

// The cells are 25 mm long.
fn filtered(min_run_m: F64, sketch: Str) -> Text {
  var filter = RunFilter.new(Settings { pulse_length_m: 0.01, min_run_m }.plan())
  var cells = filter.push(cells_of(sketch))
  cells.append(filter.finish())
  sketch_of(cells.map(cell => cell.quality))
}

test filtered {
  0.1, "###s####.#####a###" => "xxxs####.#####axxx"
  0.1, "#==#s#=#"           => "#==#sxxx"
  0.076, "###s####"         => "xxxs####"
  0.0, "#s#.#"              => "#s#.#"
}
