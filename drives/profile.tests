// Rebuilds a recorded drive, and looks at its profile.

import ../roadprofile { Profiler, Settings, default_settings }
import ../stages/points { Point }
import ../stages/sections { Section, Stretch }
import ./car { Recording, pulse_length_m }

pub const usual = default_settings(pulse_length_m)

// Fine settings, so that a short drive goes through many windows and sections.
pub const fine = Settings {
  ..usual,
  section_length_m: 3.0,
  cutoff_wavelength_m: 10.0,
  min_run_m: 2.0,
  bump_height_m: 0.001,
}

pub fn drain(edit profiler: Profiler) -> List<Section> {
  var sections = List<Section>()
  while profiler.next_section() is some(section) { sections.push(section) }
  sections
}

pub fn rebuild(recording: Recording, chosen: Settings = usual) -> List<Section> {
  var profiler = Profiler.new(chosen)
  profiler.push_laser(recording.laser)
  profiler.push_acceleration(recording.acceleration)
  profiler.push_pulses(recording.pulses, 0)
  profiler.finish()
  drain(edit profiler)
}

pub fn points_of(sections: [Section]) -> List<Point> {
  sections.flat_map(section => section.points)
}

pub fn invalid_of(sections: [Section]) -> List<Stretch> {
  sections.flat_map(section => section.invalid)
}

// Returns the largest difference from the true road, among the valid points in a range.
pub fn worst_error(sections: [Section], from_m: F64, to_m: F64, road: fn(F64) -> F64) -> F64 {
  errors = points_of(sections)
    .filter(point => from_m <= point.position_m <= to_m)
    .filter_map(point => point.height_m.map(height => (height - road(point.position_m)).abs()))

  errors.max_by(error => error) else panic("no valid points")
}
