// The road's heights, without the car's own motion.

import ../roadprofile { Settings }
import ./car { record, wavy_road }
import ./profile { invalid_of, rebuild, usual, worst_error }

test "the road comes back without the car's bounce, at a steady or a changing speed" {
  surge = each(0.0, 12.0)
  sections = rebuild(record(20, t => 20.0 * t + surge * (t / 2.0).sin(), wavy_road))
  expect invalid_of(sections).is_empty()
  expect worst_error(sections, 80.0, 310.0, wavy_road) < 0.00005
  expect worst_error(sections, 0.0, 400.0, wavy_road) < 0.002
}

test "gravity doesn't show as road at a wide spacing, where the body falls far within a point" {
  recording = record(20, t => 14.0 * t + 8.0 * t.sin(), _ => 0.0)
  sections = rebuild(recording, Settings { ..usual, spacing_m: 0.5 })
  expect invalid_of(sections).is_empty()
  expect worst_error(sections, 0.0, 300.0, _ => 0.0) < 0.00005
}

test "a flat road is smooth, however the car bounces" {
  for section in rebuild(record(10, t => 20.0 * t + 3.0 * t.sin(), _ => 0.0)) {
    expect section.roughness.iri_m_km is some(iri) and iri < 0.01
  }
}
