// What the roughness figures are, in terms that only claims use. Every height here is read through
// `valid_heights` or `latest_run`, so nothing of an invalid point can reach a figure.

import ./points { Point }
import ./quarter_car { QuarterCar, State }

pub spec fn valid_heights(points: [Point]) -> [F64] {
  last = points.last() else return []
  earlier = valid_heights(points[..points.size - 1])
  if last.quality is :measured | :bridged and last.height_m is some(height_m) {
    earlier + [height_m]
  } else {
    earlier
  }
}

// The heights since the last invalid point.
pub spec fn latest_run(points: [Point]) -> [F64] {
  last = points.last() else return []
  if last.quality is :measured | :bridged and last.height_m is some(height_m) {
    latest_run(points[..points.size - 1]) + [height_m]
  } else {
    []
  }
}

pub spec fn sum_of_squares(heights: [F64]) -> F64 {
  last = heights.last() else return 0.0
  sum_of_squares(heights[..heights.size - 1]) + last * last
}

// How the International Roughness Index is worked out, at one spacing.
pub spec data Iri { car: QuarterCar, contact_points: Size, contact_m: F64, lead_in_points: Size }

// The simulated car's state, once it has been driven from rest over one run of valid road.
pub spec fn Iri.state_after(self, run: [F64]) -> State {
  if run.size <= @contact_points { return State {} }
  slope = (run[run.size - 1] - run[run.size - 1 - @contact_points]) / @contact_m
  @car.step(@state_after(run[..run.size - 1]), slope)
}

// The suspension's travel at each point from `start` on that's past the lead-in of its own run.
pub spec fn Iri.travels(self, profile: [Point], start: Int) -> [F64] {
  if profile.size <= max(start, 0) { return [] }
  earlier = @travels(profile[..profile.size - 1], start)
  run = latest_run(profile)
  if run.size > @lead_in_points { earlier + [@state_after(run).travel()] } else { earlier }
}

pub spec fn total(values: [F64]) -> F64 {
  last = values.last() else return 0.0
  total(values[..values.size - 1]) + last
}
