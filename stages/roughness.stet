// Works out a section's roughness figures, from its valid points alone.

import ../units { Spacing, meters }
import ./figures { Iri, latest_run, sum_of_squares, total, valid_heights }
import ./points { Point }
import ./quarter_car { QuarterCar, State }

pub data Roughness {
  // The root mean square of the heights, or none if no point is valid.
  rms_height_m: F64?,
  // How many points that covers, which is all the valid ones.
  valid_points: Size,
  // The International Roughness Index, in meters per kilometer, or none if it covers no points.
  iri_m_km: F64?,
  // How many points that covers. It leaves out the first 11 m of each run of valid road, in which
  // the index's simulated car settles.
  iri_points: Size,
}

// The index smooths the road over the length of a tire's contact patch.
const contact_nm = 250_000_000
const lead_in_nm = 11_000_000_000

// The simulated car carries on from one section to the next.
pub type Meter {
  pub readonly spacing_nm: Spacing,
  car: QuarterCar,
  contact_points: Size,
  contact_m: F64,
  lead_in_points: Size,
  run: RunMemory = RunMemory {},
  // Every point that has been rated.
  pub readonly rated: ProofOnly<List<Point>> = proof_only([]),
}
  claim @run.remembers(latest_run(@rated), @iri())
  claim every method { identical(@iri(), (old self).iri()) }
  // As in the standard, the contact patch is the nearest whole number of points to 250 mm, and a
  // tie rounds up. The lead-in is the fewest points that cover 11 m.
  claim -@spacing_nm < 2 * (@contact_points * @spacing_nm - 250_000_000) <= @spacing_nm
  claim 0 <= @lead_in_points * @spacing_nm - 11_000_000_000 < @spacing_nm

// All that the meter remembers of the current run of valid road.
type RunMemory { points: Size = 0, recent_heights: Deque<F64> = Deque(), state: State = State {} }

spec fn RunMemory.remembers(self, heights: [F64], iri: Iri) -> Bool {
  @points == heights.size
    and identical(@recent_heights.items(), heights[max(0, heights.size - iri.contact_points)..])
    and identical(@state, iri.state_after(heights))
}

type Totals {
  squared_heights: F64 = 0.0,
  valid_points: Size = 0,
  travel: F64 = 0.0,
  iri_points: Size = 0,
}

spec fn Totals.are_of(self, heights: [F64], travels: [F64]) -> Bool {
  identical(@squared_heights, sum_of_squares(heights))
    and @valid_points == heights.size
    and identical(@travel, total(travels))
    and @iri_points == travels.size
}

pub spec fn Meter.iri(self) -> Iri {
  Iri {
    car: @car,
    contact_points: @contact_points,
    contact_m: @contact_m,
    lead_in_points: @lead_in_points,
  }
}

pub fn Meter.new(spacing_nm: Spacing) -> Meter {
  contact_points = (contact_nm + spacing_nm / 2) / spacing_nm
  Meter {
    spacing_nm,
    car: QuarterCar.new(meters(1.0, spacing_nm)),
    contact_points,
    contact_m: meters(F64(contact_points), spacing_nm),
    lead_in_points: lead_in_nm.ceil_div(spacing_nm),
  }
}

// Rates the next section's points.
pub fn Meter.rate(edit self, points: [Point]) -> Roughness {
  claim identical(@rated, old @rated + points)
  claim result.comes_from(valid_heights(points), @iri().travels(@rated, old @rated.size))
  claim result.counts_only_valid(points)

  var totals = Totals {}
  for at, point in points {
    invariant identical(@rated, old @rated + points[..at]) and identical(@iri(), (old self).iri())
    invariant totals.are_of(valid_heights(points[..at]), @iri().travels(@rated, old @rated.size))

    @add(point, edit totals)
  }

  Roughness {
    rms_height_m: mean(totals.squared_heights, totals.valid_points).map(square => square.sqrt()),
    valid_points: totals.valid_points,
    iri_m_km: mean(totals.travel * 1000.0, totals.iri_points),
    iri_points: totals.iri_points,
  }
}

// **Honest roughness.** Says that the figures are the root mean square of these heights and the
// mean of these travels.
pub spec fn Roughness.comes_from(self, heights: [F64], travels: [F64]) -> Bool {
  @valid_points == heights.size
    and @iri_points == travels.size
    and (heights.is_empty()
      or identical(@rms_height_m, some((sum_of_squares(heights) / F64(@valid_points)).sqrt())))
    and (travels.is_empty()
      or identical(@iri_m_km, some(total(travels) * 1000.0 / F64(@iri_points))))
}

// Adds to `comes_from` that a figure is none if it has no points to count. It also counts the valid
// points straight from their marks, and so doesn't rely on the terms in figures.stet.
pub spec fn Roughness.counts_only_valid(self, points: [Point]) -> Bool {
  @valid_points == points.count(point => point.quality is :measured | :bridged)
    and @iri_points <= @valid_points
    and (@rms_height_m is none) == (@valid_points == 0)
    and (@iri_m_km is none) == (@iri_points == 0)
}

fn Meter.add(edit self, point: Point, edit totals: Totals) {
  claim identical(@rated, old @rated + [point])

  // **Honest roughness.** An invalid point adds nothing, and the car starts afresh after it, so the
  // step between the heights on its two sides isn't felt either.
  claim if point.quality is not :measured | :bridged {
    identical(totals, old totals)
      and @run.points == 0
      and @run.recent_heights.is_empty()
      and identical(@run.state, State {})
  }

  @rated = proof_only(@rated + [point])
  height_m = point.height_m else {
    @run = RunMemory {}
    return
  }

  totals.squared_heights += height_m * height_m
  totals.valid_points += 1

  // A moving average's slope is the slope from one end of it to the other.
  @run.points += 1
  @run.recent_heights.push_back(height_m)
  if @run.recent_heights.size <= @contact_points { return }
  slope = (height_m - (@run.recent_heights.pop_front() else never)) / @contact_m
  @run.state = @car.step(@run.state, slope)

  if @run.points > @lead_in_points {
    totals.travel += @run.state.travel()
    totals.iri_points += 1
  }
}

fn mean(total: F64, count: Size) -> F64? {
  if count == 0 { none } else { total / F64(count) }
}
