// Cuts the points into sections, and describes each.

import ../settings { Plan, PointCount }
import ../units { Spacing, meters }
import ./bumps { Bump, BumpFinder }
import ./cell { Quality }
import ./figures { valid_heights }
import ./points { Point, counts_from, point_marks }
import ./roughness { Meter, Roughness }

// A length of the profile. Each starts where the one before it ended, and only a drive's last one
// may be short.
pub data Section {
  start_m: F64,
  end_m: F64,
  points: List<Point>,
  roughness: Roughness,
  // The bumps and dips that peak in this section, in order.
  bumps: List<Bump>,
  // The parts of this section that can't be trusted.
  invalid: List<Stretch>,
}

// Neighboring points that are invalid for the same reason.
pub data Stretch { start_m: F64, end_m: F64, reason: Quality }

pub type Sectioner {
  spacing_nm: Spacing,
  pub readonly meter: Meter,
  finder: BumpFinder,
  pub readonly section_points: PointCount,
  // How many points have been handed out.
  pub readonly delivered: Size = 0,
  pub readonly held: Deque<Point> = Deque(),
  pub readonly is_finished: Bool = false,
}
  claim @profile().size == @delivered
  claim every i in 0..@held.size { @held[i].index == @delivered + i }

pub fn Sectioner.new(plan: Plan) -> Sectioner {
  Sectioner {
    spacing_nm: plan.spacing_nm,
    meter: Meter.new(plan.spacing_nm),
    finder: BumpFinder.new(plan),
    section_points: plan.section_points,
  }
}

// Every point that has been handed out.
pub spec fn Sectioner.profile(self) -> [Point] { @meter.rated }

// The mark of every point that has come in.
pub spec fn Sectioner.marks(self) -> [Quality] { point_marks(@profile() + @held.items()) }

pub fn Sectioner.push(edit self, points: [Point]) {
  proved require counts_from(points, @delivered + @held.size)
  claim @held.size == old @held.size + points.size
  claim @marks() == (old self).marks() + point_marks(points)
    and identical(@profile(), (old self).profile())

  for at, point in points {
    invariant identical(@held.items(), old @held.items() + points[..at])

    @held.push_back(point)
    @finder.push(point)
  }
}

// Says that no more points will come, so that the last section may be short.
pub fn Sectioner.finish(edit self) {
  @finder.finish()
  @is_finished = true
}

// Returns the next section, if it's complete.
pub fn Sectioner.next(edit self) -> Section? {
  claim @delivered + @held.size == old (@delivered + @held.size) and @marks() == (old self).marks()
  claim identical(
    @profile(),
    if result is some(section) {
      (old self).profile() + section.points
    } else {
      (old self).profile()
    },
  )
  claim if result is some(section) {
    counts_from(section.points, old @delivered)
      and @delivered == old @delivered + section.points.size
      and section.points.size == min(@section_points, old @held.size)
      and section.points.size > 0
      and section.roughness.counts_only_valid(section.points)
      and section.roughness.comes_from(
        valid_heights(section.points),
        @meter.iri().travels(@profile(), old @delivered),
      )
  } else {
    @delivered == old @delivered and (@held.is_empty() or not @is_finished)
  }

  count = min(@section_points, @held.size)
  is_complete = count == @section_points and @finder.has_passed(@delivered + count)
  if count == 0 or not (is_complete or @is_finished) { return none }

  points = take_first(edit @held, count)
  start = @delivered
  @delivered += count
  Section {
    start_m: meters(F64(start), @spacing_nm),
    end_m: meters(F64(@delivered), @spacing_nm),
    roughness: @meter.rate(points),
    bumps: @finder.take_before(@delivered),
    invalid: invalid_stretches(points, @spacing_nm),
    points,
  }
}

fn take_first(edit queue: Deque<Point>, count: Size) -> List<Point> {
  require count <= queue.size
  claim result.size == count and queue.size == old queue.size - count
  claim identical(result + queue.items(), old queue.items())
  claim every i in 0..count { result[i].index == (old queue)[i].index }
  claim every i in 0..queue.size { queue[i].index == (old queue)[count + i].index }

  var points = List<Point>()
  for _ in 0..count { points.push(queue.pop_front() else never) }

  points
}

fn invalid_stretches(points: [Point], spacing_nm: Spacing) -> List<Stretch> {
  var stretches = List<Stretch>()
  for i, point in points {
    if point.quality.is_valid() { continue }
    end_m = meters(F64(point.index + 1), spacing_nm)
    if i > 0 and points[i - 1].quality == point.quality {
      stretches[stretches.size - 1].end_m = end_m
    } else {
      start_m = meters(F64(point.index), spacing_nm)
      stretches.push(Stretch { start_m, end_m, reason: point.quality })
    }
  }

  stretches
}
