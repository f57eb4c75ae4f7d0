// Finds bumps and dips, by comparing each point with the median of the road around it. A mean would
// be pulled up by a large bump, and would show a false dip on each side of it. On a slope the
// median would too, so the slope is taken out first.
//
// Where about half of that road is at each of two levels, the median jumps between them, and one
// level stretch is found in pieces. So two pieces are joined unless the road itself came back
// between them.

import ../settings { Plan, Spacing }
import ./points { Point, meters }
import ./window { Window }

pub data Bump {
  // From where the road is first at least half the notable height from its surroundings, to where
  // it last is. This may reach into the neighboring sections.
  start_m: F64,
  end_m: F64,
  // The point where it's farthest from them.
  peak_index: Size,
  peak_m: F64,
  // How far that is. It's negative for a dip.
  height_m: F64,
}

// A point's own height, as the profile gives it.
data Spot { index: Size, road_m: F64 }

// A bump that may still grow, with the level and the slope of the road around its peak.
data Piece { bump: Bump, level_m: F64, slope: F64 }

// A notable piece that has ended, with the point since then that's nearest to its surroundings.
data Ended { piece: Piece, lowest: Spot? = none }

pub type BumpFinder {
  spacing_nm: Spacing,
  notable_m: F64,
  window: Window,
  // How many of the window's newest points haven't been compared with their surroundings.
  waiting: Size = 0,
  // The index of the next point to be compared with its surroundings.
  next_index: Size = 0,
  // A rise or a dip that hasn't ended yet, and may not turn out to be notable.
  open: Piece? = none,
  // The one before it, for as long as another might be joined to it.
  ended: Ended? = none,
  found: Deque<Bump> = Deque(),
}

pub fn BumpFinder.new(plan: Plan) -> BumpFinder {
  BumpFinder {
    spacing_nm: plan.spacing_nm,
    notable_m: plan.bump_height_m,
    window: Window.new(plan),
  }
}

// Takes the drive's next point.
pub fn BumpFinder.push(edit self, point: Point) {
  height_m = point.height_m else {
    @finish()
    @next_index += 1
    return
  }

  @window.push(height_m)
  @waiting += 1

  // A run's first points wait until there are enough of them to tell its slope.
  while @window.is_full() and @waiting > @window.reach { @judge_next() }
}

// Ends the current run.
pub fn BumpFinder.finish(edit self) {
  while @waiting > 0 { @judge_next() }
  @window.clear()
  @close()
  @settle()
}

// Says whether every bump that peaks before the point `index` has been found.
pub fn BumpFinder.has_passed(self, index: Int) -> Bool {
  earliest = @ended?.piece else @open
  (earliest?.bump.peak_index else @next_index) >= index
}

// Hands over the bumps that peak before the point `index`.
pub fn BumpFinder.take_before(edit self, index: Int) -> List<Bump> {
  var bumps = List<Bump>()
  while @found.first() is some(bump) and bump.peak_index < index {
    bumps.push(bump)
    @found.pop_front()
  }

  bumps
}

fn BumpFinder.judge_next(edit self) {
  at = @window.heights.size - @waiting
  (road_m, height_m) = (@window.heights[at], @window.height_at(at))
  @waiting -= 1
  index = @next_index
  @next_index += 1

  if @open is some(open) and not @is_raised(open.sign() * height_m) { @close() }
  if @ended is some(ended) and not @is_raised(ended.piece.sign() * height_m) {
    @follow(Spot { index, road_m })
  }

  if not @is_raised(height_m.abs()) { return }
  bump = Bump {
    start_m: meters(F64(index), @spacing_nm),
    end_m: meters(F64(index + 1), @spacing_nm),
    peak_index: index,
    peak_m: meters(F64(index) + 0.5, @spacing_nm),
    height_m,
  }

  here = Piece { bump, level_m: road_m - height_m, slope: @window.slope() }
  @open = (@open else here).join(here)
}

fn BumpFinder.is_raised(self, height_m: F64) -> Bool { height_m >= @notable_m / 2.0 }

// Ends the open piece.
fn BumpFinder.close(edit self) {
  var piece = @open.take() else return
  if piece.bump.height_m.abs() < @notable_m { return }

  if @ended is some(ended) and @is_same_bump(ended, piece) {
    piece = ended.piece.join(piece)
  } else {
    @settle()
  }

  @ended = Ended { piece }
}

// Seen from the piece that ended, the road between the two is raised. It has to be so from the
// later one too, or that's a bump of its own which stands on it. And since a row of humps can tilt
// both slopes, it has to be so from a straight line between their levels.
fn BumpFinder.is_same_bump(self, ended: Ended, later: Piece) -> Bool {
  earlier = ended.piece
  lowest = ended.lowest else panic("no point came after a piece that ended")
  slope = (later.level_m - earlier.level_m) / F64(later.bump.peak_index - earlier.bump.peak_index)
  earlier.sign() == later.sign()
    and @is_raised(later.height_of(lowest))
    and @is_raised(Piece { ..later, slope }.height_of(lowest))
}

// Takes a point past the piece that ended. That piece is a whole bump once the road has come back,
// or has gone on for too long to be part of one.
fn BumpFinder.follow(edit self, spot: Spot) {
  edit ended = @ended else return
  height_m = ended.piece.height_of(spot)
  lowest = ended.lowest else spot
  ended.lowest = if height_m < ended.piece.height_of(lowest) { spot } else { lowest }
  if spot.index - ended.piece.bump.peak_index > @window.reach or not @is_raised(height_m) {
    @settle()
  }
}

fn BumpFinder.settle(edit self) {
  if @ended.take() is some(ended) { @found.push_back(ended.piece.bump) }
}

// It's 1 for a rise, and -1 for a dip.
fn Piece.sign(self) -> F64 {
  if @bump.height_m > 0.0 { 1.0 } else { -1.0 }
}

// Returns how far a point is above the road around a rise's peak, or below that around a dip's.
fn Piece.height_of(self, spot: Spot) -> F64 {
  @sign() * (spot.road_m - @level_m - @slope * F64(spot.index - @bump.peak_index))
}

fn Piece.join(self, later: Piece) -> Piece {
  taller = if later.bump.height_m.abs() > @bump.height_m.abs() { later } else { self }
  Piece { ..taller, bump: Bump { ..taller.bump, start_m: @bump.start_m, end_m: later.bump.end_m } }
}
