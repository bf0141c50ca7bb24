// Points, segments and outlines in whole millimeters, with x to the east and y to the north. Every
// yes-or-no answer here is exact, so rounding can never let the mower into a bed.
part proofs/geometry, proofs/clearance, proofs/meeting, proofs/reach, proofs/winding

import vectors { Vec2, vec2 }
import ./exact {
  Glimpse, Pairing, Share, Position, covers_at, goes_over, in_disc, is_inside, lies_on, passing,
  side_of, position_of, stays_clear,
}

pub const millimeters_per_centimeter = 10

pub data Point { x: Int, y: Int }
pub data Segment { from: Point, to: Point }

// A closed shape, whose last corner joins its first.
pub type Outline = List<Point> where it.size >= 3

// The smallest upright rectangle around some points.
pub data Bounds { low: Point, high: Point }

pub fn Point.vector(self) -> Vec2<F64> { vec2(F64(@x), F64(@y)) }

pub fn Point.nearest_to(position: Vec2<F64>) -> Point {
  Point { x: nearest_int(position.x), y: nearest_int(position.y) }
}

pub fn nearest_int(number: F64) -> Int {
  number.round().to_int() else panic("every measurement is finite, and far smaller than an Int")
}

pub fn Point.distance(self, other: Point) -> F64 { (@vector() - other.vector()).length() }

pub fn Point.distance_squared(self, other: Point) -> i128 {
  i128(@x - other.x) * (@x - other.x) + i128(@y - other.y) * (@y - other.y)
}

// Whether a disc that's centered here covers the point. Its rim doesn't count.
pub fn Point.covers(self, point: Point, diameter: Int) -> Bool {
  claim result == in_disc(point.x - @x, point.y - @y, 1, diameter)

  4 * @distance_squared(point) < i128(diameter) * diameter
}

pub fn Segment.vector(self) -> Vec2<F64> { @to.vector() - @from.vector() }

pub fn Segment.length(self) -> F64 { @from.distance(@to) }

// The point that's this many millimeters along it.
pub fn Segment.point_at(self, distance: F64) -> Point {
  Point.nearest_to(@from.vector() + @vector().normalize_or_zero() * distance)
}

pub fn Segment.moved(self, offset: Vec2<F64>) -> Segment {
  Segment {
    from: Point.nearest_to(@from.vector() + offset),
    to: Point.nearest_to(@to.vector() + offset),
  }
}

// How far the point is to the left of the segment's line, times the segment's length.
pub fn Segment.leftward(self, point: Point) -> i128 {
  i128(@to.x - @from.x) * (point.y - @from.y) - i128(@to.y - @from.y) * (point.x - @from.x)
}

// How far the point is ahead of the segment's start, times the segment's length.
fn Segment.forward(self, point: Point) -> i128 {
  i128(@to.x - @from.x) * (point.x - @from.x) + i128(@to.y - @from.y) * (point.y - @from.y)
}

// Whether a disc covers the point at some time, as its center moves along the segment.
pub fn Segment.sweeps(self, point: Point, diameter: Int) -> Bool {
  claim result == goes_over(self, point.x, point.y, diameter)

  proof closest_moment_decides(self, point.x, point.y, diameter)
  ahead = @forward(point)
  length_squared = @from.distance_squared(@to)
  if ahead <= 0 { return @from.covers(point, diameter) }
  if ahead >= length_squared { return @to.covers(point, diameter) }

  aside = @leftward(point)
  4 * aside * aside < i128(diameter) * diameter * length_squared
}

// Whether some part of the segment is at most `reach` from the point. Unlike a disc's rim in
// `sweeps`, exactly that far counts.
pub fn Segment.comes_within(self, point: Point, reach: Int) -> Bool {
  claim result == exact.passes_within(self, point, reach)

  proof closest_place_decides(self, point, reach)
  limit = i128(reach) * reach
  ahead = @forward(point)
  length_squared = @from.distance_squared(@to)
  if ahead <= 0 { return @from.distance_squared(point) <= limit }
  if ahead >= length_squared { return @to.distance_squared(point) <= limit }

  aside = @leftward(point)
  aside * aside <= limit * length_squared
}

fn Segment.separates(self, other: Segment) -> Bool {
  first = @leftward(other.from)
  second = @leftward(other.to)
  (first < 0 < second) or (second < 0 < first)
}

// Whether each passes through the other. Touching doesn't count.
pub fn Segment.crosses(self, other: Segment) -> Bool {
  claim result == is_midway(crossing(self, other))

  @separates(other) and other.separates(self)
}

// Whether the point is on the segment, or at one of its ends.
fn Segment.has(self, point: Point) -> Bool {
  claim result == lies_on(self, point)

  proof between_the_ends(self, point)
  @leftward(point) == 0 and Segment { from: point, to: @from }.forward(@to) <= 0
}

// Whether they cross or touch.
fn Segment.meets(self, other: Segment) -> Bool {
  claim result == any pairing: Pairing { pairing.is_shared(self, other) }

  proof meeting_at_an_end(self, other)
  proof meeting_in_bounds(self, other)

  // This quick test spares the exact one for nearly every pair of a long outline's sides.
  Bounds.around([@from, @to]).overlaps(Bounds.around([other.from, other.to]))
    and (@crosses(other)
      or @has(other.from)
      or @has(other.to)
      or other.has(@from)
      or other.has(@to))
}

// Whether a segment that starts at this one's end runs back along it.
fn Segment.is_retraced_by(self, next: Segment) -> Bool {
  claim result == (lies_on(self, next.to) or lies_on(next, @from))

  @has(next.to) or next.has(@from)
}

// Whether a disc covers any part of `edge`, as its center moves along the segment. Segments that
// don't cross are closest at an end of one of them.
pub fn Segment.hits(self, edge: Segment, diameter: Int) -> Bool {
  claim if not result { stays_clear(self, edge, diameter) }

  proof closest_at_an_end(self, edge, diameter)
  @crosses(edge)
    or @sweeps(edge.from, diameter)
    or @sweeps(edge.to, diameter)
    or edge.sweeps(@from, diameter)
    or edge.sweeps(@to, diameter)
}

pub fn Segment.closest_to(self, position: Vec2<F64>) -> Vec2<F64> {
  start = @from.vector()
  if @from == @to { return start }

  share = (position - start).dot(@vector()) / @vector().length_squared()
  start + @vector() * share.clamp(0, 1)
}

pub fn Segment.distance(self, point: Point) -> F64 {
  (@closest_to(point.vector()) - point.vector()).length()
}

// Where the segment crosses the level line at `y`, rounded up. An end that's on the line counts as
// below it, so an outline always crosses as often going north as going south.
pub fn Segment.crossing_at(self, y: Int) -> Int? {
  claim every position: Position {
    if position.y == y and position.scale == 1 {
      passing(self, position)
        == if result is some(x) and x <= position.x { (@to.y - @from.y).sign() } else { 0 }
    }
  }

  claim (result is not none) == ((@from.y <= y) != (@to.y <= y))

  (low, high) = if @from.y < @to.y { (@from, @to) } else { (@to, @from) }
  if not (low.y <= y < high.y) { return none }

  proof rounded_crossing(low.x, high.x - low.x, high.y - low.y, y - low.y)
  low.x + ((high.x - low.x) * (y - low.y)).ceil_div(high.y - low.y)
}

// 1 for an edge that runs north, and -1 for one that runs south.
pub fn Segment.rise(self) -> Int { (@to.y - @from.y).sign() }

pub fn edges(outline: [Point]) -> List<Segment> {
  claim result.size == outline.size
  claim every corner, edge in result { edge == side_of(outline, corner) }

  List.filled_by(outline.size, i => Segment {
    from: outline[i],
    to: outline[(i + 1) % outline.size],
  })
}

// Leaves out the corners that are exactly in line with their neighbors. The outline mustn't meet
// itself, or repeat a corner.
pub fn turning_corners(outline: Outline) -> List<Point> {
  sides = edges(outline)
  List
    .filled_by(sides.size, i => (sides[(i + sides.size - 1) % sides.size], sides[i]))
    .filter_map(((before, after)) => if before.leftward(after.to) == 0 { none } else { after.from })
}

// Whether two sides share a point, other than the corner where one meets the next.
pub fn is_tangled(outline: Outline) -> Bool {
  claim result == exact.meets_itself(outline)

  // A smoothed outline can have tens of thousands of sides, so far ones are passed over in runs.
  sides = edges(outline)
  var start = 0
  while start < sides.size {
    invariant every later in 0..outline.size {
      every earlier in 0..min(start, later) { not exact.sides_meet(outline, earlier, later) }
    }

    end = min(start + sides_per_run, sides.size)
    if is_run_met(outline, sides, start, end) { return true }
    start = end
  }

  false
}

const sides_per_run = 128

// Whether a side in `start..end` meets any later one.
fn is_run_met(outline: Outline, sides: [Segment], start: Int, end: Int) -> Bool {
  proved require 0 <= start < end <= outline.size and sides.size == outline.size
  proved require every corner, side in sides { side == side_of(outline, corner) }

  claim result == any later in 0..outline.size {
    any earlier in start..min(end, later) { exact.sides_meet(outline, earlier, later) }
  }

  run = Bounds.around(outline[start..end] + [sides[end - 1].to])
  for later in start + 1..sides.size {
    side = sides[later]
    if not run.overlaps(Bounds.around([side.from, side.to])) {
      prove every earlier in start..min(end, later) {
        not exact.sides_meet(outline, earlier, later)
      } by {
        meeting_in_bounds(sides[earlier], side)
      }

      continue
    }

    for earlier in start..min(end, later) {
      other = sides[earlier]
      is_met = if later == earlier + 1 {
        other.is_retraced_by(side)
      } else if earlier == 0 and later == sides.size - 1 {
        side.is_retraced_by(other)
      } else {
        other.meets(side)
      }

      proof sides_meet_when(outline, earlier, later)
      if is_met { return true }
    }
  }

  false
}

// Whether the outline goes around the point, even if it does so twice. That's how SVG fills a
// shape.
pub fn encloses(outline: [Point], point: Point) -> Bool {
  claim result == is_inside(outline, position_of(point))

  var winding = 0
  for edge in edges(outline) {
    if edge.crossing_at(point.y) is some(x) and x <= point.x { winding += edge.rise() }
  }

  winding != 0
}

// Returns the point of the outline that's closest to `point`.
pub fn closest_on(outline: [Point], point: Point) -> Point {
  sides = edges(outline)
  nearest = sides.min_by(side => side.distance(point)) else panic("an outline has edges")
  Point.nearest_to(nearest.closest_to(point.vector()))
}

pub spec fn Bounds.holds(self, point: Point) -> Bool {
  @low.x <= point.x <= @high.x and @low.y <= point.y <= @high.y
}

pub fn Bounds.around(points: [Point]) -> Bounds {
  require points.size > 0

  claim every point in points { result.holds(point) }

  // Each of its sides has a point on it.
  claim any point in points { point.x == result.low.x }
  claim any point in points { point.y == result.low.y }
  claim any point in points { point.x == result.high.x }
  claim any point in points { point.y == result.high.y }

  var low = points[0], high = points[0]
  for point in points {
    low = Point { x: min(low.x, point.x), y: min(low.y, point.y) }
    high = Point { x: max(high.x, point.x), y: max(high.y, point.y) }
  }

  Bounds { low, high }
}

pub fn Bounds.area(self) -> Int { (@high.x - @low.x) * (@high.y - @low.y) }

pub fn Bounds.grown(self, margin: Int) -> Bounds {
  Bounds {
    low: Point { x: @low.x - margin, y: @low.y - margin },
    high: Point { x: @high.x + margin, y: @high.y + margin },
  }
}

pub fn Bounds.overlaps(self, other: Bounds) -> Bool {
  @low.x <= other.high.x
    and other.low.x <= @high.x
    and @low.y <= other.high.y
    and other.low.y <= @high.y
}
