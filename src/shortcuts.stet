// Shortens the ways over paving that the network of tracks gives.
import ./crossings { is_open }
import ./geometry { Point, Segment }
import ./site { Site }
import ./waypoints { Waypoint }

// Returns a way with the same ends that's within a tenth, plus a width, of the shortest. Every leg
// that this makes is open.
pub fn shortened(way: [Point], place: Site) -> List<Point> {
  points = straightened(way, place)
  if shorter_than(points, place) is some(hops) { straightened(hops, place) } else { points }
}

// Cuts the way's corners, and keeps both its ends.
fn straightened(way: [Point], place: Site) -> List<Point> {
  var points = without_needless_bends(way, place)
  for _ in 0..2 { points = slid_back(points, place).reversed() }
  without_needless_bends(points, place)
}

fn without_needless_bends(way: [Point], place: Site) -> List<Point> {
  var points: List<Point> = [way[0]], from = 0
  while from + 1 < way.size {
    skipped = way[from + 2..].find_last_where(to => is_open(way[from], to, place))
    from += if skipped is some(more) { 2 + more } else { 1 }
    points.push(way[from])
  }

  points
}

// A corner of the grass may have no stop by it, so that a way bends far beyond it. This moves each
// such bend back along the leg that leads to it, as far as is open.
fn slid_back(take way: List<Point>, place: Site) -> List<Point> {
  for i in 1..way.size - 1 {
    (leg, next) = (Segment { from: way[i - 1], to: way[i] }, way[i + 1])
    detour = leg.length() + leg.to.distance(next) - leg.from.distance(next)
    if detour < F64(place.width) / 2 { continue }

    for sixteenths in 1..16 {
      bend = leg.point_at(leg.length() * F64(sixteenths) / 16)
      if is_open(bend, next, place) and is_open(leg.from, bend, place) {
        way[i] = bend
        break
      }
    }
  }

  way
}

// Returns a way with the same ends, or none if this one is near enough to the shortest.
pub fn shorter_than(way: [Point], place: Site) -> List<Point>? {
  (legs, width) = (geometry.edges(way)[..way.size - 1], F64(place.width))
  length = legs.sum(leg => leg.length())
  ends = Segment { from: way[0], to: way[way.size - 1] }
  if length <= 1.1 * ends.length() + width { return none }

  // Going by the waypoints adds a little, so half of the allowance is left for that.
  way_under((length - width / 2) / 1.05, ends, legs, place)
}

// `length` is that of the whole way so far, and `at_least` adds the straight line to the goal.
data Hop { from: Point, to: Waypoint, length: F64, at_least: F64 }

fn Hop.is_before(self, other: Hop) -> Bool { @at_least < other.at_least }

// An A* search, which puts off testing a hop until it's the best one left. Most never are.
fn way_under(limit: F64, ends: Segment, legs: [Segment], place: Site) -> List<Point>? {
  var came_from = Map.of_pairs([(ends.from, ends.from)]), waiting = Heap<Hop>()
  var here = Waypoint { point: ends.from }, driven = 0.0
  while here.point != ends.to {
    each_hop(here, legs, place, to => {
      length = driven + here.point.distance(to.point)
      at_least = length + to.point.distance(ends.to)
      if at_least < limit and not came_from.has(to.point) {
        waiting.push(Hop { from: here.point, to, length, at_least }, Hop.is_before)
      }
    })

    var hop = try waiting.pop(Hop.is_before)
    while came_from.has(hop.to.point) or not hop.can_be_taken(ends, place) {
      hop = try waiting.pop(Hop.is_before)
    }

    came_from[hop.to.point] = hop.from
    (here, driven) = (hop.to, hop.length)
  }

  var way: List<Point> = [ends.to]
  while way.last() is some(last) and last != ends.from {
    way.push(came_from.get(last) else panic("each hop left a point that had been reached"))
  }

  way.reversed()
}

// The old way's legs lead to the goal, and through any gap that's too narrow for the waypoints.
fn each_hop(from: Waypoint, legs: [Segment], place: Site, visit: fn(Waypoint)) {
  place.waypoints.each_hop(from, visit)
  for leg in legs {
    if from.point == leg.from or from.point.covers(leg.to, 2 * place.waypoints.reach()) {
      visit(Waypoint { point: leg.to })
    }
  }
}

fn Hop.can_be_taken(self, ends: Segment, place: Site) -> Bool {
  // Most hops that aren't open clip some grass or a bed, which the patches show soonest.
  for sixteenths in 1..16 {
    spot = Point.nearest_to(@from.vector().mix(@to.point.vector(), F64(sixteenths) / 16))
    if place.ground.at(spot) is not :paving { return false }
  }

  // A way may end where a lap cuts a bend so finely that only a short step, with nothing to spare,
  // leads to it.
  is_at_an_end = @from == ends.from or @to.point == ends.to
  is_short = @from.covers(@to.point, 4 * place.width)
  is_open(@from, @to.point, place, may_be_tight: is_at_an_end and is_short)
}
