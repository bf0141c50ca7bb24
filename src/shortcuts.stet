// Shortens the ways over paving. The network joins only some pairs of stops, so its way over a
// crowded yard can go around trees that the mower could have gone between.
//
// A way has its corners cut first. If it may still be longer than is allowed, `shorter_than`
// searches among the site's waypoints for another. That happens at two stages:
// - As each `journey` between jobs is found, for a way that brushes laps or stripes. It can't wait,
//   since each lap is driven where the journeys last touch it.
// - When the whole route is `shortened`, for each unbroken crossing.
import ./crossings { is_open }
import ./geometry { Point, Segment, millimeters_per_centimeter }
import ./site { Site }
import ./tracks { Link, Tracks }
import ./waypoints { Waypoint }

// How much longer than the shortest a way may be: a ratio, and then some widths on top.
data Allowance { ratio: F64, widths: F64 }

// What README.md promises.
const allowed = Allowance { ratio: 1.1, widths: 1 }

// What a search has to gain. The other half of the allowance is for the little that's added by
// going through the waypoints.
const worth_gaining = Allowance { ratio: 1.05, widths: 0.5 }

// In widths. A way over paving that follows laps or stripes for longer than this is two ways.
const longest_brush = 12

// In widths. A step that's shorter than this, at either end of a way, needs no room to spare.
const longest_tight_step = 2

// Returns the links from one stop to another. The laps of trees that stand in grass can split a
// detour into crossings that are each short enough, so those are judged together here.
pub fn journey(from: Int, to: Int, network: Tracks, site: Site) -> List<Link> {
  found = network.way(from, to)
  if not network.has_crossings { return found }

  parts = found.chunks_by(link => link.track is :crossing)
  var links = List<Link>(), way = List<Link>()
  for i, part in parts {
    if part[0].track is :crossing or (0 < i < parts.size - 1 and is_brush(part, site)) {
      way.extend(part)
    } else {
      links.append(without_detour(replace(edit way, []), site))
      links.extend(part)
    }
  }

  links + without_detour(way, site)
}

fn is_brush(links: [Link], site: Site) -> Bool {
  tracks.length_of(links) * millimeters_per_centimeter <= longest_brush * site.width
}

// An unbroken crossing is left for the second stage, when it may have joined the next journey's.
fn without_detour(take way: List<Link>, site: Site) -> List<Link> {
  if way.all(link => link.track is :crossing) { return way }

  points = shorter_than(points_of(shortened(way, site)), site) else return way
  [in_place_of(way, points)]
}

// Makes each unbroken crossing one link, which is within the allowance. Every leg that this makes
// is open.
pub fn shortened(links: [Link], site: Site) -> List<Link> {
  links.chunks_by(link => link.track is :crossing).flat_map(part => {
    if part[0].track is not :crossing { return copy part }

    var points = straightened(points_of(part), site)
    if shorter_than(points, site) is some(hops) { points = straightened(hops, site) }
    [in_place_of(part, points)]
  })
}

fn points_of(links: [Link]) -> List<Point> {
  var points = links.flat_map(link => link.points)
  points.dedup()
  points
}

fn in_place_of(links: [Link], take points: List<Point>) -> Link {
  Link.over_paving(links[0].from, links[links.size - 1].to, points)
}

// Returns a way with the same ends, or none if this one is near enough to the shortest. No way is
// shorter than the straight line, so most need no search.
fn shorter_than(way: [Point], site: Site) -> List<Point>? {
  (legs, width) = (geometry.edges(way)[..way.size - 1], F64(site.width))
  length = legs.sum(leg => leg.length())
  ends = Segment { from: way[0], to: way[way.size - 1] }
  if length <= allowed.ratio * ends.length() + allowed.widths * width { return none }

  way_under((length - worth_gaining.widths * width) / worth_gaining.ratio, ends, legs, site)
}

// `length` is that of the whole way so far, and `at_least` adds the straight line to the goal.
data Hop { from: Point, to: Waypoint, length: F64, at_least: F64 }

fn Hop.is_before(self, other: Hop) -> Bool { @at_least < other.at_least }

// An A* search, which puts off testing a hop until it's the best one left. Most never are.
fn way_under(limit: F64, ends: Segment, legs: [Segment], site: Site) -> List<Point>? {
  var came_from = Map.of_pairs([(ends.from, ends.from)]), waiting = Heap<Hop>()
  var here = Waypoint { point: ends.from }, driven = 0.0
  while here.point != ends.to {
    each_hop(here, legs, site, to => {
      length = driven + here.point.distance(to.point)
      at_least = length + to.point.distance(ends.to)
      if at_least < limit and not came_from.has(to.point) {
        waiting.push(Hop { from: here.point, to, length, at_least }, Hop.is_before)
      }
    })

    var hop = try waiting.pop(Hop.is_before)
    while came_from.has(hop.to.point) or not hop.can_be_taken(ends, site) {
      hop = try waiting.pop(Hop.is_before)
    }

    came_from[hop.to.point] = hop.from
    (here, driven) = (hop.to, hop.length)
  }

  var way: List<Point> = [ends.to]
  while way.last() is some(last) and last != ends.from {
    way.push(came_from.get(last) else panic("each hop left a point that had been reached"))
  }

  way.reversed()
}

// The old way's legs lead to the goal, and through any gap that's too narrow for the waypoints.
fn each_hop(from: Waypoint, legs: [Segment], site: Site, visit: fn(Waypoint)) {
  site.waypoints.each_hop(from, visit)
  for leg in legs {
    if from.point == leg.from or from.point.covers(leg.to, 2 * site.waypoints.reach()) {
      visit(Waypoint { point: leg.to })
    }
  }
}

fn Hop.can_be_taken(self, ends: Segment, site: Site) -> Bool {
  // Most hops that aren't open clip some grass or a bed, which the patches show soonest.
  for sixteenths in 1..16 {
    spot = Point.nearest_to(@from.vector().mix(@to.point.vector(), F64(sixteenths) / 16))
    if site.ground.at(spot) is not :paving { return false }
  }

  // A way may end where a lap cuts a bend so finely that only a short step, with nothing to spare,
  // leads to it.
  is_at_an_end = @from == ends.from or @to.point == ends.to
  is_short = @from.covers(@to.point, 2 * longest_tight_step * site.width)
  is_open(@from, @to.point, site, may_be_tight: is_at_an_end and is_short)
}

// Cuts the way's corners, and keeps both its ends.
fn straightened(way: [Point], site: Site) -> List<Point> {
  var points = without_needless_bends(way, site)
  for _ in 0..2 { points = slid_back(points, site).reversed() }
  without_needless_bends(points, site)
}

fn without_needless_bends(way: [Point], site: Site) -> List<Point> {
  var points: List<Point> = [way[0]], from = 0
  while from + 1 < way.size {
    skipped = way[from + 2..].find_last_where(to => is_open(way[from], to, site))
    from += if skipped is some(more) { 2 + more } else { 1 }
    points.push(way[from])
  }

  points
}

// A corner of the grass may have no stop by it, so that a way bends far beyond it. This moves each
// such bend back along the leg that leads to it, as far as is open.
fn slid_back(take way: List<Point>, site: Site) -> List<Point> {
  for i in 1..way.size - 1 {
    (leg, next) = (Segment { from: way[i - 1], to: way[i] }, way[i + 1])
    detour = leg.length() + leg.to.distance(next) - leg.from.distance(next)
    if detour < F64(site.width) / 2 { continue }

    for sixteenths in 1..16 {
      bend = leg.point_at(leg.length() * F64(sixteenths) / 16)
      if is_open(bend, next, site) and is_open(leg.from, bend, site) {
        way[i] = bend
        break
      }
    }
  }

  way
}
