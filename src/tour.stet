// Builds the route for one stripe direction: in at the gate, back and forth over each piece, once
// around each lap, and out again.
import ./edging { Edging }
import ./geometry { Point }
import ./lawn { Width }
import ./ordering { Distances, Place, Visit }
import ./route { Route }
import ./stripes { Degrees, Piece, Rows }
import ./tracks { Tracks }

// `pieces` has a point in the middle of each piece, in the order that they're mowed.
pub data Tour { route: Route, pieces: List<Point> }

// A way through one piece, or none at all for the gate.
data Stint { start: Int, end: Int, links: List<Int> }

pub fn drive(gate: Point, edges: Edging, direction: Degrees, width: Width) -> Tour {
  claim result.route.start == gate and result.route.end == gate

  all_stripes = stripes.lay(edges, Rows(edges, direction, width))
  pieces = stripes.divide(all_stripes, edges)
  network = Tracks(edges.laps, all_stripes)
  visits = order(pieces, network)
  links = with_laps(through(visits, pieces, network), network)
  middles = visits.map(visit => {
    piece = pieces[visit.piece]
    path = all_stripes[piece[piece.size / 2]].path()
    Point.nearest_to(path.from.vector().mix(path.to.vector(), 0.5))
  })

  Tour { route: follow(gate, links, network), pieces: middles }
}

fn stint(place: Visit?, pieces: [Piece], network: Tracks) -> Stint {
  visit = place else return Stint { start: network.entry(), end: network.entry(), links: [] }
  piece = if visit.is_reversed { pieces[visit.piece].reversed() } else { pieces[visit.piece] }
  var links = List<Int>()
  for i, stripe in piece {
    if i > 0 {
      links += network.way(tracks.end_of(piece[i - 1]), tracks.start_of(stripe))
    }

    links.push(tracks.link_along(stripe))
  }

  Stint { start: tracks.start_of(piece[0]), end: tracks.end_of(piece[piece.size - 1]), links }
}

// A piece's own length counts too, since reversing it moves each U-turn to the stripes' other end.
fn order(pieces: [Piece], network: Tracks) -> List<Visit> {
  stints = ordering.places(pieces.size).map(place => stint(place, pieces, network))
  (starts, ends) = (stints.map(next => next.start), stints.map(done => done.end))
  var places = List<Place>()
  for i, nearby in take network.nearest(ends, starts, ordering.most_nearby) {
    places.push(Place {
      start: network.stops[starts[i]].point,
      end: network.stops[ends[i]].point,
      length: network.length_of(stints[i].links),
      horizon: nearby.values().max() else panic("the gate is a place"),
      nearby,
    })
  }

  ordering.short_tour(Distances(places))
}

// Returns links from the entry and back, which mow every piece and touch every lap.
fn through(visits: [Visit], pieces: [Piece], network: Tracks) -> List<Int> {
  var links = List<Int>(), at = network.entry()
  for visit in visits {
    next = stint(visit, pieces, network)
    links += network.way(at, next.start) + next.links
    at = next.end
  }

  // An island has no piece beside it if the laps cut all the ground there.
  var touched = Set.of(links.map(link => network.lap_at_end(link)))
  touched.add(0)
  for number, stop in network.stops {
    if touched.has(stop.lap) { continue }
    links += network.way(at, number)
    at = number
    touched.add(stop.lap)
  }

  links + network.way(at, network.entry())
}

// Drives each lap as the mower leaves it for the last time, which tidies away the marks of the
// U-turns. So the outer lap comes last of all.
fn with_laps(links: [Int], network: Tracks) -> List<Int> {
  if links.is_empty() { return network.lap_after(none) }

  var last_touch = Map<Int?, Int>(), all = List<Int>()
  for i, link in links { last_touch[network.lap_at_end(link)] = i }
  for i, link in links {
    all.push(link)
    if last_touch.get(network.lap_at_end(link)) == i { all += network.lap_after(link) }
  }

  all
}

fn follow(gate: Point, links: [Int], network: Tracks) -> Route {
  var route = Route(gate)
  route.drive_to(network.stops[network.entry()].point, :gateway)
  for number in links {
    link = network.links[number]
    for point in link.points { route.drive_to(point, link.track) }
  }

  route.drive_to(gate, :gateway)
  route
}
