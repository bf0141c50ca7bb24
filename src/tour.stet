// Builds the route for one stripe direction: in at the gate, back and forth over each piece, once
// around each lap or what paving leaves of it, and out again.
import ./geometry { Point }
import ./ordering { Distances, Measures, Visit }
import ./route { Route }
import ./runs
import ./shortcuts
import ./site { Site }
import ./stripes { Degrees, Piece, Stripe }
import ./tracks { Link, Tracks }

// `pieces` has a point in the middle of each piece, in the order that they're mowed.
pub data Tour { route: Route, pieces: List<Point> }

// What's put in order. The pieces come first, so a piece's number is also that of its job.
type Job = mow(Piece) | lap(LapPart)

// It runs forward between two stops, and is all of the lap if they're the same. It's driven after
// the pieces that end on it, to tidy away the marks of their U-turns.
data LapPart { lap: Int, from: Int, to: Int, after: List<Int> }

// A way through one job, or none at all for the gate.
data Stint { start: Int, end: Int, links: List<Link>, after: List<Int> = [] }

pub fn drive(site: Site, direction: Degrees) -> Tour {
  claim result.route.start == site.gate and result.route.end == site.gate

  layout = runs.lay_out(site, direction)
  network = Tracks(site, layout)
  pieces = stripes.divide(layout.kept, site)
  lap_parts = if layout.is_broken { lap_parts_to_order(site, pieces, network) } else { [] }
  jobs = pieces.map(piece => Job.mow(piece)) + lap_parts.map(part => Job.lap(part))
  stints = ordering.all_visits(jobs.size).map(visit => stint(visit, jobs, network))
  visits = order(stints, network)

  var is_due = site.rounds.map(round => round is :whole)
  for part in lap_parts { is_due[part.lap] = false }
  journey = through(visits, stints, is_due, network, site)
  links = with_laps(journey, is_due, network)
  middles = visits.filter_map(visit => match jobs[visit.job] {
    :mow(piece) => middle_of(piece, layout.kept)
    :lap(_) => none
  })

  Tour { route: follow(site, links), pieces: middles }
}

fn middle_of(piece: Piece, all_stripes: [Stripe]) -> Point {
  path = all_stripes[piece[piece.size / 2]].path()
  Point.nearest_to(path.from.vector().mix(path.to.vector(), 0.5))
}

// A whole lap is usually driven in passing. That leaves the arcs, and the islands that no piece
// ends on, which paving can put far apart.
fn lap_parts_to_order(site: Site, pieces: [Piece], network: Tracks) -> List<LapPart> {
  var piece_at = Map<Int, Int>()
  for number, piece in pieces {
    for stripe in piece {
      piece_at[tracks.start_of(stripe)] = number
      piece_at[tracks.end_of(stripe)] = number
    }
  }

  var parts = site.arcs().map(arc => {
    (from, to) = (network.number_of(arc.from), network.number_of(arc.to))
    passed = network.around(from, to, false).filter_map(link => piece_at.get(link.to))
    LapPart { lap: arc.lap, from, to, after: Set.of(passed).keys() }
  })

  for lap, stops in List.filled_by(network.stops.size, i => i).group_by(i => network.stops[i].lap) {
    if lap is some(island)
        and island > 0
        and site.rounds[island] is :whole
        and not stops.any(stop => piece_at.has(stop)) {
      nearest = stops.min_by(stop => network.stops[stop].point.distance(site.gate))
        else panic("a group isn't empty")
      parts.push(LapPart { lap: island, from: nearest, to: nearest, after: [] })
    }
  }

  parts
}

fn stint(visit: Visit?, jobs: [Job], network: Tracks) -> Stint {
  Visit { job, is_reversed } = visit
    else return Stint { start: network.entry, end: network.entry, links: [] }
  match jobs[job] {
    :mow(piece) => mow(if is_reversed { piece.reversed() } else { piece }, network)
    :lap(part) => {
      (start, end) = if is_reversed { (part.to, part.from) } else { (part.from, part.to) }
      Stint { start, end, links: network.around(start, end, is_reversed), after: part.after }
    }
  }
}

fn mow(piece: Piece, network: Tracks) -> Stint {
  var links = List<Link>()
  for i, stripe in piece {
    if i > 0 {
      links += network.way(tracks.end_of(piece[i - 1]), tracks.start_of(stripe))
    }

    links.push(network.link_along(stripe))
  }

  Stint { start: tracks.start_of(piece[0]), end: tracks.end_of(piece[piece.size - 1]), links }
}

// A piece's own length counts too, since reversing it moves each U-turn to the stripes' other end.
fn order(stints: [Stint], network: Tracks) -> List<Visit> {
  (starts, ends) = (stints.map(next => next.start), stints.map(done => done.end))
  var measured = List<Measures>()
  for i, nearby in take network.nearest(ends, starts, ordering.most_nearby) {
    measured.push(Measures {
      start: network.stops[starts[i]].point,
      end: network.stops[ends[i]].point,
      length: tracks.length_of(stints[i].links),
      horizon: nearby.values().max() else panic("the gate is a goal"),
      nearby,
      after: stints[i].after,
    })
  }

  ordering.short_tour(Distances(measured))
}

// Returns links from the entry and back, which do every job and touch every lap that's due.
fn through(
  visits: [Visit],
  stints: [Stint],
  is_due: [Bool],
  network: Tracks,
  site: Site,
) -> List<Link> {
  var links = List<Link>(), at = network.entry
  for visit in visits {
    next = stints[ordering.slot_of(visit)]
    links += shortcuts.journey(at, next.start, network, site) + next.links
    at = next.end
  }

  // An island has no piece beside it if the laps cut all the ground there.
  var touched = Set.of(links.filter_map(link => network.lap_at_end(link)))
  touched.add(0)
  for number in 0..network.stops.size {
    lap = network.stops[number].lap else continue
    if touched.has(lap) or not is_due[lap] { continue }
    links += shortcuts.journey(at, number, network, site)
    at = number
    touched.add(lap)
  }

  links + shortcuts.journey(at, network.entry, network, site)
}

// Drives each lap that's due as the mower leaves it for the last time, which tidies away the marks
// of the U-turns. So the outer lap comes last of all.
fn with_laps(links: [Link], is_due: [Bool], network: Tracks) -> List<Link> {
  if links.is_empty() and is_due[0] { return network.around(network.entry, network.entry, false) }

  var last_touch = Map<Int?, Int>(), all = List<Link>()
  for i, link in links { last_touch[network.lap_at_end(link)] = i }
  for i, link in links {
    all.push(link)
    if network.lap_at_end(link) is some(lap) and is_due[lap] and last_touch.get(lap) == i {
      all += network.lap_after(link)
    }
  }

  all
}

fn follow(site: Site, links: [Link]) -> Route {
  var route = Route(site.gate)
  route.drive_to(site.entry().point, :gateway)
  for link in shortcuts.shortened(links, site) {
    for point in link.points { route.drive_to(point, link.track) }
  }

  route.drive_to(site.gate, :gateway)
  route
}
