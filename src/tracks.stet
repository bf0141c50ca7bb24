// The laps, the stripes and the crossings of paving, as a network. On grass the mower keeps to
// these tracks, so it never scores a line across finished stripes. On paving it may leave them for
// a shorter way, which shortcuts.stet finds. The network itself never changes.
//
// Stripe i runs from stop 2i to stop 2i + 1. Next comes the entry, by the gate, and then the stops
// that only paving calls for.
import graph { Network, Search, Step }
import ./crossings { Crossing }
import ./geometry { Point, millimeters_per_centimeter }
import ./route { Track }
import ./runs { Layout }
import ./site { Site }
import ./stripes { Stop }

// What a link follows, and which way.
pub type Course = lap_forward | lap_backward | stripe_forward | stripe_backward | open_paving

// A way from one stop to another, whose `points` include both. Its track is `:crossing` on open
// paving, and also on a part of a lap or a stripe that isn't mowed because it's paved.
pub data Link { from: Int, to: Int, points: List<Point>, course: Course, track: Track }

pub fn Link.over_paving(from: Int, to: Int, take points: List<Point>) -> Link {
  Link { from, to, points, course: :open_paving, track: :crossing }
}

// In centimeters. Driving a stripe the wrong way would change its shade, so that counts as the
// longest that a link can be, which makes it a last resort.
fn Link.length(self) -> Int {
  if @course is :stripe_backward { return u32.max_value() }

  var millimeters = 0.0
  for i in 1..@points.size { millimeters += @points[i - 1].distance(@points[i]) }
  geometry.nearest_int(millimeters / F64(millimeters_per_centimeter))
}

pub fn length_of(links: [Link]) -> Int { links.sum(link => link.length()) }

fn Link.reversed(self, course: Course) -> Link {
  Link { from: @to, to: @from, points: @points.reversed(), course, track: @track.reversed() }
}

// `network` and `lengths` number the links as `links` does.
pub type Tracks {
  pub readonly stops: List<Stop>,
  pub readonly entry: Int,
  pub readonly has_crossings: Bool,
  numbers: Map<Stop, Int>,
  links: List<Link>,
  network: Network,
  lengths: List<u32>,
}

pub fn start_of(stripe: Int) -> Int { 2 * stripe }

pub fn end_of(stripe: Int) -> Int { 2 * stripe + 1 }

pub fn Tracks.new(site: Site, layout: Layout) -> Tracks {
  all_crossings = crossings.find(layout, site)
  var stops = layout.kept.flat_map(stripe => [stripe.from, stripe.to]) + [site.entry()]
  entry = stops.size - 1
  var numbers = Map<Stop, Int>()
  for number, stop in stops { numbers[stop] = number }
  for stop in site.arc_ends() + all_crossings.flat_map(crossing => [crossing.from, crossing.to]) {
    if numbers.get_or_insert(stop, stops.size) == stops.size { stops.push(stop) }
  }

  // The order of the links that leave a stop decides between ways that are equally short.
  var links = forward_links(site, stops)
  links.append(links.map(link => link.reversed(:lap_backward)))
  for i, stripe in layout.kept {
    along = Link {
      from: start_of(i),
      to: end_of(i),
      points: [stripe.from.point, stripe.to.point],
      course: :stripe_forward,
      track: stripe.track(),
    }

    links += [along, along.reversed(:stripe_backward)]
  }

  for crossing in all_crossings {
    Crossing { from, bend, to } = crossing
    over = Link.over_paving(
      numbers.get(from) else panic("its ends were numbered"),
      numbers.get(to) else panic("its ends were numbered"),
      [from.point, bend else from.point, to.point],
    )

    links += [over, over.reversed(:open_paving)]
  }

  network = Network.from_edges(stops.size, links.map(link => (link.from, link.to)))
    else panic("links join stops")
  lengths = links.map(link => u32(link.length()))
  has_crossings = not all_crossings.is_empty()
  Tracks { stops, entry, has_crossings, numbers, links, network, lengths }
}

// Returns the link from each stop on a lap to the next one around it.
fn forward_links(site: Site, stops: [Stop]) -> List<Link> {
  laps = site.laps
  var links = List<Link>(), rings = List.filled(laps.size, List<Int>())
  for i, stop in stops {
    if stop.lap is some(lap) { rings[lap].push(i) }
  }

  for lap, corners in laps {
    ring = rings[lap].sorted_by(i => stops[i].progress(corners))
    for i, from in ring {
      to = ring[(i + 1) % ring.size]
      last_corner = stops[to].corner + if i + 1 == ring.size { corners.size } else { 0 }
      var points: List<Point> = [stops[from].point]
      for corner in stops[from].corner..last_corner {
        points.push(corners[(corner + 1) % corners.size])
      }

      points.push(stops[to].point)
      track: Track = if site.is_edged_at(stops[from]) { :edging } else { :crossing }
      links.push(Link { from, to, points, course: :lap_forward, track })
    }
  }

  links
}

pub fn Tracks.number_of(self, stop: Stop) -> Int {
  @numbers.get(stop) else panic("every stripe's, arc's and crossing's end is a stop")
}

pub fn Tracks.lap_at_end(self, link: Link) -> Int? { @stops[link.to].lap }

pub fn Tracks.link_along(self, stripe: Int) -> Link { @leaving(start_of(stripe), :stripe_forward) }

fn Tracks.leaving(self, stop: Int, course: Course) -> Link {
  number = @network.out_edges(stop).first_where(link => @links[link].course == course)
    else panic("a stop has links along its own lap and its own stripe")
  @links[number]
}

// Returns the links along a lap between two of its stops. If they're the same, that's all of it.
pub fn Tracks.around(self, from: Int, to: Int, is_backward: Bool) -> List<Link> {
  course: Course = if is_backward { :lap_backward } else { :lap_forward }
  var lap = List<Link>(), stop = from
  loop {
    link = @leaving(stop, course)
    stop = link.to
    lap.push(link)
    if stop == to { return lap }
  }
}

// Returns the links of a whole lap, from the stop that `arrival` leads to. If that link is on the
// lap, they carry on in its direction.
pub fn Tracks.lap_after(self, arrival: Link) -> List<Link> {
  @around(arrival.to, arrival.to, is_backward: arrival.course is :lap_backward)
}

// Every island is wider than the space between rows, so a stripe leads to it.
const joined = "the stripes join every lap to the outer one"

// Returns the links of the shortest way between two stops.
pub fn Tracks.way(self, from: Int, to: Int) -> List<Link> {
  path = @network.shortest_path(from, to, @lengths) else panic(joined)
  path.edges.map(link => @links[link])
}

// For each of `starts`, returns the `count` nearest goals, by their positions in `goals`. Each has
// the length of the shortest way to it.
pub fn Tracks.nearest(self, starts: [Int], goals: [Int], count: Int) -> List<Map<Int, Int>> {
  var goals_at = List.filled(@stops.size, List<Int>()), search = Search(@stops.size)
  for goal, stop in goals { goals_at[stop].push(goal) }
  starts.map(start => {
    var found = Map<Int, Int>()

    // allow(slow-guard): the list that it checks has one item
    search.start([Step { to: start, cost: 0 }])
    while found.size < min(count, goals.size) {
      (stop, length) = search.next() else panic(joined)
      for goal in goals_at[stop].first_items(count - found.size) { found[goal] = length }
      search.relax_out_edges(@network, @lengths, _ => 0)
    }

    found
  })
}
