// The laps, stripes and ways over paving as a network. The mower gets about only by these tracks,
// so it never scores a line across finished stripes.
//
// Stripe i runs from stop 2i to stop 2i + 1. Next comes the entry, by the gate, and then the stops
// that only paving calls for. Stop s is left by link 3s forward along its lap, 3s + 1 backward
// along it, and 3s + 2 along its stripe. The links over paving come after all of those.
import graph { Network, Search, Step }
import ./crossings { Crossing }
import ./geometry { Point }
import ./route { Track }
import ./site { Site }
import ./stripes { Stop, Stripe }

// `points` includes both ends.
pub data Link { from: Int, to: Int, points: List<Point>, track: Track }

pub type Tracks {
  pub readonly stops: List<Stop>,
  pub readonly links: List<Link>,
  pub readonly entry: Int,
  numbers: Map<Stop, Int>,
  network: Network,
  costs: List<u32>,
}

pub fn start_of(stripe: Int) -> Int { 2 * stripe }

pub fn end_of(stripe: Int) -> Int { 2 * stripe + 1 }

pub fn link_along(stripe: Int) -> Int { 3 * start_of(stripe) + 2 }

pub fn Tracks.number_of(self, stop: Stop) -> Int {
  @numbers.get(stop) else panic("every stripe's, arc's and crossing's end is a stop")
}

pub fn Tracks.lap_at_end(self, link: Int) -> Int? { @stops[@links[link].to].lap }

pub fn Tracks.new(place: Site, all_stripes: [Stripe], crossings: [Crossing]) -> Tracks {
  var stops = all_stripes.flat_map(stripe => [stripe.from, stripe.to]) + [place.entry()]
  entry = stops.size - 1
  var numbers = Map<Stop, Int>()
  for number, stop in stops { numbers[stop] = number }
  for stop in place.arc_ends() + crossings.flat_map(crossing => [crossing.from, crossing.to]) {
    if numbers.get_or_insert(stop, stops.size) == stops.size { stops.push(stop) }
  }

  forward = forward_links(place, stops)
  backward = forward.map(link => link.reversed()).sorted_by(link => link.from)

  var links = List<Link>(), costs = List<u32>()
  for stop in 0..stops.size {
    for link in [forward[stop], backward[stop]] {
      costs.push(link.centimeters())
      links.push(link)
    }

    stripe = all_stripes.get(stop / 2) else {
      costs.push(0)
      links.push(standstill(stop, stops[stop]))
      continue
    }

    (from, to) = (start_of(stop / 2), end_of(stop / 2))
    along = Link { from, to, points: [stripe.from.point, stripe.to.point], track: stripe.track() }
    if stop == from {
      costs.push(along.centimeters())
      links.push(along)
    } else {
      // Driving a stripe the wrong way would change its shade, so that's a last resort.
      costs.push(u32.max_value())
      links.push(along.reversed())
    }
  }

  for crossing in crossings {
    Crossing { from, bend, to } = crossing
    over = Link {
      from: numbers.get(from) else panic("its ends were numbered"),
      to: numbers.get(to) else panic("its ends were numbered"),
      points: [from.point, bend else from.point, to.point],
      track: :crossing,
    }

    costs.extend([over.centimeters(), over.centimeters()])
    links += [over, over.reversed()]
  }

  network = Network.from_edges(stops.size, links.map(link => (link.from, link.to)))
    else panic("links join stops")
  Tracks { stops, links, entry, numbers, network, costs }
}

pub fn Tracks.is_crossing(self, link: Int) -> Bool { @links[link].track is :crossing }

pub fn Tracks.has_crossings(self) -> Bool { @links.size > 3 * @stops.size }

// Returns the number of a new link over paving. It's for one journey, and no search uses it.
pub fn Tracks.add_crossing(edit self, from: Int, to: Int, take points: List<Point>) -> Int {
  @links.push(Link { from, to, points, track: :crossing })
  @links.size - 1
}

// Takes the place of a link that a stop lacks, which keeps the numbering.
fn standstill(number: Int, stop: Stop) -> Link {
  Link { from: number, to: number, points: [stop.point], track: :crossing }
}

fn Link.reversed(self) -> Link {
  Link { from: @to, to: @from, points: @points.reversed(), track: @track.reversed() }
}

fn Link.centimeters(self) -> u32 {
  var millimeters = 0.0
  for i in 1..@points.size { millimeters += @points[i - 1].distance(@points[i]) }
  u32(geometry.nearest_int(millimeters / 10))
}

// Returns the link from each stop to the next one around its lap.
fn forward_links(place: Site, stops: [Stop]) -> List<Link> {
  laps = place.edges.laps
  var links = List<Link>(), rings = List.filled(laps.size, List<Int>())
  for i, stop in stops {
    if stop.lap is some(lap) { rings[lap].push(i) } else { links.push(standstill(i, stop)) }
  }

  for lap, corners in laps {
    ring = rings[lap].sorted_by(i => stops[i].progress(corners))
    for i, from in ring {
      to = ring[(i + 1) % ring.size]
      last_corner = stops[to].corner + if i + 1 == ring.size { corners.size } else { 0 }
      var points: List<Point> = [stops[from].point]
      for corner in stops[from].corner..last_corner {
        points.push(corners[(corner + 1) % corners.size])
      }

      points.push(stops[to].point)
      track: Track = if place.is_edged_at(stops[from]) { :edging } else { :crossing }
      links.push(Link { from, to, points, track })
    }
  }

  links.sorted_by(link => link.from)
}

// Every island is wider than the space between rows, so a stripe leads to it.
const joined = "the stripes join every lap to the outer one"

// Returns the links of the shortest way between two stops.
pub fn Tracks.way(self, from: Int, to: Int) -> List<Int> {
  path = @network.shortest_path(from, to, @costs) else panic(joined)
  path.edges.map(link => Int(link))
}

pub fn Tracks.length_of(self, links: [Int]) -> Int { links.sum(link => Int(@costs[link])) }

// For each of `starts`, returns the `count` nearest goals, by their positions in `goals`. Each has
// the length of the shortest way to it.
pub fn Tracks.nearest(self, starts: [Int], goals: [Int], count: Int) -> List<Map<Int, Int>> {
  var goals_at = List.filled(@stops.size, List<Int>()), search = Search(@stops.size)
  for goal, stop in goals { goals_at[stop].push(goal) }
  starts.map(start => {
    var found = Map<Int, Int>()

    // allow(slow-guard): the list that it checks has one item
    search.start([Step { to: start, cost: 0 }])
    while found.size < min(count, goals.size) {
      (stop, length) = search.next() else panic(joined)
      for goal in goals_at[stop].first_items(count - found.size) { found[goal] = length }
      search.relax_out_edges(@network, @costs, _ => 0)
    }

    found
  })
}

// Returns the links of a whole lap, from the stop that `arrival` leads to. If that link is on the
// lap, they carry on in its direction.
pub fn Tracks.lap_after(self, arrival: Int?) -> List<Int> {
  start = if arrival is some(link) { @links[link].to } else { @entry }
  @around(start, start, arrival is some(link) and link < 3 * @stops.size and link % 3 == 1)
}

// Returns the links along a lap between two of its stops. If they're the same, that's all of it.
pub fn Tracks.around(self, from: Int, to: Int, is_backward: Bool) -> List<Int> {
  direction = Int(is_backward)
  var lap = List<Int>(), stop = from
  loop {
    lap.push(3 * stop + direction)
    stop = @links[3 * stop + direction].to
    if stop == to { return lap }
  }
}
