import ./edging { Lap }
import ./samples { at, site_of }

fn garden() -> (List<Lap>, Tracks) {
  site = site_of("lawn 0,0 6,0 6,4 0,4\nbed 2,1.5 4,1.5 3,2.5\ngate 0,1")
  (site.laps, Tracks(site, runs.lay_out(site, each(0, 40))))
}

test "without paving, each stop is left both ways along its lap, and once along its stripe" {
  (_, tracks) = garden()
  for number, stop in tracks.stops {
    var expected: List<Course> = [:lap_forward, :lap_backward]
    if number != tracks.entry {
      expected.push(if number == start_of(number / 2) { :stripe_forward } else { :stripe_backward })
    }

    links = tracks.links.filter(link => link.from == number)
    expect links.map(link => link.course) == expected
    for link in links {
      expect tracks.leaving(number, link.course) == link
      expect link.points.first() == stop.point
      expect link.points.last() == tracks.stops[link.to].point
      expect (link.track is :edging) == (link.course is :lap_forward | :lap_backward)
    }
  }
}

test "a lap from any stop, either way, passes each of its corners and no more" {
  (laps, tracks) = garden()
  for arrival in tracks.links {
    corners = laps[tracks.stops[arrival.to].lap else panic("there's no paving")]
    lap = tracks.lap_after(arrival)
    expect corners.all(corner => lap.any(link => link.points.has(corner)))
    perimeter = geometry.edges(corners).sum(side => side.length())
    expect (F64(length_of(lap)) * 10).is_near(perimeter, perimeter / 100)
  }
}

test "every stop can be reached and left without driving a stripe the wrong way" {
  (_, tracks) = garden()
  for stop in 0..tracks.stops.size {
    there = tracks.way(tracks.entry, stop)
    expect tracks.nearest([tracks.entry], [stop], 1)[0].get(0) == length_of(there)
    expect length_of(there + tracks.way(stop, tracks.entry)) < 2500
  }
}

test "the nearest goals are found, and no more than were asked for" {
  (_, tracks) = garden()
  count = each(1, 7, 999)
  stops = List.filled_by(tracks.stops.size, stop => stop)
  goals = stops.reversed() + stops
  for start, found in tracks.nearest(stops, goals, count) {
    lengths = goals.map(goal => length_of(tracks.way(start, goal)))
    expect found.all((goal, length) => length == lengths[goal])
    expect found.values() == lengths.sorted().first_items(count)
  }
}

test "a link over paving has a length, though it's in no network" {
  expect length_of([Link.over_paving(0, 1, [at(0, 0), at(3000, 4000), at(3000, 5000)])]) == 600
}
