import ./edging { Lap }
import ./samples { lawn_of }

fn garden() -> (List<Lap>, Tracks) {
  yard = lawn_of("lawn 0,0 6,0 6,4 0,4\nbed 2,1.5 4,1.5 3,2.5\ngate 0,1")
  place = Site(yard, 500)
  laid = stripes.lay(place.edges, stripes.Rows(place.edges, each(0, 40), 500))
  (place.edges.laps, Tracks(place, laid, []))
}

test "each link is numbered by its stop, and runs from that stop to another" {
  (_, tracks) = garden()
  for i, link in tracks.links {
    expect link.from == i / 3
    expect link.points.first() == tracks.stops[link.from].point
    expect link.points.last() == tracks.stops[link.to].point
    expect (link.track is :edging) == (i % 3 != 2)
  }
}

test "a lap from any stop, either way, passes each of its corners and no more" {
  (laps, tracks) = garden()
  for arrival, link in tracks.links {
    corners = laps[tracks.stops[link.to].lap else panic("there's no paving")]
    lap = tracks.lap_after(arrival)
    expect corners.all(corner => lap.any(i => tracks.links[i].points.has(corner)))
    perimeter = geometry.edges(corners).sum(side => side.length())
    expect (F64(tracks.length_of(lap)) * 10).is_near(perimeter, perimeter / 100)
  }
}

test "every stop can be reached and left without driving a stripe the wrong way" {
  (_, tracks) = garden()
  for stop in 0..tracks.stops.size {
    there = tracks.way(tracks.entry, stop)
    expect tracks.nearest([tracks.entry], [stop], 1)[0].get(0) == tracks.length_of(there)
    expect tracks.length_of(there + tracks.way(stop, tracks.entry)) < 2500
  }
}

test "the nearest goals are found, and no more than were asked for" {
  (_, tracks) = garden()
  count = each(1, 7, 999)
  stops = List.filled_by(tracks.stops.size, stop => stop)
  goals = stops.reversed() + stops
  for start, found in tracks.nearest(stops, goals, count) {
    lengths = goals.map(goal => tracks.length_of(tracks.way(start, goal)))
    expect found.all((goal, length) => length == lengths[goal])
    expect found.values() == lengths.sorted().first_items(count)
  }
}
