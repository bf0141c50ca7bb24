import ./samples { at, route_through }

test "a U-turn is one turn, whichever way it goes" {
  route = route_through([(0, 0), (5000, 0), (5000, 500), (0, 500), (0, 1000), (5000, 1000)])
  expect route.turns(500) == 2
  expect route.length() == 16_000
  expect route.legs.size == 5 and route.end == at(5000, 1000)
}

test "doubling back is a turn, and a millimeter's jog isn't" {
  expect route_through([(0, 0), (5000, 0), (0, 0)]).turns(500) == 1
  expect route_through([(0, 0), (5000, 0), (5000, 1), (9000, 1)]).turns(500) == 0
}

type Heading = Int where 0 <= it < 8  // Eighths of a circle, counterclockwise from east.
type Strides = List<(Heading, u8)> where 1 <= it.size <= 30

test "turns are all the steering, to the nearest 180 degrees" (strides: Strides, width: Width) {
  compass = [(1, 0), (1, 1), (0, 1), (-1, 1), (-1, 0), (-1, -1), (0, -1), (1, -1)]
  var route = Route(at(0, 0)), eighths = 0
  for i, (heading, extra) in strides {
    (east, north) = compass[heading]
    length = width.ceil_div(10) + extra
    route.drive_to(at(route.end.x + east * length, route.end.y + north * length), :edging)
    if i == 0 { continue }

    change = (heading - strides[i - 1].0).abs()
    eighths += min(change, 8 - change)
  }

  expect (4 * route.turns(width) - eighths).abs() <= 2
}

test "a lap around a tree is two turns, however short its legs" {
  corners = lawn.circle(at(0, 0), each(300, 3000))
  expect route_through((corners + [corners[0]]).map(corner => (corner.x, corner.y))).turns(500) == 2
  expect route_through((corners + corners).map(corner => (corner.x, corner.y)))
      .turns(each(500, 2000))
    == 4
}
