import ./samples { at, route_through }

test "a U-turn is one turn, whichever way it goes" {
  route = route_through([(0, 0), (5000, 0), (5000, 500), (0, 500), (0, 1000), (5000, 1000)])
  expect route.turns(500) == 2
  expect route.length() == 16_000
  expect route.legs.size == 5 and route.end == at(5000, 1000)
}

test "doubling back is a turn, and a millimeter's jog isn't" {
  expect route_through([(0, 0), (5000, 0), (0, 0)]).turns(500) == 1
  expect route_through([(0, 0), (5000, 0), (5000, 1), (9000, 1)]).turns(500) == 0
}
