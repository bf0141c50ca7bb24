import ./samples { lawn_of, route_through }

fn square() -> Patches {
  patches.sample(lawn_of("lawn 0,0 2,0 2,2 0,2\ngate 0,0"), 500)
}

test "two stripes side by side cut half the lawn, and nothing twice" {
  route = route_through([(-500, 250), (2500, 250), (2500, 750), (-500, 750)])
  expect measure(route, square(), 500) == Coverage { cut: 800, to_trim: 800, crossed_twice: 0 }
}

test "a stripe in several legs is one pass, and driving it again crosses it twice" {
  once = [(-500, 250), (700, 250), (720, 250), (2500, 250)]
  expect measure(route_through(once), square(), 500).crossed_twice == 0
  expect measure(route_through(once + [(-500, 250)]), square(), 500).crossed_twice == 400
  expect measure(route_through(once + [(-500, 250), (2500, 250)]), square(), 500)
    == Coverage { cut: 400, to_trim: 1200, crossed_twice: 400 }
}

test "paving is neither cut, nor left to trim, nor crossed twice" {
  yard = lawn_of("lawn 0,0 2,0 2,2 0,2\ngate 0,0\npaving 0,0 0.5,0 0.5,2 0,2")
  route = route_through([(-500, 250), (2500, 250), (-500, 250)])
  expect measure(route, patches.sample(yard, 500), 500)
    == Coverage { cut: 300, to_trim: 900, crossed_twice: 300 }
}

type Coordinate = Int where -3 <= it <= 23
type Places = List<(Coordinate, Coordinate)> where 2 <= it.size <= 6

// The model follows each patch through the whole route, and counts the deck's arrivals over it.
test "the counts of cut and uncut grass match a model that watches one patch at a time" (
  places: Places,
) {
  route = route_through(places.map(((x, y)) => (x * 101, y * 97)))
  ground = square()
  var expected = Coverage { cut: 0, to_trim: 0, crossed_twice: 0 }
  for patch, surface in ground.surfaces {
    if surface is not :grass { continue }
    center = ground.grid.center(patch)
    var arrivals = 0, is_under = false
    for leg in route.legs {
      if not is_under and leg.path.distance(center) < 249.999999 { arrivals += 1 }
      is_under = leg.path.to.distance(center) < 249.999999
    }

    if arrivals == 0 { expected.to_trim += 1 } else { expected.cut += 1 }
    if arrivals > 1 { expected.crossed_twice += 1 }
  }

  expect measure(route, ground, 500) == expected
}
