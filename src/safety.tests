import ./samples { at, lawn_of, route_through }

const garden = "lawn 0,0 8,0 8,6 0,6\nbed 2,2 4,2 4,4 2,4\ntree 6,3 0.1\ngate 0,1"

// Goes in at the gate, through `places`, and back the same way.
fn is_safe_via(places: [(Int, Int)], text: Str = garden) -> Bool {
  there = [(0, 1000), (300, 1000)] + places
  is_safe(route_through(there + there.reversed()), lawn_of(text), 500)
}

test "the deck may touch a bed or the edge, but not go a millimeter over" {
  expect is_safe_via([(300, 1750), (5000, 1750)])
  expect not is_safe_via([(300, 1751), (5000, 1751)])
  expect is_safe_via([(7750, 1000)])
  expect not is_safe_via([(7751, 1000)])
}

test "a leg can't jump a bed or clip a tree between its ends" {
  expect not is_safe_via([(300, 3000), (5000, 3000)])
  expect not is_safe_via([(6340, 1000), (6340, 5000)])
  expect is_safe_via([(6360, 1000), (6360, 5000)])
}

test "a tree's own circle is checked, to the millimeter" {
  legs = route_through([(-900, 350), (900, 350)]).legs
  expect misses_tree(legs, Tree { center: at(0, 0), radius: 100 }, 500)
  expect not misses_tree(legs, Tree { center: at(0, 0), radius: 101 }, 500)
}

test "a route that's wholly inside a bed, or outside the lawn, is refused" {
  expect not is_safe_via([(900, 1000)], "{garden}\nbed -9,-9 9,-9 9,9 -9,9")
  outside = route_through([(0, 1000), (-300, 1000), (-900, 1000), (-300, 1000), (0, 1000)])
  expect not is_safe(outside, lawn_of(garden), 500)
}

test "the gateway is short, and keeps out of beds too" {
  yard = lawn_of(garden)
  expect not is_safe(route_through([(0, 1000), (900, 1000), (300, 1000), (0, 1000)]), yard, 500)
  expect not is_safe(route_through([(0, 1000), (300, 1000), (900, 1000), (0, 1000)]), yard, 500)
  expect not is_safe_via([(900, 1000)], "{garden}\ntree -0.2,1 0.1")
}

test "the gateway can't cut across a narrow inlet" {
  yard = lawn_of("lawn 0,0 4,0 4,3 2.1,3 2.1,1 2,1 2,3 0,3\ngate 2,2")
  expect can_enter_at(at(1600, 2000), yard, 500)
  expect not can_enter_at(at(2400, 2000), yard, 500)
}

type Near = Int where -400 <= it <= 400

test "skipping distant legs never changes whether a route is safe" (
  x: Near,
  y: Near,
  to_x: Near,
  to_y: Near,
) {
  outline = lawn.circle(at(0, 0), 150)
  path = Segment { from: at(x, y), to: at(to_x, to_y) }
  expect keeps_off([Leg { path, track: :edging }], outline, 200)
    == geometry.edges(outline).all(edge => not path.hits(edge, 200))
  expect misses_tree([Leg { path, track: :edging }], Tree { center: at(0, 0), radius: 50 }, 100)
    == (not path.sweeps(at(0, 0), 200))
}
