import ./geometry { Point }
import ./samples { at, lawn_of, route_through }

const plot = "lawn 0,0 8,0 8,8 0,8\ngate 0,1\n"

test "overlapping paving counts once, and again each time that it's crossed" {
  paved = Paving(lawn_of("{plot}paving 2,0 4,0 4,8 2,8\npath 1 4,0 4,8\npath 0.3 7,0 7,8"))
  length = paved.length_under(route_through([(0, 1000), (8000, 1000), (3000, 1000)]))
  expect length.is_near(2500 + 300 + 300 + 1500, 1e-6)
}

test "the line between two slabs is paved, and a slab's edge counts the same either way" {
  paved = Paving(lawn_of("{plot}paving 1,1 2,1 2,2 1,2\npaving 2,1 3,1 3,2 2,2"))
  (ends, length): (List<(Int, Int)>, F64) = each(
    ([(2000, 0), (2000, 3000)], 1000),
    ([(1000, 0), (1000, 3000)], 1000),
    ([(3000, 0), (3000, 3000)], 0),
    ([(0, 1000), (4000, 1000)], 2000),
    ([(0, 2000), (4000, 2000)], 0),
  )
  expect paved.length_under(route_through(each(ends, ends.reversed()))).is_near(length, 1e-6)
}

type Corner = Int where 0 <= it <= 8
type Corners = List<(Corner, Corner)> where 3 <= it.size <= 8
type Coordinate = Int where 0 <= it <= 8000

// The corners are in any order, so the shapes cross themselves and go around some ground twice.
test "a path is paved where some shape goes around it" (
  corners: List<Corners>,
  from: (Coordinate, Coordinate),
  to: (Coordinate, Coordinate),
) {
  shapes: List<Outline> =
    corners.first_items(4).map(shape => shape.map(((x, y)) => at(1100 * x - 400, 1100 * y - 400)))
  path = Segment { from: at(from.0, from.1), to: at(to.0, to.1) }
  if path.from == path.to { return }

  paved = Paving(Lawn { ..lawn_of(plot), paving: shapes }).along(path)
  sides = shapes.flat_map(shape => geometry.edges(shape))
  for step in 1..100 {
    spot = Point.nearest_to(path.from.vector().mix(path.to.vector(), F64(step) / 100))
    if sides.any(side => side.distance(spot) < 1) { continue }

    distance = path.length() * F64(step) / 100
    expect paved.count(span => span.start <= distance <= span.end)
      == Int(shapes.any(shape => samples.is_surrounded(spot, shape)))
  }
}
