import ./samples { at }

type Small = Int where -12 <= it <= 12
type Diameter = Int where 1 <= it <= 12
data Spot { x: Small, y: Small }

fn Spot.point(self) -> Point { Point { x: @x, y: @y } }

// Returns 201 evenly spaced positions, which are under 0.2 apart on the longest segment here.
fn positions(from: Spot, to: Spot) -> List<Vec2<F64>> {
  List.filled_by(201, i => from.point().vector().mix(to.point().vector(), F64(i) / 200))
}

test "a moving disc hits an edge just when a search finds them close" (
  from: Spot,
  to: Spot,
  first: Spot,
  second: Spot,
  diameter: Diameter,
) {
  var gap = F64.infinity()
  on_edge = positions(first, second)
  for center in positions(from, to) {
    for position in on_edge { gap = min(gap, (center - position).length()) }
  }

  path = Segment { from: from.point(), to: to.point() }
  is_hit = path.hits(Segment { from: first.point(), to: second.point() }, diameter)
  if gap < F64(diameter) / 2 - 0.000001 { expect is_hit }
  if gap > F64(diameter) / 2 + 0.2 { expect not is_hit }
}

test "a disc's rim doesn't count, even 100 km out" {
  far = 100_000_000
  path = Segment { from: at(-far, far), to: at(far, far) }
  expect path.sweeps(at(7, far - 249), 500)
  expect not path.sweeps(at(7, far - 250), 500)
  expect not path.sweeps(at(far + 150, far + 200), 500)
  expect not Segment { from: at(-far, -far), to: at(far, far) }.sweeps(at(-far, far), 500)
}

test "an L encloses its arms and not its notch" {
  outline = [at(0, 0), at(10, 0), at(10, 4), at(4, 4), at(4, 10), at(0, 10)]
  for point in [at(2, 2), at(9, 1), at(2, 4), at(1, 9)] { expect encloses(outline, point) }
  for point in [at(6, 6), at(-1, 4), at(11, 4), at(2, 11)] { expect not encloses(outline, point) }
  expect closest_on(outline, at(7, 5)) == at(7, 4)
  expect Bounds.around(outline) == Bounds { low: at(0, 0), high: at(10, 10) }
}
