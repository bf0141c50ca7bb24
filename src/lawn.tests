type Radius = Int where 1 <= it <= 100_000_000

test "a circle's polygon holds it closely" (radius: Radius) {
  center = each(Point { x: 300, y: -700 }, Point { x: -100_000_000, y: 100_000_000 })
  outline = circle(center, radius)
  expect geometry.encloses(outline, center)
  expect geometry.edges(outline).all(edge => not edge.sweeps(center, 2 * radius))
  expect outline.all(corner => center.covers(corner, 2 * (radius + 7)))
}

test "a curve goes through its corners, and bulges between them" {
  corners: Outline = [(0, 0), (1000, 0), (1000, 1000), (0, 1000)].map(((x, y)) => Point { x, y })
  outline = curve(corners)
  expect corners.all(corner => outline.has(corner))
  expect outline[4] == Point { x: 500, y: -125 }
}
