type Radius = Int where 1 <= it <= 100_000_000

test "a circle's polygon holds it closely" (radius: Radius) {
  center = each(Point { x: 300, y: -700 }, Point { x: -100_000_000, y: 100_000_000 })
  outline = circle(center, radius)
  expect geometry.encloses(outline, center)
  expect geometry.edges(outline).all(edge => not edge.sweeps(center, 2 * radius))
  expect outline.all(corner => center.covers(corner, 2 * (radius + 7)))
}

test "a curve goes through its corners, and bulges between them" {
  corners: Outline = [(0, 0), (1000, 0), (1000, 1000), (0, 1000)].map(((x, y)) => Point { x, y })
  outline = curve(corners)
  expect corners.all(corner => outline.has(corner))
  expect outline[4] == Point { x: 500, y: -125 }
}

test "a lawn with rounded corners has no horns or loops" {
  points = [(1, 0), (29, 0), (30, 1), (30, 19), (29, 20), (1, 20), (0, 19), (0, 1)]
  outline = curve(points.map(((x, y)) => Point { x: 1000 * x, y: 1000 * y }))
  expect outline.all(corner => -200 <= corner.x <= 30_200 and -200 <= corner.y <= 20_200)
  sides = geometry.edges(outline)
  expect sides.all(side => not sides.any(other => side.crosses(other)))
}
