import ./samples { at, is_surrounded, lawn_of }

fn surface_of(is_lawn: Bool, is_paved: Bool) -> Surface {
  if not is_lawn { :off_limits } else if is_paved { :paving } else { :grass }
}

test "a patch is lawn if its center is inside the outline, and in no bed or tree" {
  yard = lawn_of("""
    lawn -1,0 4,0.3 3.025,2.025 1.025,2.025 0,4
    bed 2,-1 3,1 1,1
    bed circle 2,1 0.4
    tree 0,2 0.2
    gate 0,0
    """)
  ground = sample(yard, each(500, 730))
  obstacles = yard.obstacles()
  for patch, surface in ground.surfaces {
    center = ground.grid.center(patch)
    is_taken = obstacles.any(obstacle => geometry.encloses(obstacle, center))
    expect surface == surface_of(geometry.encloses(yard.outline, center) and not is_taken, false)
  }
}

type Corner = Int where 0 <= it <= 8
type Corners = List<(Corner, Corner)> where 3 <= it.size <= 8

// The corners are in any order, so the shapes cross themselves and go around some ground twice.
test "a patch is lawn if the outline goes around it and no bed does" (
  outer: Corners,
  inner: Corners,
  paved: Corners,
) {
  outline = outer.map(((x, y)) => at(125 * x, 125 * y))
  bed = inner.map(((x, y)) => at(150 * x - 100, 150 * y - 100))
  patio = paved.map(((x, y)) => at(160 * x - 200, 160 * y - 200))
  ground = sample(Lawn { outline, beds: [bed], trees: [], paving: [patio], gate: outline[0] }, 500)
  walls = geometry.edges(outline) + geometry.edges(bed)
  for patch, surface in ground.surfaces {
    center = ground.grid.center(patch)
    if walls.any(wall => wall.distance(center) < 0.001) { continue }
    is_lawn = is_surrounded(center, outline) and not is_surrounded(center, bed)
    expect surface == surface_of(is_lawn, geometry.encloses(patio, center))
    expect geometry.encloses(bed, center) == is_surrounded(center, bed)
  }
}

test "the patches of a rectangle add up to its area" {
  ground = sample(lawn_of("lawn 0,0 4,0 4,3 0,3\nbed 1,1 2,1 2,2 1,2\ngate 0,0"), 500)
  expect ground.count(:grass) == 11 * 400
}

type Coordinate = Int where -60 <= it <= 160
type Reach = Int where 1 <= it <= 40

test "every patch near a segment is visited, and none twice" (
  x: Coordinate,
  y: Coordinate,
  to_x: Coordinate,
  to_y: Coordinate,
  reach: Reach,
) {
  grid = Grid.over(Bounds { low: at(0, 0), high: at(100, 80) }, 3)
  segment = Segment { from: at(x, y), to: at(to_x, to_y) }
  var visits = List.filled(grid.patch_count(), 0)
  grid.each_near(segment, reach, (patch, center) => {
    expect center == grid.center(patch)
    visits[patch] += 1
  })

  for patch, count in visits {
    expect count == 1 or (count == 0 and segment.distance(grid.center(patch)) > F64(reach))
  }
}
