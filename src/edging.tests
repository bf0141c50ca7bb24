import ./samples { at, lawn_of }

const plot = "lawn 0,0 8,0 8,6 0,6\ngate 0,1\n"

fn edging_of(text: Str) -> Edging {
  yard = lawn_of(text)
  find(yard, patches.sample(yard, 500), 500)
}

fn lap_count(shapes: Str) -> Int { edging_of("{plot}{shapes}").laps.size }

test "a lap runs just over half a width from the nearest edge, and starts by the gate" {
  text = "{plot}bed curve 2,2 4,2 3,4\ntree 6,3 0.1\nbed 7,5 9,5 9,7 7,7"
  yard = lawn_of(text)
  walls = (yard.obstacles() + [yard.outline]).flat_map(outline => geometry.edges(outline))
  laps = edging_of(text).laps
  expect laps.size == 3
  expect laps[0][0].distance(yard.gate) < 270
  for lap in laps {
    expect lap.size < 60
    expect geometry.edges(lap).all(side => walls.all(wall => not side.hits(wall, 500)))
    expect lap.all(corner => walls.any(wall => wall.distance(corner) < 275))
  }
}

test "shapes with no room between them share a lap" {
  expect lap_count("") == 1
  expect lap_count("tree 3,3 0.2\ntree 4,3 0.2") == 3
  expect lap_count("tree 3,3 0.2\ntree 3.89,3 0.2") == 2
  expect lap_count("tree 3,0.69 0.2") == 1
}

test "lawn that's walled off has no lap" {
  laps = edging_of("{plot}bed 4,-1 5,-1 5,7 4,7\ntree 6.5,3 0.1").laps
  expect laps.size == 1
  expect laps[0].all(corner => corner.x <= 3750)
}

test "the gate may be in a corner, or beside a bed" {
  expect edging_of("lawn 0,0 8,1 1,8\ngate 0,0").laps[0].any(corner => corner.x > 7000)
  expect lap_count("bed 0,1.26 2,1.26 2,2 0,2") == 1
}

test "of two stretches at the gate, the one with more grass gets the laps" {
  // The west one is 4 m², and the east one 16. The last two cases leave only a verge of 0.2 m.
  (paving, east) = each(
    ("paving 0,-5 3.5,-5 3.5,5 0,5", -1),
    ("paving 0,-5 3,-5 3,5 0,5", 1),
    ("paving -1.8,-5 5,-5 5,5 -1.8,5", -1),
    ("paving -5,-5 3.8,-5 3.8,5 -5,5", 1),
  )
  laps = edging_of("lawn 0,0 -2,-2 -2,2 0,0.001 4,4 4,-4\ngate 0,0\n{paving}").laps
  expect laps[0].all(corner => corner.x * east > 0)
}

test "the grass in reach is that of the gate's stretch, wherever on it the gate is" {
  (gate, square_meters) = each(("0,1", 21), ("2.37,6", 21), ("0,0", 21), ("8,3", 15), ("6.1,0", 15))
  shapes =
    "bed 4,-1 5,-1 5,7 4,7\npath 0.5 -1,3.25 4.5,3.25\npaving 1,4 2,4 2,5 1,5\nbed 6,1 7,1 7,4 6,4"

  // The deck misses 8 patches in each corner.
  expect edging_of("lawn 0,0 8,0 8,6 0,6\n{shapes}\ngate {gate}").reachable_grass
    == 400 * square_meters - 4 * 8
}

test "a gate that the mower can't get through is refused" {
  expect edging_of("{plot}tree 0.3,1 0.1") fails GateBlocked {}
  expect edging_of("{plot}bed -1,-1 9,-1 9,7 -1,7") fails GateBlocked {}
  expect edging_of("lawn 0,0 8,0 8,0.4 0,0.4\ngate 0,0.2") fails GateBlocked {}
  expect edging_of("lawn 0,0 0.001,0 0,0.001\ngate 0,0") fails GateBlocked {}
}

test "the laps already cut a narrow path, but not a wider one" {
  across = Segment { from: at(4000, 265), to: at(4000, 585) }
  (breadth, is_cut) = each((0.85, true), (1.05, false))
  yard = lawn_of("lawn 0,0 8,0 8,{breadth} 0,{breadth}\ngate 0,0.4")
  ground = patches.sample(yard, 500)
  expect find(yard, ground, 500).leaves(:grass, across, ground) == not is_cut
}
