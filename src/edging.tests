import ./samples { lawn_of, site_of }

const plot = "lawn 0,0 8,0 8,6 0,6\ngate 0,1\n"

fn lap_count(shapes: Str) -> Int { site_of("{plot}{shapes}").laps.size }

test "a lap runs just over half a width from the nearest edge, and starts by the gate" {
  text = "{plot}bed curve 2,2 4,2 3,4\ntree 6,3 0.1\nbed 7,5 9,5 9,7 7,7"
  yard = lawn_of(text)
  walls = samples.walls_of(yard)
  laps = site_of(text).laps
  expect laps.size == 3
  expect laps[0][0].distance(yard.gate) < 270
  for lap in laps {
    expect lap.size < 60
    expect geometry.edges(lap).all(side => walls.all(wall => not side.hits(wall, 500)))
    expect lap.all(corner => walls.any(wall => wall.distance(corner) < 275))
  }
}

test "shapes with no room between them share a lap" {
  expect lap_count("") == 1
  expect lap_count("tree 3,3 0.2\ntree 4,3 0.2") == 3
  expect lap_count("tree 3,3 0.2\ntree 3.89,3 0.2") == 2
  expect lap_count("tree 3,0.69 0.2") == 1
}

test "lawn that's walled off has no lap" {
  laps = site_of("{plot}bed 4,-1 5,-1 5,7 4,7\ntree 6.5,3 0.1").laps
  expect laps.size == 1
  expect laps[0].all(corner => corner.x <= 3750)
}

test "the gate may be in a corner, or beside a bed" {
  expect site_of("lawn 0,0 8,1 1,8\ngate 0,0").laps[0].any(corner => corner.x > 7000)
  expect lap_count("bed 0,1.26 2,1.26 2,2 0,2") == 1
}
