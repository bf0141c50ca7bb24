import ./samples { site_of }

test "of two stretches at the gate, the one with more grass gets the laps" {
  // The west one is 4 m², and the east one 16. The last two cases leave only a verge of 0.2 m.
  (paving, east) = each(
    ("paving 0,-5 3.5,-5 3.5,5 0,5", -1),
    ("paving 0,-5 3,-5 3,5 0,5", 1),
    ("paving -1.8,-5 5,-5 5,5 -1.8,5", -1),
    ("paving -5,-5 3.8,-5 3.8,5 -5,5", 1),
  )
  laps = site_of("lawn 0,0 -2,-2 -2,2 0,0.001 4,4 4,-4\ngate 0,0\n{paving}").laps
  expect laps[0].all(corner => corner.x * east > 0)
}

test "without paving, the stretch with more room is mowed, even if the other has more grass" {
  // The west one is a strip of 15 m² that's 0.7 m wide, and the east one a triangle of 12.
  text = "lawn 0,0 -1,-1 -2,-0.35 -20,-0.35 -20,0.35 -2,0.35 -1,1 0,0.001 3.5,3.5 3.5,-3.5\n"
    + "gate 0,0\n"
  (unpaved, paved) = (site_of(text), site_of("{text}paving circle 50,50 1"))
  expect unpaved.laps[0].all(corner => corner.x > 0)
  expect paved.laps[0].all(corner => corner.x < 0)
  expect unpaved.reachable_patches < paved.reachable_patches
}

test "the grass in reach is that of the gate's stretch, wherever on it the gate is" {
  (gate, square_meters) = each(("0,1", 21), ("2.37,6", 21), ("0,0", 21), ("8,3", 15), ("6.1,0", 15))
  shapes =
    "bed 4,-1 5,-1 5,7 4,7\npath 0.5 -1,3.25 4.5,3.25\npaving 1,4 2,4 2,5 1,5\nbed 6,1 7,1 7,4 6,4"

  // The deck misses 8 patches in each corner.
  expect site_of("lawn 0,0 8,0 8,6 0,6\n{shapes}\ngate {gate}").reachable_patches
    == 400 * square_meters - 4 * 8
}
