import ./samples { at, site_of }

const plot = "lawn 0,0 8,0 8,6 0,6\ngate 0,1\n"

test "a gate that the mower can't get through is refused" {
  expect site_of("{plot}tree 0.3,1 0.1") fails GateBlocked {}
  expect site_of("{plot}bed -1,-1 9,-1 9,7 -1,7") fails GateBlocked {}
  expect site_of("lawn 0,0 8,0 8,0.4 0,0.4\ngate 0,0.2") fails GateBlocked {}
  expect site_of("lawn 0,0 0.001,0 0,0.001\ngate 0,0") fails GateBlocked {}
}

test "the laps already cut a narrow path, but not a wider one" {
  across = Segment { from: at(4000, 265), to: at(4000, 585) }
  (breadth, is_cut) = each((0.85, true), (1.05, false))
  strip = site_of("lawn 0,0 8,0 8,{breadth} 0,{breadth}\ngate 0,0.4")
  expect strip.laps_miss(:grass, across) == not is_cut
}
