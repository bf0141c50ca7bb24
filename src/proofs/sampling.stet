// Why filling between a row's crossings marks just the patches that are inside an outline.
part of patches

spec fn is_west_to_east(crossings: [Crossing]) -> Bool {
  every j in 0..crossings.size {
    every i in 0..j { crossings[i].x <= crossings[j].x }
  }
}

spec fn winding_at(crossings: [Crossing], x: Int) -> Int {
  crossings.sum(crossing => if crossing.x <= x { crossing.rise } else { 0 })
}

proof fn outside_above_and_below(outline: [Point], bounds: Bounds, position: Position) {
  require position.scale == 1
  require every corner in outline { bounds.holds(corner) }

  claim if is_inside(outline, position) { bounds.low.y <= position.y < bounds.high.y }
}

// Whether x is past the first `count` crossings, and not the next one.
spec fn is_between(crossings: [Crossing], count: Int, x: Int) -> Bool {
  require 0 <= count <= crossings.size

  (count == 0 or crossings[count - 1].x <= x)
    and (count == crossings.size or x < crossings[count].x)
}

proof fn winding_between(crossings: [Crossing], count: Int, x: Int) {
  require 0 <= count <= crossings.size
    and is_west_to_east(crossings)
    and is_between(crossings, count, x)

  claim winding_at(crossings, x) == crossings[..count].sum(crossing => crossing.rise)
}
