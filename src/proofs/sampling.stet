// Why filling between a row's intercepts marks just the patches that are inside an outline.
part of patches

spec fn is_west_to_east(intercepts: [Intercept]) -> Bool {
  every j in 0..intercepts.size {
    every i in 0..j { intercepts[i].x <= intercepts[j].x }
  }
}

spec fn winding_at(intercepts: [Intercept], x: Int) -> Int {
  intercepts.sum(intercept => if intercept.x <= x { intercept.rise } else { 0 })
}

proof fn outside_above_and_below(outline: [Point], bounds: Bounds, position: Position) {
  require position.scale == 1
  require every corner in outline { bounds.holds(corner) }

  claim if is_inside(outline, position) { bounds.low.y <= position.y < bounds.high.y }
}

// Whether x is past the first `count` intercepts, and not the next one.
spec fn is_between(intercepts: [Intercept], count: Int, x: Int) -> Bool {
  require 0 <= count <= intercepts.size

  (count == 0 or intercepts[count - 1].x <= x)
    and (count == intercepts.size or x < intercepts[count].x)
}

proof fn winding_between(intercepts: [Intercept], count: Int, x: Int) {
  require 0 <= count <= intercepts.size
    and is_west_to_east(intercepts)
    and is_between(intercepts, count, x)

  claim winding_at(intercepts, x) == intercepts[..count].sum(intercept => intercept.rise)
}
