// How far the loops in `measure` and `add_pass` have got.
part of coverage

spec fn is_true_up_to(
  end: Int,
  coverage: Coverage,
  legs: [Leg],
  ground: Patches,
  width: Int,
) -> Bool {
  require 0 <= end <= ground.surfaces.size

  Patches { grid, surfaces } = ground
  done = range_list(0, end)
  coverage.cut == done.count(i => surfaces[i] is :grass and is_cut(legs, grid, i, width))
    and coverage.to_trim
      == done.count(i => surfaces[i] is :grass and not is_cut(legs, grid, i, width))
    and coverage.crossed_twice
      == done.count(i => surfaces[i] is :grass and arrivals(legs, grid, i, width) >= 2)
}

// One leg's way over the grid.
spec data Pass { grid: Grid, path: Segment, is_first: Bool, width: Int }

spec fn Pass.arrives_at(self, patch: Int) -> Bool {
  arrives(@path, @is_first, @grid.x_of(patch), @grid.y_of(patch), @width)
}

// It has been added to the patches that come before this row and column, and to no others.
spec fn Pass.is_added(self, was: [Passes], now: [Passes], row: Int, column: Int) -> Bool {
  now.size == was.size and every patch in 0..now.size {
    is_done = patch / @grid.columns < row
      or (patch / @grid.columns == row and patch % @grid.columns < column)
    Int(now[patch]) == min(Int(was[patch]) + Int(is_done and @arrives_at(patch)), 2)
  }
}

proof fn Pass.is_in_reach(self, reach: Int) {
  require 0 <= @width <= 2 * reach

  claim every patch in 0..@grid.columns * @grid.rows {
    if @arrives_at(patch) {
      patches.is_in_reach(@path, @grid.x_of(patch), @grid.y_of(patch), reach)
    }
  } by {
    patches.covered_is_in_reach(@path, @grid.x_of(patch), @grid.y_of(patch), @width, reach)
  }
}

// On an unbroken route, the deck can't be over a patch without having come onto it.
proof fn cut_if_arrived(legs: [Leg], grid: Grid, patch: Int, width: Int) {
  require every i in 1..legs.size { legs[i].path.from == legs[i - 1].path.to }

  claim is_cut(legs, grid, patch, width) == (arrivals(legs, grid, patch, width) > 0)

  if legs.size == 0 { return }
  cut_if_arrived(legs[..legs.size - 1], grid, patch, width)
  if legs.size > 1 {
    (before, x, y) = (legs[legs.size - 2].path, grid.x_of(patch), grid.y_of(patch))
    prove exact.covers_at(before, exact.Share { done: 1, whole: 1 }, x, y, width)
      == in_disc(x - before.to.x, y - before.to.y, 1, width)
  }
}
