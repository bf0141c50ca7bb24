// Works out what a route cuts, what it misses and what it crosses twice.
part proofs/coverage

import ./exact { goes_over, in_disc }
import ./geometry { Point, Segment }
import ./lawn { Width }
import ./patches { Grid, Patches }
import ./route { Leg, Route }

// Numbers of patches. Those that are crossed twice, or more often, are among the cut ones.
pub data Coverage { cut: Int, to_trim: Int, crossed_twice: Int }

type Passes = no_pass | one_pass | several

// Whether the deck was ever over the patch's center.
pub spec fn is_cut(legs: [Leg], grid: Grid, patch: Int, width: Int) -> Bool {
  any leg in legs {
    goes_over(leg.path, grid.x_of(patch), grid.y_of(patch), width)
  }
}

// How many times the deck comes onto it. A pass lasts for as long as the deck stays over a patch.
// So if it's already there as a leg begins, that leg continues the pass of the leg before.
pub spec fn arrivals(legs: [Leg], grid: Grid, patch: Int, width: Int) -> Int {
  claim result >= 0

  last = legs.last() else return 0
  arrivals(legs[..legs.size - 1], grid, patch, width)
    + Int(arrives(last.path, legs.size == 1, grid.x_of(patch), grid.y_of(patch), width))
}

spec fn arrives(path: Segment, is_first: Bool, x: Int, y: Int, width: Int) -> Bool {
  goes_over(path, x, y, width)
    and (is_first or not in_disc(x - path.from.x, y - path.from.y, 1, width))
}

// A patch of grass is cut if the deck went over its center, and is otherwise left for trimming.
// It's crossed twice if the deck came onto it more than once.
pub spec fn is_true_of(coverage: Coverage, legs: [Leg], ground: Patches, width: Int) -> Bool {
  Patches { grid, surfaces } = ground
  all = range_list(0, surfaces.size)
  coverage.cut == all.count(i => surfaces[i] is :grass and is_cut(legs, grid, i, width))
    and coverage.to_trim
      == all.count(i => surfaces[i] is :grass and not is_cut(legs, grid, i, width))
    and coverage.crossed_twice
      == all.count(i => surfaces[i] is :grass and arrivals(legs, grid, i, width) >= 2)
}

pub fn measure(route: Route, ground: Patches, width: Width) -> Coverage {
  claim is_true_of(result, route.legs, ground, width)

  // Every patch of grass is counted once, as either cut or left for trimming, and nothing else is.
  claim result.cut + result.to_trim == ground.count(:grass)
  claim 0 <= result.crossed_twice <= result.cut and result.to_trim >= 0

  passes = passes_over(ground.grid, route, width)
  var coverage = Coverage { cut: 0, to_trim: 0, crossed_twice: 0 }
  for patch, surface in ground.surfaces {
    invariant is_true_up_to(patch, coverage, route.legs, ground, width)
    invariant coverage.cut + coverage.to_trim
      == ground.surfaces[..patch].count(done => done == :grass)

    proof cut_if_arrived(route.legs, ground.grid, patch, width)
    if surface is not :grass { continue }
    if passes[patch] is :no_pass { coverage.to_trim += 1 } else { coverage.cut += 1 }
    if passes[patch] is :several { coverage.crossed_twice += 1 }
  }

  coverage
}

fn passes_over(grid: Grid, route: Route, width: Width) -> List<Passes> {
  claim result.size == grid.columns * grid.rows
  claim every patch, passes in result {
    Int(passes) == min(arrivals(route.legs, grid, patch, width), 2)
  }

  var passes = List.filled(grid.patch_count(), Passes.no_pass)
  for i, leg in route.legs { add_pass(edit passes, grid, leg.path, i == 0, width) }

  passes
}

fn add_pass(edit passes: [Passes], grid: Grid, path: Segment, is_first: Bool, width: Width) {
  proved require passes.size == grid.columns * grid.rows

  spec pass = Pass { grid, path, is_first, width }
  claim pass.is_added(old passes, passes, grid.rows, 0)

  reach = width / 2 + 1
  proof pass.is_in_reach(reach)
  (first_row, end_row) = grid.rows_near(path, reach)
  for row in first_row..end_row {
    invariant pass.is_added(old passes, passes, row, 0)

    y = grid.origin.y + row * grid.step
    (first, end) = grid.columns_near(path, reach, row)
    for column in first..end {
      invariant pass.is_added(old passes, passes, row, column)

      center = Point { x: grid.origin.x + column * grid.step, y }
      patch = row * grid.columns + column
      if path.sweeps(center, width) and (is_first or not path.from.covers(center, width)) {
        passes[patch] = if passes[patch] is :no_pass { :one_pass } else { :several }
      }
    }
  }
}
