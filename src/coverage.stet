// Works out what a route cuts, what it misses and what it crosses twice.
import ./lawn { Width }
import ./patches { Grid, Patches }
import ./route { Route }

// Numbers of patches. Those that are crossed twice, or more often, are among the cut ones.
pub data Coverage { cut: Int, to_trim: Int, crossed_twice: Int }

type Passes = no_pass | one_pass | several

pub fn measure(route: Route, ground: Patches, width: Width) -> Coverage {
  // Every patch of lawn is counted once, as either cut or left for trimming, and nothing else is.
  claim result.cut + result.to_trim == ground.is_lawn.count(is_lawn => is_lawn)
  claim 0 <= result.crossed_twice <= result.cut and result.to_trim >= 0

  passes = passes_over(ground.grid, route, width)
  var coverage = Coverage { cut: 0, to_trim: 0, crossed_twice: 0 }
  for patch, is_lawn in ground.is_lawn {
    if not is_lawn { continue }
    if passes[patch] is :no_pass { coverage.to_trim += 1 } else { coverage.cut += 1 }
    if passes[patch] is :several { coverage.crossed_twice += 1 }
  }

  coverage
}

// A pass lasts for as long as the deck stays over a patch. So if it's already there as a leg
// begins, that leg continues the pass of the leg before.
fn passes_over(grid: Grid, route: Route, width: Width) -> List<Passes> {
  var passes = List.filled(grid.patch_count(), Passes.no_pass)
  for i, leg in route.legs {
    grid.each_near(leg.path, width / 2 + 1, (patch, center) => {
      if leg.path.sweeps(center, width) and (i == 0 or not leg.path.from.covers(center, width)) {
        passes[patch] = if passes[patch] is :no_pass { :one_pass } else { :several }
      }
    })
  }

  passes
}
