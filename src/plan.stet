// Tries several stripe directions, and chooses the cheapest.
import parallel
import ./coverage { Coverage }
import ./geometry { Outline }
import ./lawn { Lawn, Width }
import ./patches
import ./paving { Paving }
import ./route { Route }
import ./safety
import ./site { Site }
import ./stripes { Degrees }
import ./tour { Tour }

// Areas and costs are kept just as they're stated, so the choice never rests on a hidden digit.
pub type Tenths = Decimal(1)

// What a turn costs, a square meter that's crossed twice, and a meter on paving.
pub data Prices { turn: u16, twice: u16, paving: u16 }

pub data Trial {
  direction: Degrees,
  tour: Tour,
  coverage: Coverage,
  turns: Int,
  area_twice: Tenths,
  paved_meters: Tenths,
  cost: Tenths,
}

pub data Plan {
  width: Width,
  prices: Prices,
  patch_side: Int,
  lawn_patches: Int,
  paving_patches: Int,
  reachable_patches: Int,  // The grass on the stretch of lawn that's mowed.
  has_paving: Bool,        // It was drawn, even if none of it counts.
  trials: List<Trial>,
  chosen: Size,
} where chosen < trials.size

pub data NoGrassInReach {}

pub type DirectionCount = Int where 1 <= it <= 1800  // Directions are a tenth of a degree apart.

pub fn Plan.best(self) -> read Trial { @trials[@chosen] }

pub fn square_meters<D: Decimal>(patch_count: Int, patch_side: Int) -> D {
  // It's the nearest figure that can be stated.
  spec scaled = patch_count * patch_side * patch_side * 10.power(D.places)
  claim scaled - 500_000 <= result.units * 1_000_000 <= scaled + 500_000

  D.from_ratio(patch_count * patch_side * patch_side, 1_000_000, :half_even)
    else panic("a lawn is at most a few hundred kilometers across")
}

fn meters_on(paved: Paving, route: Route) -> Tenths {
  Tenths.units(geometry.nearest_int(paved.length_under(route) / 100))
}

// Evenly spaced directions, and that of the lawn's longest side, which is often the best.
pub fn usual_directions(outline: Outline, count: DirectionCount) -> List<Degrees> {
  sides = geometry.edges(geometry.turning_corners(outline))
  longest = (sides.max_by(side => side.length()) else panic("an outline has sides")).vector()
  along_it = Degrees.units(geometry.nearest_int(longest.y.atan2(longest.x).to_degrees() * 10))
  distinct_directions(List.filled_by(count, i => Degrees.units(1800 * i / count)) + [along_it])
}

// Stripes at 200 degrees are stripes at 20.
pub fn distinct_directions(angles: [Degrees]) -> List<Degrees> {
  // Every angle is there, as a direction from 0 to 180, and nothing else is.
  claim every angle in angles {
    any direction in result { direction.units == angle.units.floor_mod(1800) }
  }

  claim every direction in result {
    any angle in angles { direction.units == angle.units.floor_mod(1800) }
  }

  var directions = angles.map(angle => Degrees.units(angle.units.floor_mod(1800))).sorted()
  directions.dedup()
  directions
}

pub fn make(yard: Lawn, width: Width, directions: [Degrees], prices: Prices) -> Plan {
  require directions.size > 0

  // Every direction is tried, and none costs less than the chosen one.
  claim if succeeds {
    result.trials.size == directions.size
      and every i, trial in result.trials { trial.direction == directions[i] }
  }

  claim if succeeds {
    every trial in result.trials { result.best().cost <= trial.cost }
  }

  // A tie goes to the smallest angle.
  claim if succeeds {
    every trial in result.trials {
      if trial.cost == result.best().cost { result.best().direction <= trial.direction }
    }
  }

  // Each cost follows from the stated prices and figures, which are those of the trial's route.
  claim if succeeds { result.prices == prices and result.width == width }
  claim if succeeds {
    every trial in result.trials {
      trial.turns == trial.tour.route.turns(width)
        and trial.area_twice == square_meters<Tenths>(trial.coverage.crossed_twice, width / 10)
        and trial.paved_meters == meters_on(Paving(yard), trial.tour.route)
    }
  }

  claim if succeeds {
    every trial in result.trials {
      trial.cost.units
        == 10 * trial.turns * prices.turn
          + trial.area_twice.units * prices.twice
          + trial.paved_meters.units * prices.paving
    }
  }

  // In every direction, each patch of grass is counted as cut if the deck went over it, and
  // otherwise as left for trimming.
  claim if succeeds {
    every trial in result.trials {
      coverage.is_true_of(trial.coverage, trial.tour.route.legs, patches.sample(yard, width), width)
    }
  }

  claim if succeeds {
    every trial in result.trials {
      trial.coverage.cut + trial.coverage.to_trim == result.lawn_patches
    }
  }

  claim if succeeds {
    result.lawn_patches == patches.sample(yard, width).count(:grass)
      and result.paving_patches == patches.sample(yard, width).count(:paving)
      and result.patch_side == width / 10
  }

  // The mower is never sent out to cut nothing.
  claim if succeeds { result.best().coverage.cut > 0 }

  // The chosen route goes from the gate and back, keeps the whole deck out of every bed and tree,
  // and keeps it on the lawn except in the gateway.
  claim if succeeds {
    result.best().tour.route.start == yard.gate and result.best().tour.route.end == yard.gate
  }

  claim if succeeds {
    safety.spares_plants(result.best().tour.route.legs, yard, width)
  }

  claim if succeeds {
    safety.stays_on_lawn(result.best().tour.route.legs, yard, width)
  }

  claim if succeeds { safety.is_safe(result.best().tour.route, yard, width) }

  site = Site(yard, width)
  trials = parallel.map(directions, direction => attempt(site, direction, prices))

  chosen = trials.find_min_by(trial => (trial.cost.units, trial.direction.units))
    else panic("there's a direction")
  if trials[chosen].coverage.cut == 0 { fail NoGrassInReach {} }
  if not safety.is_safe(trials[chosen].tour.route, yard, width) {
    panic("the planned route would take the mower into a bed or off the lawn")
  }

  Plan {
    width,
    prices,
    patch_side: site.ground.grid.step,
    lawn_patches: site.ground.count(:grass),
    paving_patches: site.ground.count(:paving),
    reachable_patches: site.reachable_patches,
    has_paving: not yard.paving.is_empty(),
    trials,
    chosen,
  }
}

fn attempt(site: Site, direction: Degrees, prices: Prices) -> Trial {
  found = tour.drive(site, direction)
  covered = coverage.measure(found.route, site.ground, site.width)
  turns = found.route.turns(site.width)
  area_twice = square_meters<Tenths>(covered.crossed_twice, site.ground.grid.step)
  paved_meters = meters_on(site.paved, found.route)
  cost = Tenths(turns * prices.turn) + area_twice * prices.twice + paved_meters * prices.paving
  Trial { direction, tour: found, coverage: covered, turns, area_twice, paved_meters, cost }
}
