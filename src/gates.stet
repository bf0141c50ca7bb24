// Plans the lawn from each of its gates, and picks one.
import ./drawing { Drawing, Gate }
import ./lawn { Width }
import ./plan { Plan, Prices }
import ./stripes { Degrees }

pub data Pick { gate: Gate, plan: Plan }

// If there's no plan from any gate, this fails as it does from the first.
pub fn pick(drawn: Drawing, width: Width, directions: [Degrees], prices: Prices) -> Pick {
  require directions.size > 0

  // The first gate is tried last, so that it wins a tie, and its failure is the one at hand.
  var best: Pick? = none
  for i, gate in reverse drawn.gates {
    found = plan.make(drawn.lawn_from(gate), width, directions, prices) catch failure {
      if i == 0 and best is none { fail failure }
      continue
    }

    if best is some(later) and beats(later.plan, found) { continue }
    best = Pick { gate, plan: found }
  }

  best else panic("with no plan, the first gate's failure was passed on")
}

// Cost only decides between gates that reach as much grass. Otherwise a gate into a walled-off
// corner would win, by leaving the lawn unmowed.
fn beats(found: Plan, other: Plan) -> Bool {
  if found.reachable_patches == other.reachable_patches {
    found.best().cost < other.best().cost
  } else {
    found.reachable_patches > other.reachable_patches
  }
}
