// Plans the lawn from each of its gates, and picks one.
import ./drawing { Drawing, Gate }
import ./lawn { Width }
import ./plan { Plan, Prices }
import ./site { GateBlocked }
import ./stripes { Degrees }

pub data Pick { gate: Gate, plan: Plan }

pub fn pick(drawn: Drawing, width: Width, directions: [Degrees], prices: Prices) -> Pick {
  require directions.size > 0

  // The plan is just the one that the drawing would get with the picked gate alone, so all of
  // `plan.make`'s claims hold of it.
  claim if succeeds {
    drawn.gates.has(result.gate)
      and plan.make(drawn.lawn_from(result.gate), width, directions, prices) == result.plan
  }

  // The mower comes in and leaves by that gate.
  claim if succeeds {
    result.plan.best().tour.route.start == result.gate.place
      and result.plan.best().tour.route.end == result.gate.place
  }

  // A gate that can be planned from is never a reason to fail. No such gate reaches more grass,
  // and none that reaches as much costs less, or costs the same and was written earlier.
  claim every i, gate in drawn.gates {
    if plan.make(drawn.lawn_from(gate), width, directions, prices) returns other {
      succeeds and is_no_worse(result, other, drawn.gates[..=i])
    }
  }

  // If there's no such gate, it fails as it would with just the first.
  claim if fails {
    (fails GateBlocked)
      == (plan.make(drawn.lawn_from(drawn.gates[0]), width, directions, prices) fails GateBlocked)
  }

  // The first gate is tried last, so that it wins a tie, and its failure is the one at hand.
  var best: Pick? = none
  for i, gate in reverse drawn.gates {
    invariant every tried in i..drawn.gates.size {
      if plan.make(drawn.lawn_from(drawn.gates[tried]), width, directions, prices) returns other {
        best is some(leader) and is_no_worse(leader, other, drawn.gates[..=tried])
      }
    }

    found = plan.make(drawn.lawn_from(gate), width, directions, prices) catch failure {
      if i == 0 and best is none { fail failure }
      continue
    }

    if best is some(later) and beats(later.plan, found) { continue }
    best = Pick { gate, plan: found }
  }

  best else panic("with no plan, the first gate's failure was passed on")
}

// A tie has to go to one of `winners`.
spec fn is_no_worse(picked: Pick, other: Plan, winners: [Gate]) -> Bool {
  ours = picked.plan
  other.reachable_patches <= ours.reachable_patches
    and if other.reachable_patches == ours.reachable_patches {
      ours.best().cost < other.best().cost
        or (ours.best().cost == other.best().cost and winners.has(picked.gate))
    }
}

// Cost only decides between gates that reach as much grass. Otherwise a gate into a walled-off
// corner would win, by leaving the lawn unmowed.
fn beats(found: Plan, other: Plan) -> Bool {
  if found.reachable_patches == other.reachable_patches {
    found.best().cost < other.best().cost
  } else {
    found.reachable_patches > other.reachable_patches
  }
}
