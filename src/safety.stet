// Decides whether a route may be driven. It knows nothing of how routes are planned, and its
// arithmetic is exact.
part proofs/safety

import ./exact {
  Glimpse, Pairing, goes_over, in_disc, is_inside, position_of, side_of, stays_clear_of_all,
}
import ./geometry { Bounds, Outline, Point, Segment }
import ./lawn { Lawn, Tree, Width }
import ./route { Leg, Route }

// At every moment of these legs, all that's under the deck is inside the outline, or all of it is
// outside, as `inside` says. None of it is on the outline itself.
pub spec fn deck_stays(legs: [Leg], inside: Bool, outline: [Point], width: Int) -> Bool {
  every leg in legs {
    stays_clear_of_all(leg.path, outline, width) and every glimpse: Glimpse {
      if glimpse.is_under(leg.path, width) { is_inside(outline, glimpse.position) == inside }
    }
  }
}

// No part of the deck is ever over a bed, or nearer to a tree's center than the tree's radius.
pub spec fn spares_plants(legs: [Leg], yard: Lawn, width: Int) -> Bool {
  (every bed in yard.beds { deck_stays(legs, false, bed, width) }) and every tree in yard.trees {
    every leg in legs {
      not goes_over(leg.path, tree.center.x, tree.center.y, width + 2 * tree.radius)
    }
  }
}

// The whole deck is on the lawn, apart from the first and last legs. Each of those is shorter than
// the mower is wide.
pub spec fn stays_on_lawn(legs: [Leg], yard: Lawn, width: Int) -> Bool {
  legs.size >= 2
    and deck_stays(legs[1..legs.size - 1], true, yard.outline, width)
    and is_shorter(legs[0].path, width)
    and is_shorter(legs[legs.size - 1].path, width)
}

spec fn is_shorter(path: Segment, length: Int) -> Bool {
  in_disc(path.to.x - path.from.x, path.to.y - path.from.y, 1, 2 * length)
}

// The deck never goes over a bed or a tree. It stays inside the lawn's outline too, apart from the
// first and last legs, which are the gateway.
pub fn is_safe(route: Route, yard: Lawn, width: Width) -> Bool {
  claim if result { spares_plants(route.legs, yard, width) }
  claim if result { stays_on_lawn(route.legs, yard, width) }

  legs = route.legs
  if legs.size < 2 { return false }

  proof never_changes_side(legs[1..legs.size - 1], legs[0].path.to, yard.outline, width)
  is_gateway(legs[0].path, yard, width)
    and is_gateway(legs[legs.size - 1].path, yard, width)
    and geometry.encloses(yard.outline, legs[0].path.to)
    and keeps_off(legs[1..legs.size - 1], yard.outline, width)
    and yard.obstacles().all(obstacle => keeps_out(route, obstacle, width))
    and yard.trees.all(tree => misses_tree(legs, tree, width))
}

// A tree's outline is worked out in floating point, so this checks the circle itself.
fn misses_tree(legs: [Leg], tree: Tree, width: Width) -> Bool {
  claim if result {
    every leg in legs {
      not goes_over(leg.path, tree.center.x, tree.center.y, width + 2 * tree.radius)
    }
  }

  diameter = width + 2 * tree.radius
  trunk = Segment { from: tree.center, to: tree.center }
  legs.all(leg => {
    proof clear_of_point(leg.path, tree.center, diameter)
    is_far_from(leg.path, trunk, diameter) or not leg.path.sweeps(tree.center, diameter)
  })
}

// A gateway is shorter than the mower is wide, and crosses the outline nowhere but at the gate.
fn is_gateway(path: Segment, yard: Lawn, width: Width) -> Bool {
  path.from.covers(path.to, 2 * width) and geometry.edges(yard.outline).all(edge => {
    edge.sweeps(yard.gate, 2) or not path.crosses(edge)  // The gate was rounded to a millimeter.
  })
}

// Whether the mower can drive straight in from the gate to this spot on the lawn.
pub fn can_enter_at(spot: Point, yard: Lawn, width: Width) -> Bool {
  var way_in = Route(yard.gate)
  way_in.drive_to(spot, :gateway)
  is_gateway(Segment { from: yard.gate, to: spot }, yard, width)
    and yard.obstacles().all(obstacle => keeps_out(way_in, obstacle, width))
}

// An unbroken route that starts outside a shape, and never meets its edge, stays outside it.
fn keeps_out(route: Route, obstacle: Outline, width: Width) -> Bool {
  claim if result { deck_stays(route.legs, false, obstacle, width) }

  proof never_changes_side(route.legs, route.start, obstacle, width)
  not geometry.encloses(obstacle, route.start) and keeps_off(route.legs, obstacle, width)
}

fn keeps_off(legs: [Leg], outline: Outline, width: Width) -> Bool {
  claim if result {
    every leg in legs { stays_clear_of_all(leg.path, outline, width) }
  }

  bounds = Bounds.around(outline)
  edges = geometry.edges(outline)
  prove every leg in legs {
    if is_far(leg.path, bounds, width) { stays_clear_of_all(leg.path, outline, width) }
  } by {
    far_is_clear(leg.path, outline, bounds, width)
  }

  nearby = bounds.grown(width)
  legs.all(leg => {
    not Bounds.around([leg.path.from, leg.path.to]).overlaps(nearby)
      or edges.all(edge => is_far_from(leg.path, edge, width) or not leg.path.hits(edge, width))
  })
}

// A quick test, which spares the exact one for nearly every pair on a large lawn.
fn is_far_from(path: Segment, edge: Segment, diameter: Int) -> Bool {
  claim if result and diameter > 0 { exact.stays_clear(path, edge, diameter) }

  bounds = Bounds.around([edge.from, edge.to])
  proof {
    if diameter > 0 and is_far(path, bounds, diameter) {
      far_from_side(path, edge, bounds, diameter)
    }
  }

  not Bounds.around([path.from, path.to]).overlaps(bounds.grown(diameter))
}
