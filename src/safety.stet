// Decides whether a route may be driven. It knows nothing of how routes are planned, and its
// arithmetic is exact.
import ./geometry { Bounds, Outline }
import ./lawn { Lawn, Width }
import ./route { Leg, Route }

// The deck never goes over a bed or a tree. It stays inside the lawn's outline too, apart from the
// first and last legs, which are the gateway and are no longer than the mower is wide.
pub fn is_safe(route: Route, yard: Lawn, width: Width) -> Bool {
  legs = route.legs
  if legs.size < 3 { return false }

  inner = legs[1..legs.size - 1]
  is_gateway(legs[0], width)
    and is_gateway(legs[legs.size - 1], width)
    and geometry.encloses(yard.outline, inner[0].path.from)
    and keeps_off(inner, yard.outline, width)
    and yard.obstacles().all(obstacle => keeps_out(route, obstacle, width))
}

fn is_gateway(leg: Leg, width: Width) -> Bool { leg.path.from.covers(leg.path.to, 2 * width) }

// An unbroken route that starts outside a shape, and never meets its edge, stays outside it.
pub fn keeps_out(route: Route, obstacle: Outline, width: Width) -> Bool {
  not geometry.encloses(obstacle, route.start) and keeps_off(route.legs, obstacle, width)
}

fn keeps_off(legs: [Leg], outline: Outline, width: Width) -> Bool {
  nearby = Bounds.around(outline).grown(width)
  edges = geometry.edges(outline)
  legs.all(leg => {
    not Bounds.around([leg.path.from, leg.path.to]).overlaps(nearby)
      or edges.all(edge => not leg.path.hits(edge, width))
  })
}
