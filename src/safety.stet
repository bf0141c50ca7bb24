// Decides whether a route may be driven. It knows nothing of how routes are planned, and its
// arithmetic is exact.
import ./geometry { Bounds, Outline, Point, Segment }
import ./lawn { Lawn, Width }
import ./route { Leg, Route }

// The deck never goes over a bed or a tree. It stays inside the lawn's outline too, apart from the
// first and last legs, which are the gateway.
pub fn is_safe(route: Route, yard: Lawn, width: Width) -> Bool {
  legs = route.legs
  if legs.size < 2 { return false }

  is_gateway(legs[0].path, yard, width)
    and is_gateway(legs[legs.size - 1].path, yard, width)
    and geometry.encloses(yard.outline, legs[0].path.to)
    and keeps_off(legs[1..legs.size - 1], yard.outline, width)
    and yard.obstacles().all(obstacle => keeps_out(route, obstacle, width))
}

// A gateway is shorter than the mower is wide, and crosses the outline nowhere but at the gate.
fn is_gateway(path: Segment, yard: Lawn, width: Width) -> Bool {
  path.from.covers(path.to, 2 * width) and geometry.edges(yard.outline).all(edge => {
    edge.sweeps(yard.gate, 2) or not path.crosses(edge)  // The gate was rounded to a millimeter.
  })
}

// Whether the mower can drive straight in from the gate to this spot on the lawn.
pub fn can_enter_at(spot: Point, yard: Lawn, width: Width) -> Bool {
  var way_in = Route(yard.gate)
  way_in.drive_to(spot, :gateway)
  is_gateway(Segment { from: yard.gate, to: spot }, yard, width)
    and yard.obstacles().all(obstacle => keeps_out(way_in, obstacle, width))
}

// An unbroken route that starts outside a shape, and never meets its edge, stays outside it.
fn keeps_out(route: Route, obstacle: Outline, width: Width) -> Bool {
  not geometry.encloses(obstacle, route.start) and keeps_off(route.legs, obstacle, width)
}

fn keeps_off(legs: [Leg], outline: Outline, width: Width) -> Bool {
  nearby = Bounds.around(outline).grown(width)
  edges = geometry.edges(outline)
  legs.all(leg => {
    not Bounds.around([leg.path.from, leg.path.to]).overlaps(nearby)
      or edges.all(edge => not leg.path.hits(edge, width))
  })
}
