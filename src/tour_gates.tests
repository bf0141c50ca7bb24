// Where a route can get in at the gate.
import vectors { vec2 }
import ./geometry { Point }
import ./lawn { Lawn, Width }
import ./samples { is_near, lawn_of }
import ./tour { expect_good_route, tour_of }

// A model of the gate, which looks for a way in with room to spare. That's a straight leg, of at
// most 0.9 widths, to a spot on the lawn that's 0.65 widths from every edge. On the way it keeps
// 0.55 widths from beds and trees, and half as far from the lawn's sides as it has come.
pub fn has_room_at_gate(yard: Lawn, width: Width) -> Bool {
  size = F64(width)
  obstacles = yard.obstacles()
  borders = obstacles.flat_map(obstacle => geometry.edges(obstacle))
  sides = geometry.edges(yard.outline)
  if obstacles.any(obstacle => samples.is_surrounded(yard.gate, obstacle)) { return false }

  for degrees in 0..360 by 5 {
    angle = F64(degrees).to_radians()
    way = List.filled_by(19, i => {
      Point.nearest_to(yard.gate.vector() + vec2(angle.cos(), angle.sin()) * (size * F64(i) / 20))
    })

    for spot in way {
      if is_near(borders, spot, 0.55 * size) { break }
      if is_near(sides, spot, spot.distance(yard.gate) / 2) { break }
      if not is_near(sides, spot, 0.65 * size)
          and not is_near(borders, spot, 0.65 * size)
          and samples.is_surrounded(spot, yard.outline) {
        return true
      }
    }
  }

  false
}

test "all the awkward lawns can be drawn, and most can be entered" {
  var roomy = 0, planned = 0
  for seed in 0..50 {
    yard = lawn_of(samples.awkward_drawing(u64(seed)))
    if has_room_at_gate(yard, 500) { roomy += 1 }
    _ = tour_of(yard, 0) catch _ { continue }
    planned += 1
  }

  expect planned >= 35
  expect roomy >= 35  // Otherwise the model would excuse most refusals.
}

test "if the gate opens onto two stretches of lawn, the larger is mowed" {
  east = each(1, -1)
  (near, far) = (-2 * east, 4 * east)
  yard = lawn_of("lawn 0,0 {near},-2 {near},2 0,0.001 {far},4 {far},-4\ngate 0,0")
  expect tour_of(yard, 0).route.legs.all(leg => leg.path.to.x * east >= 0)
  expect_good_route(yard, 0, 500)
}
