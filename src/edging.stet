// Finds the edging laps: one around the inside of the lawn, and one around each island of beds and
// trees. They bound all the ground that the mower's center can reach from the gate.
//
// A lap is a contour of the patches' clearance. So shapes that overlap, or leave too little room
// between them, need no special handling.
import ./clearances
import ./contours { Contour }
import ./geometry { Point }
import ./lawn { Lawn, Width }
import ./safety

// A closed loop, with the open lawn on its left.
pub type Lap = List<Point>

// Returns a lap for each of a stretch's borders. The first is the outer one, and starts where the
// gateway meets it. It's none if no gateway does.
pub fn laps_along(take borders: List<Contour>, yard: Lawn, width: Width) -> List<Lap>? {
  outer = borders[0]
  entry = try entry_on(outer, yard, width)
  borders[0] = outer[entry..] + outer[..entry]
  max_error = clearances.to_spare(clearances.of_laps(width), width)
  borders.map(border => contours.simplified(border, max_error))
}

fn entry_on(outer: Contour, yard: Lawn, width: Width) -> Int? {
  var nearby = List<Int>()
  for i, point in outer {
    if yard.gate.covers(point, 2 * width) { nearby.push(i) }
  }

  nearby.sort_by(i => outer[i].distance(yard.gate))
  nearby[try nearby.find_where(i => safety.can_enter_at(outer[i], yard, width))]
}
