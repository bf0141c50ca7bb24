// Traces the lines along which the patches' clearance is at some level.
import ./geometry { Point, Segment }
import ./patches { Grid }

// A closed loop, with the ground that has more clearance on its left.
pub type Contour = List<Point>

// Marching squares: walks around each border between reached patches and others. The scan starts in
// the south, so it meets the outer border first.
pub fn trace(is_reached: [Bool], grid: Grid, clearances: [u16], level: Int) -> List<Contour> {
  compass = [1, grid.columns, -1, -grid.columns]  // East, north, west and south.
  var contours = List<Contour>(), traced_east = Set<Int>()
  for start, is_inside in is_reached {
    if not is_inside or is_reached[start + 1] or traced_east.has(start) { continue }

    var contour = List<Point>(), patch = start, side = 0
    loop {
      if side == 0 { traced_east.add(patch) }
      outside = patch + compass[side]
      (high, low) = (Int(clearances[patch]), Int(clearances[outside]))
      share = F64(high - level) / F64(high - low)
      position = grid.center(patch).vector().mix(grid.center(outside).vector(), share)
      contour.push(Point.nearest_to(position))

      ahead = compass[(side + 1) % 4]
      if is_reached[outside + ahead] {
        patch = outside + ahead
        side = (side + 3) % 4
      } else if is_reached[patch + ahead] {
        patch += ahead
      } else {
        side = (side + 1) % 4
      }

      if patch == start and side == 0 { break }
    }

    contours.push(contour)
  }

  contours
}

// Douglas-Peucker simplification, which keeps the first point.
pub fn simplified(contour: Contour, max_error: F64) -> Contour {
  points = contour + [contour[0]]
  var kept = Contour(), from = 0, ends: List<Int> = [contour.size]
  while ends.last() is some(to) {
    chord = Segment { from: points[from], to: points[to] }
    between = points[from + 1..to]
    if between.find_max_by(point => chord.distance(point)) is some(farthest)
        and chord.distance(between[farthest]) > max_error {
      ends.push(from + 1 + farthest)
    } else {
      kept.push(chord.from)
      from = to
      ends.truncate(ends.size - 1)
    }
  }

  kept
}
