// A patch's clearance is its distance from the nearest edge of the lawn, a bed or a tree. It says
// where there's room for the mower, however the shapes overlap.
import ./geometry
import ./lawn { Lawn, Width }
import ./patches { Grid }

// The least that keeps the deck off the edges. Between patches a tenth of a width apart, the true
// clearance can be up to 1/200 of a width below the estimate. Rounding to millimeters can take up
// to 3 more.
fn least(width: Width) -> Int { width / 2 + width / 200 + 4 }

// The clearance that laps follow. The extra hundredth of a width lets them have fewer corners.
pub fn of_laps(width: Width) -> Int { least(width) + width / 100 }

// How far the mower may stray from a contour at this level.
pub fn to_spare(level: Int, width: Width) -> F64 { F64(level - least(width)) }

// Rounds down, and only measures as far as one width.
pub fn measure(yard: Lawn, grid: Grid, width: Width) -> List<u16> {
  var clearances = List.filled(grid.patch_count(), u16(width))
  for outline in yard.obstacles() + [yard.outline] {
    for edge in geometry.edges(outline) {
      grid.each_near(edge, width, (patch, center) => {
        distance = geometry.nearest_int(edge.distance(center).floor())
        if distance < clearances[patch] { clearances[patch] = u16(distance) }
      })
    }
  }

  clearances
}
