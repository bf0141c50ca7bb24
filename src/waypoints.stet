// The places at which a short way over paving may turn. They line the edges of the paving that has
// room for the mower, and dot the open parts, so that a way needs only short hops between them.
import vectors { Vec2, vec2 }
import ./clearances
import ./contours { Contour }
import ./geometry { Bounds, Point, Segment }
import ./lawn { Lawn, Width }
import ./patches { Grid, Patches }

// `along` is the heading of the edge that it's on, or zero in the open.
pub data Waypoint { point: Point, along: Vec2<F64> = vec2(0.0, 0.0) }

// Each cell of a coarse grid lists the waypoints in it.
pub type Waypoints { grid: Grid, cells: List<List<Waypoint>>, width: Width }

// In widths. A hop can go three spacings ahead and one aside, so a way in the open is at most 1.3%
// longer than a straight line.
const spacing = 3
const longest_hop = 10

// `measured` has each patch's clearance.
pub fn Waypoints.new(yard: Lawn, ground: Patches, measured: [u16], width: Width) -> Waypoints {
  area = Bounds.around(yard.outline)
  grid = Grid.over(area, spacing * width)
  var cells = List.filled(grid.patch_count(), List<Waypoint>())
  for cell in 0..cells.size {
    if ground.at(grid.center(cell)) is :paving {
      cells[cell].push(Waypoint { point: grid.center(cell) })
    }
  }

  borders = if yard.paving.is_empty() { [] } else { paved_borders(ground, measured, width) }
  for waypoint in borders.flat_map(border => lining(border, grid.step)) {
    (east, north) = (waypoint.point.x - area.low.x, waypoint.point.y - area.low.y)
    cells[north / grid.step * grid.columns + east / grid.step].push(waypoint)
  }

  Waypoints { grid, cells, width }
}

pub fn Waypoints.reach(self) -> Int { longest_hop * @width }

// Returns loops around all the paving on which the mower keeps clear of the grass as well as the
// edges. They're a little further out than the laps, which lets them have fewer corners, and still
// pass through any gap of 1.2 widths.
fn paved_borders(ground: Patches, measured: [u16], width: Width) -> List<Contour> {
  level = max(clearances.of_laps(width), 55 * width / 100)
  room = room_on_paving(measured, ground, level / ground.grid.step + 2)
  contours.trace(room.map(clearance => clearance >= level), ground.grid, room, level)
    .map(contour => contours.simplified(contour, clearances.to_spare(level, width)))
}

// Lowers the clearances to the distance from any grass within `count` patches, and off paving to 0.
fn room_on_paving(take room: List<u16>, ground: Patches, count: Int) -> List<u16> {
  Grid { step, columns, rows, .. } = ground.grid
  for patch, surface in ground.surfaces {
    if surface is not :paving { room[patch] = 0 }
    if surface is not :grass { continue }

    // A side of this patch that has more grass is left to that, which is nearer.
    (west, east) = (spread(patch - 1, ground, count), spread(patch + 1, ground, count))
    (south, north) =
      (spread(patch - columns, ground, count), spread(patch + columns, ground, count))
    if west + east + south + north == 0 { continue }

    (row, column) = (patch / columns, patch % columns)
    for up in -min(south, row)..=min(north, rows - 1 - row) {
      for right in -min(west, column)..=min(east, columns - 1 - column) {
        edit near = room[patch + up * columns + right]
        squared = step * step * (up * up + right * right)
        if squared < Int(near) * near { near = u16(squared.isqrt()) }
      }
    }
  }

  room
}

fn spread(toward: Int, ground: Patches, count: Int) -> Int {
  if ground.surfaces.get(toward) == :grass { 0 } else { count }
}

// There's one at each corner that juts into the paving, and enough others to leave no long gap.
fn lining(border: [Point], apart: Int) -> List<Waypoint> {
  sides = geometry.edges(border)
  var found = List<Waypoint>(), before = sides[sides.size - 1].vector().normalize_or_zero()
  for side in sides {
    along = side.vector().normalize_or_zero()
    is_needless = before.cross(along) > 0
      and found.last() is some(last)
      and last.point.distance(side.to) < F64(apart)
    if not is_needless {
      found.push(Waypoint { point: side.from, along: (before + along).normalize_or_zero() })
    }

    for distance in apart..geometry.nearest_int(side.length()) by apart {
      found.push(Waypoint { point: side.point_at(F64(distance)), along })
    }

    before = along
  }

  found
}

// Visits the waypoints that are worth a hop from this one, which may or may not be open. A short
// way only ever grazes an edge, once it has taken a small step to get onto it.
pub fn Waypoints.each_hop(self, from: Waypoint, visit: fn(Waypoint)) {
  here = Segment { from: from.point, to: from.point }
  @grid.each_near(here, @reach() + @grid.step / 2 + 1, (cell, _) => {
    for to in @cells[cell] {
      hop = to.point.vector() - from.point.vector()
      longest = if from.is_grazed_by(hop) and to.is_grazed_by(hop) { @reach() } else { @width }
      if hop.length_squared() <= F64(longest * longest) { visit(to) }
    }
  })
}

// Whether the hop is within 30° of its edge.
fn Waypoint.is_grazed_by(self, hop: Vec2<F64>) -> Bool {
  aside = hop.cross(@along)
  4 * aside * aside <= hop.length_squared()
}
