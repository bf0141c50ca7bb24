// Finds the edging laps: one around the inside of the lawn, and one around each island of beds and
// trees. They bound all the ground that the mower's center can reach from the gate.
//
// A lap is a contour of the patches' clearance, which is their distance from the nearest edge. So
// shapes that overlap, or leave too little room between them, need no special handling.
import ./geometry { Point, Segment }
import ./lawn { Lawn, Width }
import ./patches { Grid, Patches, Surface }
import ./safety

// A closed loop, with the open lawn on its left.
pub type Lap = List<Point>

// The first lap is the outer one, and starts where the gateway meets it.
pub type Edging {
  pub readonly laps: List<Lap>,
  pub readonly reachable_grass: Int,  // In patches. It's the same from every gate on a stretch.
  grid: Grid,
  clearances: List<u16>,
  width: Width,
}

pub data GateBlocked {}

// How far a lap may stray from the contour, to have fewer corners.
fn tolerance(width: Width) -> Int { width / 100 }

// The clearance that laps follow. Between patches a tenth of a width apart, the true clearance can
// be up to 1/200 of a width below the estimate. Rounding to millimeters can take up to 3 more.
fn lap_clearance(width: Width) -> Int { width / 2 + width / 200 + tolerance(width) + 4 }

pub fn find(yard: Lawn, ground: Patches, width: Width) -> Edging {
  grid = ground.grid
  clearances = measure_clearances(yard, grid, width)
  level = lap_clearance(width)
  is_roomy = List.filled_by(grid.patch_count(), i => {
    ground.surfaces[i] is not :off_limits and clearances[i] >= level
  })

  var stretches = stretches_at_gate(is_roomy, grid, yard, width)
  best = stretches.find_max_by(stretch => {
    if stretches.size == 1 or yard.paving.is_empty() {
      stretch.count(is_reached => is_reached)
    } else {
      grass_in_reach(stretch, trace_contours(stretch, grid, clearances, level), ground, width)
    }
  }) else fail GateBlocked {}

  mowed = stretches.swap_remove(best)
  var contours = trace_contours(mowed, grid, clearances, level)
  reachable_grass = grass_in_reach(mowed, contours, ground, width)
  outer = contours[0]
  entry = entry_on(outer, yard, width) else fail GateBlocked {}
  contours[0] = outer[entry..] + outer[..entry]
  laps = contours.map(contour => simplified(contour, F64(tolerance(width))))
  Edging { laps, reachable_grass, grid, clearances, width }
}

// Whether the laps leave any of this surface that a pass along `path` would go over, or come within
// `margin` of. They cut up to a width from every edge, and the extra patch here allows for the
// ground between patches' centers.
pub fn Edging.leaves(
  self,
  surface: Surface,
  path: Segment,
  ground: Patches,
  margin: Int = 0,
) -> Bool {
  step = @grid.step
  var is_left = false
  @grid.each_near(path, @width / 2 + step + margin, (patch, center) => {
    if not is_left
        and @clearances[patch] >= @width - step
        and ground.surfaces[patch] == surface
        and path.sweeps(center, @width + 2 * (step + margin)) {
      is_left = true
    }
  })

  is_left
}

// Returns loops around all the paving on which the mower keeps clear of the grass as well as the
// edges. They're a little further out than the laps, which lets them have fewer corners, and still
// pass through any gap of 1.2 widths.
pub fn Edging.paved_borders(self, ground: Patches) -> List<Lap> {
  level = max(lap_clearance(@width), 55 * @width / 100)
  room = room_on_paving(@clearances, ground, level / @grid.step + 2)
  max_error = F64(tolerance(@width) + level - lap_clearance(@width))
  trace_contours(room.map(clearance => clearance >= level), @grid, room, level)
    .map(contour => simplified(contour, max_error))
}

// Lowers the clearances to the distance from any grass within `count` patches, and off paving to 0.
fn room_on_paving(take room: List<u16>, ground: Patches, count: Int) -> List<u16> {
  Grid { step, columns, rows, .. } = ground.grid
  for patch, surface in ground.surfaces {
    if surface is not :paving { room[patch] = 0 }
    if surface is not :grass { continue }

    // A side of this patch that has more grass is left to that, which is nearer.
    (west, east) = (spread(patch - 1, ground, count), spread(patch + 1, ground, count))
    (south, north) =
      (spread(patch - columns, ground, count), spread(patch + columns, ground, count))
    if west + east + south + north == 0 { continue }

    (row, column) = (patch / columns, patch % columns)
    for up in -min(south, row)..=min(north, rows - 1 - row) {
      for right in -min(west, column)..=min(east, columns - 1 - column) {
        edit near = room[patch + up * columns + right]
        squared = step * step * (up * up + right * right)
        if squared < Int(near) * near { near = u16(squared.isqrt()) }
      }
    }
  }

  room
}

fn spread(toward: Int, ground: Patches, count: Int) -> Int {
  if ground.surfaces.get(toward) == :grass { 0 } else { count }
}

// Rounds down, and only measures as far as one width.
fn measure_clearances(yard: Lawn, grid: Grid, width: Width) -> List<u16> {
  var clearances = List.filled(grid.patch_count(), u16(width))
  for outline in yard.obstacles() + [yard.outline] {
    for edge in geometry.edges(outline) {
      grid.each_near(edge, width, (patch, center) => {
        distance = geometry.nearest_int(edge.distance(center).floor())
        if distance < clearances[patch] { clearances[patch] = u16(distance) }
      })
    }
  }

  clearances
}

// Marks each stretch of roomy patches that the gate opens onto.
fn stretches_at_gate(
  take is_roomy: List<Bool>,
  grid: Grid,
  yard: Lawn,
  width: Width,
) -> List<List<Bool>> {
  var stretches = List<List<Bool>>()
  grid.each_near(Segment { from: yard.gate, to: yard.gate }, width, (patch, center) => {
    if is_roomy[patch] and safety.can_enter_at(center, yard, width) {
      stretches.push(remove_stretch(edit is_roomy, patch, grid.columns))
    }
  })

  stretches
}

// Counts the grass beside the stretch too, since all of it may be in a verge that's not roomy.
fn grass_in_reach(
  take is_in_reach: List<Bool>,
  contours: [Lap],
  ground: Patches,
  width: Width,
) -> Int {
  for side in contours.flat_map(contour => geometry.edges(contour)) {
    ground.grid.each_near(side, width / 2 + 1, (patch, center) => {
      if not is_in_reach[patch] and side.sweeps(center, width) { is_in_reach[patch] = true }
    })
  }

  var count = 0
  for patch, surface in ground.surfaces {
    if surface is :grass and is_in_reach[patch] { count += 1 }
  }

  count
}

// Unmarks the patches that join `seed` by sides or corners, and returns marks for just those. A
// roomy patch is never on the border of the grid, so it has all eight neighbors.
fn remove_stretch(edit is_roomy: [Bool], seed: Int, columns: Int) -> List<Bool> {
  var stretch = List.filled(is_roomy.size, false), waiting = Deque<Int>()
  is_roomy[seed] = false
  waiting.push_back(seed)
  while waiting.pop_front() is some(patch) {
    stretch[patch] = true
    for middle in [patch - columns, patch, patch + columns] {
      for neighbor in middle - 1..=middle + 1 {
        if replace(edit is_roomy[neighbor], false) { waiting.push_back(neighbor) }
      }
    }
  }

  stretch
}

// Marching squares: walks around each border between reached patches and others. The scan starts in
// the south, so it meets the outer border first.
fn trace_contours(is_reached: [Bool], grid: Grid, clearances: [u16], level: Int) -> List<Lap> {
  compass = [1, grid.columns, -1, -grid.columns]  // East, north, west and south.
  var contours = List<Lap>(), traced_east = Set<Int>()
  for start, is_inside in is_reached {
    if not is_inside or is_reached[start + 1] or traced_east.has(start) { continue }

    var contour = List<Point>(), patch = start, side = 0
    loop {
      if side == 0 { traced_east.add(patch) }
      outside = patch + compass[side]
      (high, low) = (Int(clearances[patch]), Int(clearances[outside]))
      share = F64(high - level) / F64(high - low)
      crossing = grid.center(patch).vector().mix(grid.center(outside).vector(), share)
      contour.push(Point.nearest_to(crossing))

      ahead = compass[(side + 1) % 4]
      if is_reached[outside + ahead] {
        patch = outside + ahead
        side = (side + 3) % 4
      } else if is_reached[patch + ahead] {
        patch += ahead
      } else {
        side = (side + 1) % 4
      }

      if patch == start and side == 0 { break }
    }

    contours.push(contour)
  }

  contours
}

fn entry_on(outer: Lap, yard: Lawn, width: Width) -> Int? {
  var nearby = List<Int>()
  for i, point in outer {
    if yard.gate.covers(point, 2 * width) { nearby.push(i) }
  }

  nearby.sort_by(i => outer[i].distance(yard.gate))
  nearby[try nearby.find_where(i => safety.can_enter_at(outer[i], yard, width))]
}

// Douglas-Peucker simplification, which keeps the first point.
fn simplified(contour: Lap, max_error: F64) -> Lap {
  points = contour + [contour[0]]
  var lap = Lap(), from = 0, ends: List<Int> = [contour.size]
  while ends.last() is some(to) {
    chord = Segment { from: points[from], to: points[to] }
    between = points[from + 1..to]
    if between.find_max_by(point => chord.distance(point)) is some(farthest)
        and chord.distance(between[farthest]) > max_error {
      ends.push(from + 1 + farthest)
    } else {
      lap.push(chord.from)
      from = to
      ends.truncate(ends.size - 1)
    }
  }

  lap
}
