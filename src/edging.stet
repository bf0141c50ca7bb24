// Finds the edging laps: one around the inside of the lawn, and one around each island of beds and
// trees. They bound all the ground that the mower's center can reach from the gate.
//
// A lap is a contour of the patches' clearance, which is their distance from the nearest edge. So
// shapes that overlap, or leave too little room between them, need no special handling.
import ./clearances
import ./contours
import ./geometry { Point, Segment }
import ./lawn { Lawn, Width }
import ./patches { Grid, Patches, Surface }
import ./safety

// A closed loop, with the open lawn on its left.
pub type Lap = List<Point>

// The first lap is the outer one, and starts where the gateway meets it.
pub type Edging {
  pub readonly laps: List<Lap>,
  pub readonly reachable_grass: Int,  // In patches. It's the same from every gate on a stretch.
  grid: Grid,
  pub readonly clearances: List<u16>,
  width: Width,
}

pub data GateBlocked {}

pub fn find(yard: Lawn, ground: Patches, width: Width) -> Edging {
  grid = ground.grid
  measured = clearances.measure(yard, grid, width)
  level = clearances.of_laps(width)
  is_roomy = List.filled_by(grid.patch_count(), i => {
    ground.surfaces[i] is not :off_limits and measured[i] >= level
  })

  var stretches = stretches_at_gate(is_roomy, grid, yard, width)
  best = stretches.find_max_by(stretch => {
    if stretches.size == 1 or yard.paving.is_empty() {
      stretch.count(is_reached => is_reached)
    } else {
      grass_in_reach(stretch, contours.trace(stretch, grid, measured, level), ground, width)
    }
  }) else fail GateBlocked {}

  mowed = stretches.swap_remove(best)
  var borders = contours.trace(mowed, grid, measured, level)
  reachable_grass = grass_in_reach(mowed, borders, ground, width)
  outer = borders[0]
  entry = entry_on(outer, yard, width) else fail GateBlocked {}
  borders[0] = outer[entry..] + outer[..entry]
  laps = borders.map(border => contours.simplified(border, clearances.to_spare(level, width)))
  Edging { laps, reachable_grass, grid, clearances: measured, width }
}

// Whether the laps leave any of this surface that a pass along `path` would go over, or come within
// `margin` of. They cut up to a width from every edge, and the extra patch here allows for the
// ground between patches' centers.
pub fn Edging.leaves(
  self,
  surface: Surface,
  path: Segment,
  ground: Patches,
  margin: Int = 0,
) -> Bool {
  step = @grid.step
  var is_left = false
  @grid.each_near(path, @width / 2 + step + margin, (patch, center) => {
    if not is_left
        and @clearances[patch] >= @width - step
        and ground.surfaces[patch] == surface
        and path.sweeps(center, @width + 2 * (step + margin)) {
      is_left = true
    }
  })

  is_left
}

// Marks each stretch of roomy patches that the gate opens onto.
fn stretches_at_gate(
  take is_roomy: List<Bool>,
  grid: Grid,
  yard: Lawn,
  width: Width,
) -> List<List<Bool>> {
  var stretches = List<List<Bool>>()
  grid.each_near(Segment { from: yard.gate, to: yard.gate }, width, (patch, center) => {
    if is_roomy[patch] and safety.can_enter_at(center, yard, width) {
      stretches.push(remove_stretch(edit is_roomy, patch, grid.columns))
    }
  })

  stretches
}

// Counts the grass beside the stretch too, since all of it may be in a verge that's not roomy.
fn grass_in_reach(
  take is_in_reach: List<Bool>,
  borders: [Lap],
  ground: Patches,
  width: Width,
) -> Int {
  for side in borders.flat_map(border => geometry.edges(border)) {
    ground.grid.each_near(side, width / 2 + 1, (patch, center) => {
      if not is_in_reach[patch] and side.sweeps(center, width) { is_in_reach[patch] = true }
    })
  }

  var count = 0
  for patch, surface in ground.surfaces {
    if surface is :grass and is_in_reach[patch] { count += 1 }
  }

  count
}

// Unmarks the patches that join `seed` by sides or corners, and returns marks for just those. A
// roomy patch is never on the border of the grid, so it has all eight neighbors.
fn remove_stretch(edit is_roomy: [Bool], seed: Int, columns: Int) -> List<Bool> {
  var stretch = List.filled(is_roomy.size, false), waiting = Deque<Int>()
  is_roomy[seed] = false
  waiting.push_back(seed)
  while waiting.pop_front() is some(patch) {
    stretch[patch] = true
    for middle in [patch - columns, patch, patch + columns] {
      for neighbor in middle - 1..=middle + 1 {
        if replace(edit is_roomy[neighbor], false) { waiting.push_back(neighbor) }
      }
    }
  }

  stretch
}

fn entry_on(outer: Lap, yard: Lawn, width: Width) -> Int? {
  var nearby = List<Int>()
  for i, point in outer {
    if yard.gate.covers(point, 2 * width) { nearby.push(i) }
  }

  nearby.sort_by(i => outer[i].distance(yard.gate))
  nearby[try nearby.find_where(i => safety.can_enter_at(outer[i], yard, width))]
}
