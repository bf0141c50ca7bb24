// Picks the stretch of lawn that's mowed. A stretch is some patches that have room for the mower's
// center, and are joined to each other but to no others.
import ./clearances
import ./contours { Contour }
import ./geometry { Segment }
import ./lawn { Lawn, Width }
import ./patches { Grid, Patches }
import ./safety

// The outer border comes first. `reachable_patches` counts the grass in the deck's reach, so it's
// the same from every gate on the stretch.
pub data Stretch { borders: List<Contour>, reachable_patches: Int }

// Returns the best of those that the gate opens onto, if there are any. `measured` has each patch's
// clearance.
pub fn at_gate(yard: Lawn, ground: Patches, measured: [u16], width: Width) -> Stretch? {
  level = clearances.of_laps(width)
  is_roomy = List.filled_by(ground.grid.patch_count(), i => {
    ground.surfaces[i] is not :off_limits and measured[i] >= level
  })

  var marked = marked_at_gate(is_roomy, ground.grid, yard, width)

  // With paving, a roomy stretch may have no grass at all, so they're compared by the grass in
  // reach. Without it, all the room is grass, and counting that spares tracing every stretch. The
  // two can disagree, since a long, narrow stretch has much grass and little room, so NOTES.md says
  // which is used when. A lone stretch wins by either, and gets the cheaper.
  goes_by_room = marked.size == 1 or yard.paving.is_empty()
  best = try marked.find_max_by(marks => {
    if goes_by_room {
      marks.count(is_marked => is_marked)
    } else {
      survey(marks, ground, measured, width).reachable_patches
    }
  })

  survey(marked.swap_remove(best), ground, measured, width)
}

// Marks each stretch of roomy patches that the gate opens onto.
fn marked_at_gate(
  take is_roomy: List<Bool>,
  grid: Grid,
  yard: Lawn,
  width: Width,
) -> List<List<Bool>> {
  var stretches = List<List<Bool>>()
  grid.each_near(Segment { from: yard.gate, to: yard.gate }, width, (patch, center) => {
    if is_roomy[patch] and safety.can_enter_at(center, yard, width) {
      stretches.push(remove_stretch(edit is_roomy, patch, grid.columns))
    }
  })

  stretches
}

// Unmarks the patches that join `seed` by sides or corners, and returns marks for just those. A
// roomy patch is never on the border of the grid, so it has all eight neighbors.
fn remove_stretch(edit is_roomy: [Bool], seed: Int, columns: Int) -> List<Bool> {
  var stretch = List.filled(is_roomy.size, false), waiting = Deque<Int>()
  is_roomy[seed] = false
  waiting.push_back(seed)
  while waiting.pop_front() is some(patch) {
    stretch[patch] = true
    for middle in [patch - columns, patch, patch + columns] {
      for neighbor in middle - 1..=middle + 1 {
        if replace(edit is_roomy[neighbor], false) { waiting.push_back(neighbor) }
      }
    }
  }

  stretch
}

fn survey(take marks: List<Bool>, ground: Patches, measured: [u16], width: Width) -> Stretch {
  borders = contours.trace(marks, ground.grid, measured, clearances.of_laps(width))

  // The grass beside the stretch counts too, since all of it may be in a verge that's not roomy.
  for side in borders.flat_map(border => geometry.edges(border)) {
    ground.grid.each_near(side, width / 2 + 1, (patch, center) => {
      if not marks[patch] and side.sweeps(center, width) { marks[patch] = true }
    })
  }

  var reachable_patches = 0
  for patch, surface in ground.surfaces {
    if surface is :grass and marks[patch] { reachable_patches += 1 }
  }

  Stretch { borders, reachable_patches }
}
