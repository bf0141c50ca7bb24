// What's worked out once about a lawn, and is the same in every direction.
import ./clearances
import ./edging { Lap }
import ./geometry { Point, Segment }
import ./lawn { Lawn, Width }
import ./patches { Patches, Surface }
import ./paving { Paving }
import ./runs { Arc, Round }
import ./stretches
import ./stripes { Stop }
import ./walls { Walls }
import ./waypoints { Waypoints }

pub data Site {
  gate: Point,
  width: Width,
  ground: Patches,
  clearances: List<u16>,   // One for each patch.
  reachable_patches: Int,  // The grass on the stretch of lawn that's mowed.
  laps: List<Lap>,
  rounds: List<Round>,  // One for each lap.
  paved: Paving,
  walls: Walls,
  waypoints: Waypoints,
}

pub data GateBlocked {}

pub fn Site.new(yard: Lawn, width: Width) -> Site {
  ground = patches.sample(yard, width)
  measured = clearances.measure(yard, ground.grid, width)
  mowed = stretches.at_gate(yard, ground, measured, width) else fail GateBlocked {}
  laps = edging.laps_along(take mowed.borders, yard, width) else fail GateBlocked {}
  paved = Paving(yard)
  rounds = List.filled_by(laps.size, lap => runs.of_lap(lap, laps[lap], ground, paved, width))
  (walls, waypoints) = (Walls(yard, width), Waypoints(yard, ground, measured, width))
  Site {
    gate: yard.gate,
    width,
    ground,
    clearances: measured,
    reachable_patches: mowed.reachable_patches,
    laps,
    rounds,
    paved,
    walls,
    waypoints,
  }
}

// Where the gateway meets the outer lap.
pub fn Site.entry(self) -> Stop { Stop { lap: 0, corner: 0, point: @laps[0][0] } }

pub fn Site.arcs(self) -> List<Arc> {
  @rounds.flat_map(round => if round is :arcs(arcs) { arcs } else { [] })
}

pub fn Site.arc_ends(self) -> List<Stop> { @arcs().flat_map(arc => [arc.from, arc.to]) }

// Corners of the laps where they aren't driven, about a width apart, and at both ends of each long
// side. A short way over paving bends at such places, and a row may not pass by them.
pub fn Site.paved_corners(self) -> List<Stop> {
  var found = List<Stop>()
  for lap, corners in @laps {
    var last = corners[0]
    for corner, side in geometry.edges(corners) {
      if corner > 0 and last.covers(side.to, 2 * @width) { continue }

      last = side.from
      stop = Stop { lap, corner, point: side.from }
      if not @is_edged_at(stop) { found.push(stop) }
    }
  }

  found
}

// Whether the stop is on a lap that's driven just ahead of it.
pub fn Site.is_edged_at(self, stop: Stop) -> Bool {
  stop.lap is some(lap) and @rounds[lap].is_driven_from(stop, @laps[lap])
}

// Whether the laps miss any of this surface that a pass along `path` would go over, or come within
// `margin` of. They cut up to a width from every edge, and the extra patch here allows for the
// ground between patches' centers.
pub fn Site.laps_miss(self, surface: Surface, path: Segment, margin: Int = 0) -> Bool {
  step = @ground.grid.step
  var is_missed = false
  @ground.grid.each_near(path, @width / 2 + step + margin, (patch, center) => {
    if not is_missed
        and @clearances[patch] >= @width - step
        and @ground.surfaces[patch] == surface
        and path.sweeps(center, @width + 2 * (step + margin)) {
      is_missed = true
    }
  })

  is_missed
}
