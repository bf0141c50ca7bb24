// What's worked out once about a lawn, and is the same in every direction.
import ./edging { Edging }
import ./geometry { Point }
import ./lawn { Lawn, Width }
import ./patches { Patches }
import ./paving { Paving }
import ./runs { Arc, Round }
import ./stripes { Stop }
import ./walls { Walls }
import ./waypoints { Waypoints }

// There's a round for each lap.
pub data Site {
  gate: Point,
  width: Width,
  ground: Patches,
  paved: Paving,
  walls: Walls,
  waypoints: Waypoints,
  edges: Edging,
  rounds: List<Round>,
}

pub fn Site.new(yard: Lawn, width: Width) -> Site {
  ground = patches.sample(yard, width)
  paved = Paving(yard)
  edges = edging.find(yard, ground, width)
  rounds = List.filled_by(edges.laps.size, lap => {
    runs.of_lap(lap, edges.laps[lap], ground, paved, width)
  })

  (walls, waypoints) = (Walls(yard, width), Waypoints(yard, ground, edges.clearances, width))
  Site { gate: yard.gate, width, ground, paved, walls, waypoints, edges, rounds }
}

// Where the gateway meets the outer lap.
pub fn Site.entry(self) -> Stop { Stop { lap: 0, corner: 0, point: @edges.laps[0][0] } }

pub fn Site.arcs(self) -> List<Arc> {
  @rounds.flat_map(round => if round is :arcs(arcs) { arcs } else { [] })
}

pub fn Site.arc_ends(self) -> List<Stop> { @arcs().flat_map(arc => [arc.from, arc.to]) }

// Corners of the laps where they aren't driven, about a width apart, and at both ends of each long
// side. A short way over paving bends at such places, and a row may not pass by them.
pub fn Site.paved_corners(self) -> List<Stop> {
  var found = List<Stop>()
  for lap, corners in @edges.laps {
    var last = corners[0]
    for corner, side in geometry.edges(corners) {
      if corner > 0 and last.covers(side.to, 2 * @width) { continue }

      last = side.from
      stop = Stop { lap, corner, point: side.from }
      if not @is_edged_at(stop) { found.push(stop) }
    }
  }

  found
}

// Whether the stop is on a lap that's driven just ahead of it.
pub fn Site.is_edged_at(self, stop: Stop) -> Bool {
  stop.lap is some(lap) and @rounds[lap].leaves(stop, @edges.laps[lap])
}
