// What's worked out once about a lawn, and is the same in every direction.
import ./edging { Edging }
import ./geometry { Point }
import ./lawn { Lawn, Width }
import ./patches { Patches }
import ./paving { Paving }
import ./runs { Arc, Round }
import ./stripes { Stop }

// There's a round for each lap.
pub data Site {
  gate: Point,
  width: Width,
  ground: Patches,
  paved: Paving,
  edges: Edging,
  rounds: List<Round>,
}

pub fn Site.new(yard: Lawn, width: Width) -> Site {
  ground = patches.sample(yard, width)
  paved = Paving(yard)
  edges = edging.find(yard, ground, width)
  rounds = List.filled_by(edges.laps.size, lap => {
    runs.of_lap(lap, edges.laps[lap], ground, paved, width)
  })

  Site { gate: yard.gate, width, ground, paved, edges, rounds }
}

// Where the gateway meets the outer lap.
pub fn Site.entry(self) -> Stop { Stop { lap: 0, corner: 0, point: @edges.laps[0][0] } }

pub fn Site.arcs(self) -> List<Arc> {
  @rounds.flat_map(round => if round is :arcs(arcs) { arcs } else { [] })
}

pub fn Site.arc_ends(self) -> List<Stop> { @arcs().flat_map(arc => [arc.from, arc.to]) }

// Whether the stop is on a lap that's driven just ahead of it.
pub fn Site.is_edged_at(self, stop: Stop) -> Bool {
  stop.lap is some(lap) and @rounds[lap].leaves(stop, @edges.laps[lap])
}
