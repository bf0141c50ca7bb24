// Finds the parts of the laps and stripes that are worth driving. They're laid as if all were
// grass, and then broken wherever the deck would be on paving for too long. So the route still cuts
// all the grass that it would have cut.
import ./edging { Lap }
import ./geometry { Segment }
import ./lawn { Width }
import ./patches { Patches }
import ./paving { Paving }
import ./spans { Span }
import ./stripes { Stop }

// The part of a lap that runs forward from one stop to another.
pub data Arc { from: Stop, to: Stop }

// How much of a lap is driven. One that cuts no grass has no arcs.
pub type Round = whole | arcs(List<Arc>)

// The most paving that a lap or a stripe carries on over. Rounding can add a few millimeters.
fn longest_gap(width: Width) -> F64 { F64(6 * width + 5) }

// How far it goes on past the last grass, to have the deck off it for the turn.
fn overrun(width: Width) -> F64 { F64(width) / 2 }

// Whether the lap is driven just ahead of this stop.
pub fn Round.leaves(self, stop: Stop, corners: Lap) -> Bool {
  :arcs(arcs) = self else return true
  here = stop.progress(corners)
  arcs.any(arc => {
    (from, to) = (arc.from.progress(corners), arc.to.progress(corners))
    if from < to { from <= here and here < to } else { from <= here or here < to }
  })
}

pub fn of_lap(lap: Int, corners: Lap, ground: Patches, paved: Paving, width: Width) -> Round {
  sides = geometry.edges(corners)
  var grass = List<Span>(), starts = List<F64>(), length = 0.0
  for side in sides {
    for span in grass_along(side, [0], ground, paved, width) {
      grass.push(Span { start: length + span.start, end: length + span.end })
    }

    starts.push(length)
    length += side.length()
  }

  runs = spans.joined(grass, longest_gap(width))
  first = runs.first() else return :arcs([])
  gaps = spans.gaps(runs, Span { start: first.start, end: first.start + length })
    .filter(gap => gap.length() > longest_gap(width))
  if gaps.is_empty() { return :whole }

  :arcs(List.filled_by(gaps.size, i => Arc {
    from: stop_at((gaps[i].end - overrun(width)) % length, lap, sides, starts),
    to: stop_at((gaps[(i + 1) % gaps.size].start + overrun(width)) % length, lap, sides, starts),
  }))
}

// `starts` says how far around the lap each side begins.
fn stop_at(distance: F64, lap: Int, sides: [Segment], starts: [F64]) -> Stop {
  corner = starts.partition_point(start => start <= distance) - 1
  Stop { lap, corner, point: sides[corner].point_at(distance - starts[corner]) }
}

// Returns the parts of the path that have grass across from them, under the deck. It's looked for
// on the lines at `offsets` to the left, and where those are all paved, patch by patch.
fn grass_along(
  path: Segment,
  offsets: [F64],
  ground: Patches,
  paved: Paving,
  width: Width,
) -> List<Span> {
  var grass = paved.unpaved(path, offsets, ground.grid.step)
  for gap in spans.gaps(grass, Span { start: 0, end: path.length() }) {
    part = Segment { from: path.point_at(gap.start), to: path.point_at(gap.end) }
    ground.grid.each_near(part, width / 2 + 2, (patch, center) => {
      if ground.surfaces[patch] is :grass and path.sweeps(center, width) {
        distance = (path.closest_to(center.vector()) - path.from.vector()).length()
        grass.push(Span { start: distance, end: distance })
      }
    })
  }

  spans.joined(grass)
}
