// Finds the parts of the laps and stripes that are worth driving. They're laid as if all were
// grass, and then broken wherever the deck would be on paving for too long. So the route still cuts
// all the grass that it would have cut.
import ./edging { Lap }
import ./geometry { Point, Segment }
import ./lawn { Width }
import ./patches { Patches }
import ./paving { Paving }
import ./site { Site }
import ./spans { Span }
import ./stripes { Degrees, Rows, Stop, Stripe }

// The part of a lap that runs forward from one stop to another.
pub data Arc { lap: Int, from: Stop, to: Stop }

// How much of a lap is driven. One that cuts no grass has no arcs.
pub type Round = whole | arcs(List<Arc>)

// The parts of stripes that are left, and those that are only paving. Both are in the order that
// the stripes were laid. Until paving breaks a lap or a stripe, the route is just what it would be
// on grass.
pub data Layout { rows: Rows, kept: List<Stripe>, skipped: List<Stripe>, is_broken: Bool }

// The most paving that a lap or a stripe carries on over. Rounding can add a few millimeters.
fn longest_gap(width: Width) -> F64 { F64(6 * width + 5) }

// How far it goes on past the last grass, to have the deck off it for the turn.
fn overrun(width: Width) -> F64 { F64(width) / 2 }

// Whether the lap is driven just ahead of this stop.
pub fn Round.is_driven_from(self, stop: Stop, corners: Lap) -> Bool {
  :arcs(arcs) = self else return true
  here = stop.progress(corners)
  arcs.any(arc => {
    (from, to) = (arc.from.progress(corners), arc.to.progress(corners))
    if from < to { from <= here and here < to } else { from <= here or here < to }
  })
}

pub fn of_lap(lap: Int, corners: Lap, ground: Patches, paved: Paving, width: Width) -> Round {
  sides = geometry.edges(corners)
  var grass = List<Span>(), starts = List<F64>(), length = 0.0
  for side in sides {
    for span in grass_along(side, [0], ground, paved, width) {
      grass.push(Span { start: length + span.start, end: length + span.end })
    }

    starts.push(length)
    length += side.length()
  }

  runs = spans.joined(grass, longest_gap(width))
  first = runs.first() else return :arcs([])
  gaps = spans.gaps(runs, Span { start: first.start, end: first.start + length })
    .filter(gap => gap.length() > longest_gap(width))
  if gaps.is_empty() { return :whole }

  :arcs(List.filled_by(gaps.size, i => Arc {
    lap,
    from: stop_at((gaps[i].end - overrun(width)) % length, lap, sides, starts),
    to: stop_at((gaps[(i + 1) % gaps.size].start + overrun(width)) % length, lap, sides, starts),
  }))
}

// `starts` says how far around the lap each side begins.
fn stop_at(distance: F64, lap: Int, sides: [Segment], starts: [F64]) -> Stop {
  corner = starts.partition_point(start => start <= distance) - 1
  Stop { lap, corner, point: sides[corner].point_at(distance - starts[corner]) }
}

pub fn lay_out(site: Site, direction: Degrees) -> Layout {
  rows = Rows(site.laps, direction, site.width)
  var kept = List<Stripe>(), skipped = List<Stripe>()
  for stripe in stripes.lay(site.laps, rows) {
    (low, high) = stripe.ends()
    path = Segment { from: low.point, to: high.point }
    whole = Span { start: 0, end: path.length() }

    // The deck's rim finds a sliver of grass beside paving, which the picture would show as scrap.
    rim = F64(site.width) / 2 - 1
    grass = grass_along(path, [-rim, 0, rim], site.ground, site.paved, site.width)
    breaks = spans.gaps(grass, whole).filter_map(gap => break_for(gap, low, high, site))
    if breaks.is_empty() {
      kept.push(Stripe { ..stripe, is_paved: grass.is_empty() })
      continue
    }

    kept += spans.gaps(breaks, whole).map(run => stripe.part(run, rows))
    skipped += breaks.map(gap => stripe.part(gap, rows))
  }

  is_broken = not skipped.is_empty() or site.rounds.any(round => round is not :whole)
  Layout { rows, kept, skipped, is_broken }
}

// Returns the part of a gap in the grass that a stripe skips, or none if it carries on. Both are
// measured from `low`.
fn break_for(gap: Span, low: Stop, high: Stop, site: Site) -> Span? {
  path = Segment { from: low.point, to: high.point }
  (is_first, is_last) = (gap.start == 0, gap.end == path.length())

  // At the stripe's end, the grass resumes along a lap that's driven there.
  carries_on = gap.length() <= longest_gap(site.width)
    and (not is_first or site.is_edged_at(low))
    and (not is_last or site.is_edged_at(high))
    and (not (is_first or is_last) or keeps_near_grass(path, gap, site))
  start = if is_first { gap.start } else { gap.start + overrun(site.width) }
  end = if is_last { gap.end } else { gap.end - overrun(site.width) }
  if carries_on or start >= end { none } else { Span { start, end } }
}

// Whether a gap that has grass at one end keeps within three widths of some.
fn keeps_near_grass(path: Segment, gap: Span, site: Site) -> Bool {
  reach = 3 * site.width
  gap.length() <= F64(reach) or List.filled_by(13, i => F64(i) / 12).all(share => {
    has_grass_within(
      reach + site.ground.grid.step,
      path.point_at(gap.start + share * gap.length()),
      site.ground,
    )
  })
}

fn has_grass_within(reach: Int, spot: Point, ground: Patches) -> Bool {
  var is_found = false
  ground.grid.each_near(Segment { from: spot, to: spot }, reach, (patch, center) => {
    if ground.surfaces[patch] is :grass and spot.covers(center, 2 * reach) { is_found = true }
  })

  is_found
}

// Returns the parts of the path that have grass across from them, under the deck. It's looked for
// on the lines at `offsets` to the left, and where those are all paved, patch by patch.
fn grass_along(
  path: Segment,
  offsets: [F64],
  ground: Patches,
  paved: Paving,
  width: Width,
) -> List<Span> {
  var grass = paved.unpaved(path, offsets, ground.grid.step)
  for gap in spans.gaps(grass, Span { start: 0, end: path.length() }) {
    part = Segment { from: path.point_at(gap.start), to: path.point_at(gap.end) }
    ground.grid.each_near(part, width / 2 + 2, (patch, center) => {
      if ground.surfaces[patch] is :grass and path.sweeps(center, width) {
        distance = (path.closest_to(center.vector()) - path.from.vector()).length()
        grass.push(Span { start: distance, end: distance })
      }
    })
  }

  spans.joined(grass)
}
