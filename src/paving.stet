// Measures where a path is on paving. This goes by the shapes themselves, and not by patches.
import ./geometry { Bounds, Outline, Segment }
import ./lawn { Lawn }
import ./nearby { Boxes }
import ./route { Route }
import ./spans { Span }

// The mower never leaves the outline or enters a bed, so the shapes needn't be cut to fit those.
pub type Paving { shapes: List<Outline>, boxes: Boxes }

pub fn Paving.new(yard: Lawn) -> Paving {
  boxes = Boxes(Bounds.around(yard.outline), yard.paving.map(shape => Bounds.around(shape)))
  Paving { shapes: yard.paving, boxes }
}

// How far the mower's center travels on paving, in millimeters.
pub fn Paving.length_under(self, route: Route) -> F64 {
  route.legs.sum(leg => @along(leg.path).sum(span => span.length()))
}

// Returns where any of the lines that run this far to the left of the path is off the paving.
// Rounding can leave a crack between two shapes, so only a part that's longer than `crack` counts.
pub fn Paving.unpaved(self, path: Segment, offsets: [F64], crack: Int) -> List<Span> {
  left = path.vector().normalize_or_zero().perpendicular()
  whole = Span { start: 0, end: path.length() }
  parts = offsets.flat_map(offset => spans.gaps(@along(path.moved(left * offset)), whole))
  spans.joined(parts.filter(part => part.length() > F64(crack)))
}

// Returns the paved parts of the path, in order.
pub fn Paving.along(self, path: Segment) -> List<Span> {
  spans.joined(@boxes.met_by(path).flat_map(shape => inside(@shapes[shape], path)))
}

fn inside(shape: Outline, path: Segment) -> List<Span> {
  // A path right on an edge is inside if the shape is to its east or north, as a patch would be.
  least_left = if (path.to.y, path.from.x) > (path.from.y, path.to.x) { 0 } else { 1 }
  heading = path.vector().normalize_or_zero()
  var meetings = List<(F64, Int)>(), from = shape[shape.size - 1]
  for to in shape {
    (before, after) = (path.leftward(from), path.leftward(to))
    if (before >= least_left) != (after >= least_left) {
      place = from.vector().mix(to.vector(), F64(before) / F64(before - after))
      meetings.push(
        ((place - path.from.vector()).dot(heading), if after > before { 1 } else { -1 })
      )
    }

    from = to
  }

  meetings.sort_by(meeting => meeting.0)
  var parts = List<Span>(), winding = 0
  for i, (distance, turn) in meetings {
    if winding != 0 {
      parts.push(Span { start: max(meetings[i - 1].0, 0), end: min(distance, path.length()) })
    }

    winding += turn
  }

  parts.filter(part => part.length() > 0)
}
