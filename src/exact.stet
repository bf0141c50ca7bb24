// What the claims mean by "the deck went over it", "inside a bed" and "meets itself". These
// definitions are about every point of a segment, and call none of the code that's judged by them.
import ./geometry { Point, Segment }

// A fraction of the way along a segment.
pub spec data Share { done: Int, whole: Int }

pub spec fn Share.is_valid(self) -> Bool { 0 <= @done <= @whole and @whole > 0 }

// Whether a disc covers a place that's `east / scale` and `north / scale` from its center. Its rim
// doesn't count.
pub spec fn in_disc(east: Int, north: Int, scale: Int, diameter: Int) -> Bool {
  4 * (east * east + north * north) < diameter * diameter * scale * scale
}

// Whether a disc covers (x, y) when its center is this share of the way along the path.
pub spec fn covers_at(path: Segment, share: Share, x: Int, y: Int, diameter: Int) -> Bool {
  east = (x - path.from.x) * share.whole - (path.to.x - path.from.x) * share.done
  north = (y - path.from.y) * share.whole - (path.to.y - path.from.y) * share.done
  share.is_valid() and in_disc(east, north, share.whole, diameter)
}

// Whether it does so at any moment.
pub spec fn goes_over(path: Segment, x: Int, y: Int, diameter: Int) -> Bool {
  any share: Share { covers_at(path, share, x, y, diameter) }
}

// A share of the way along a path, and a share of the way along an edge. Any two fractions can be
// written over one `whole`.
pub spec data Pairing { on_path: Int, on_edge: Int, whole: Int }

pub spec fn Pairing.is_valid(self) -> Bool {
  0 <= @on_path <= @whole and 0 <= @on_edge <= @whole and @whole > 0
}

// How far east the place on the edge is from the place on the path, times `whole`.
pub spec fn Pairing.east(self, path: Segment, edge: Segment) -> Int {
  (edge.from.x - path.from.x) * @whole
    + (edge.to.x - edge.from.x) * @on_edge
    - (path.to.x - path.from.x) * @on_path
}

pub spec fn Pairing.north(self, path: Segment, edge: Segment) -> Int {
  (edge.from.y - path.from.y) * @whole
    + (edge.to.y - edge.from.y) * @on_edge
    - (path.to.y - path.from.y) * @on_path
}

pub spec fn Pairing.is_close(self, path: Segment, edge: Segment, diameter: Int) -> Bool {
  @is_valid() and in_disc(@east(path, edge), @north(path, edge), @whole, diameter)
}

// Whether a disc that moves along the path covers no part of the edge at any moment.
pub spec fn stays_clear(path: Segment, edge: Segment, diameter: Int) -> Bool {
  every pairing: Pairing { not pairing.is_close(path, edge, diameter) }
}

// The place (x / scale, y / scale), which needn't be on a whole millimeter.
pub spec data Position { x: Int, y: Int, scale: Int }

pub spec fn position_of(point: Point) -> Position { Position { x: point.x, y: point.y, scale: 1 } }

// A place and a moment, which is `done / position.scale` of the way along a path. Any fractions can
// be written over one scale.
pub spec data Glimpse { position: Position, done: Int }

// Whether the moving disc covers that place at that moment.
pub spec fn Glimpse.is_under(self, path: Segment, diameter: Int) -> Bool {
  Position { x, y, scale } = @position
  east = x - path.from.x * scale - (path.to.x - path.from.x) * @done
  north = y - path.from.y * scale - (path.to.y - path.from.y) * @done
  0 <= @done <= scale and scale > 0 and in_disc(east, north, scale, diameter)
}

// The side that leaves this corner.
pub spec fn side_of(outline: [Point], corner: Int) -> Segment {
  require 0 <= corner < outline.size

  Segment {
    from: outline[corner],
    to: outline[if corner + 1 < outline.size { corner + 1 } else { 0 }],
  }
}

// 1 if the side passes the position going north, to the west of it, and -1 if it does so going
// south.
pub spec fn passing(side: Segment, position: Position) -> Int {
  Segment { from, to } = side
  Position { x, y, scale } = position
  leftward = (to.x - from.x) * (y - from.y * scale) - (to.y - from.y) * (x - from.x * scale)
  Int(from.y * scale <= y < to.y * scale and leftward <= 0)
    - Int(to.y * scale <= y < from.y * scale and leftward >= 0)
}

// How many times the outline goes clockwise around the position.
pub spec fn winding(outline: [Point], position: Position) -> Int {
  range_list(0, outline.size).sum(corner => passing(side_of(outline, corner), position))
}

pub spec fn is_inside(outline: [Point], position: Position) -> Bool {
  winding(outline, position) != 0
}

pub spec fn stays_clear_of_all(path: Segment, outline: [Point], diameter: Int) -> Bool {
  every corner in 0..outline.size { stays_clear(path, side_of(outline, corner), diameter) }
}

// Whether the point is this share of the way along the path.
pub spec fn Share.is_at(self, path: Segment, point: Point) -> Bool {
  @is_valid()
    and (point.x - path.from.x) * @whole == (path.to.x - path.from.x) * @done
    and (point.y - path.from.y) * @whole == (path.to.y - path.from.y) * @done
}

pub spec fn lies_on(path: Segment, point: Point) -> Bool {
  any share: Share { share.is_at(path, point) }
}

// Whether the place that's this share of the way along the path is at most `reach` from the point.
pub spec fn Share.is_within(self, path: Segment, point: Point, reach: Int) -> Bool {
  east = (point.x - path.from.x) * @whole - (path.to.x - path.from.x) * @done
  north = (point.y - path.from.y) * @whole - (path.to.y - path.from.y) * @done
  @is_valid() and east * east + north * north <= reach * reach * @whole * @whole
}

pub spec fn passes_within(path: Segment, point: Point, reach: Int) -> Bool {
  any share: Share { share.is_within(path, point, reach) }
}

// Whether the place on the path is the place on the edge.
pub spec fn Pairing.is_shared(self, path: Segment, edge: Segment) -> Bool {
  @is_valid() and @east(path, edge) == 0 and @north(path, edge) == 0
}

// Whether the sides that leave these corners share a point, other than where one meets the next.
pub spec fn sides_meet(outline: [Point], earlier: Int, later: Int) -> Bool {
  require 0 <= earlier < later < outline.size

  any pairing: Pairing {
    Pairing { on_path, on_edge, whole } = pairing
    pairing.is_shared(side_of(outline, earlier), side_of(outline, later))
      and not (later == earlier + 1 and on_path == whole and on_edge == 0)
      and not (earlier == 0 and later == outline.size - 1 and on_path == 0 and on_edge == whole)
  }
}

pub spec fn meets_itself(outline: [Point]) -> Bool {
  any later in 0..outline.size {
    any earlier in 0..later { sides_meet(outline, earlier, later) }
  }
}

// Whether the upright rectangle around the outline has more than this area.
pub spec fn spans_more_than(outline: [Point], area: Int) -> Bool {
  any west in outline {
    any east in outline {
      any south in outline {
        any north in outline { (east.x - west.x) * (north.y - south.y) > area }
      }
    }
  }
}
