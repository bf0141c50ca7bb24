// From one leg and one edge to a whole route and a whole outline.
part of safety

// Each leg starts on the side of the outline where the one before it ended.
proof fn never_changes_side(legs: [Leg], start: Point, outline: [Point], width: Int) {
  require width > 0
  require legs.size == 0 or legs[0].path.from == start
  require every i in 1..legs.size { legs[i].path.from == legs[i - 1].path.to }
  decreases legs.size

  claim if every leg in legs { stays_clear_of_all(leg.path, outline, width) } {
    deck_stays(legs, is_inside(outline, position_of(start)), outline, width)
  }

  if legs.size == 0 or not every leg in legs { stays_clear_of_all(leg.path, outline, width) } {
    return
  }

  path = legs[0].path

  // All that the deck covers on the first leg is on the side where that leg starts.
  prove every glimpse: Glimpse {
    if glimpse.is_under(path, width) {
      is_inside(outline, glimpse.position) == is_inside(outline, position_of(start))
    }
  } by {
    geometry.stays_on_its_side(path, outline, width, glimpse)
  }

  // That includes the leg's end.
  geometry.stays_on_its_side(path, outline, width, Glimpse {
    position: position_of(path.to),
    done: 1,
  })

  never_changes_side(legs[1..], path.to, outline, width)
}

// The path is more than a width beyond one side of the bounds.
spec fn is_far(path: Segment, bounds: Bounds, width: Int) -> Bool {
  Segment { from, to } = path
  max(from.x, to.x) < bounds.low.x - width
    or min(from.x, to.x) > bounds.high.x + width
    or max(from.y, to.y) < bounds.low.y - width
    or min(from.y, to.y) > bounds.high.y + width
}

proof fn far_is_clear(path: Segment, outline: [Point], bounds: Bounds, width: Int) {
  require width > 0 and is_far(path, bounds, width)
  require every corner in outline { bounds.holds(corner) }

  claim every corner in 0..outline.size {
    exact.stays_clear(path, side_of(outline, corner), width)
  } by {
    far_from_side(path, side_of(outline, corner), bounds, width)
  }
}

proof fn far_from_side(path: Segment, side: Segment, bounds: Bounds, width: Int) {
  require width > 0
    and is_far(path, bounds, width)
    and bounds.holds(side.from)
    and bounds.holds(side.to)

  claim every pairing: Pairing { not pairing.is_close(path, side, width) } by {
    // The path may be far to the east or west.
    beyond(path.from.x, path.to.x, side.from.x, side.to.x, width, pairing)

    // The path may be far to the north or south instead.
    beyond(path.from.y, path.to.y, side.from.y, side.to.y, width, pairing)
    geometry.disc_is_in_square(
      pairing.east(path, side),
      pairing.north(path, side),
      pairing.whole,
      width,
      width,
    )
  }
}

// Along one axis, the path runs from `start` to `end`, and the side from `from` to `to`.
proof fn beyond(start: Int, end: Int, from: Int, to: Int, width: Int, pairing: Pairing) {
  require pairing.is_valid()

  spec gap =
    (from - start) * pairing.whole + (to - from) * pairing.on_edge - (end - start) * pairing.on_path
  claim if max(start, end) + width < min(from, to) { gap > width * pairing.whole }
  claim if min(start, end) - width > max(from, to) { gap < -width * pairing.whole }
}

// A point is an edge with no length.
proof fn clear_of_point(path: Segment, point: Point, diameter: Int) {
  spec edge = Segment { from: point, to: point }
  claim every share: exact.Share {
    if exact.stays_clear(path, edge, diameter) {
      not exact.covers_at(path, share, point.x, point.y, diameter)
    }
  } by {
    pairing = Pairing { on_path: share.done, on_edge: 0, whole: share.whole }
    prove pairing.is_close(path, edge, diameter)
      == exact.covers_at(path, share, point.x, point.y, diameter)
  }
}
