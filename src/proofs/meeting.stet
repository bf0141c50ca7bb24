// Why a few exact tests find every point that two sides share.
part of geometry

// A point is on a segment just if it's on its line, and the ends aren't both to one side of it.
proof fn between_the_ends(path: Segment, point: Point) {
  spec x = point.x - path.from.x
  spec y = point.y - path.from.y
  spec dx = path.to.x - path.from.x
  spec dy = path.to.y - path.from.y
  claim lies_on(path, point) == is_between(x, y, dx, dy)

  if is_between(x, y, dx, dy) {
    prove share_at(x, y, dx, dy).is_at(path, point)
  } else {
    prove every share: Share { not share.is_at(path, point) } by {
      on_the_way(x, y, dx, dy, share.done, share.whole)
    }
  }
}

// In these three the point is at (x, y), and the path runs from the origin to (dx, dy).
spec fn is_between(x: Int, y: Int, dx: Int, dy: Int) -> Bool {
  dx * y == dy * x and x * (x - dx) + y * (y - dy) <= 0
}

spec fn share_at(x: Int, y: Int, dx: Int, dy: Int) -> Share {
  opaque

  require is_between(x, y, dx, dy)
  claim result.is_valid()
  claim x * result.whole == dx * result.done and y * result.whole == dy * result.done

  if dx == 0 and dy == 0 { return Share { done: 0, whole: 1 } }
  prove (x - dx) * (x - dx) + (y - dy) * (y - dy) >= 0
  Share { done: x * dx + y * dy, whole: dx * dx + dy * dy }
}

proof fn on_the_way(x: Int, y: Int, dx: Int, dy: Int, done: Int, whole: Int) {
  claim if 0 <= done <= whole and whole > 0 and x * whole == dx * done and y * whole == dy * done {
    is_between(x, y, dx, dy)
  }

  if not (0 <= done <= whole and whole > 0 and x * whole == dx * done and y * whole == dy * done) {
    return
  }

  // The point is between the ends along each axis.
  prove x * (x - dx) <= 0
  prove y * (y - dy) <= 0
}

spec fn shares_a_point(path: Segment, edge: Segment) -> Bool {
  any pairing: Pairing { pairing.is_shared(path, edge) }
}

spec fn has_an_end(path: Segment, edge: Segment) -> Bool {
  lies_on(path, edge.from) or lies_on(path, edge.to)
}

// Segments that share a point, and don't cross, share an end of one of them.
proof fn meeting_at_an_end(path: Segment, edge: Segment) {
  claim shares_a_point(path, edge)
    == (is_midway(crossing(path, edge)) or has_an_end(path, edge) or has_an_end(edge, path))

  if is_midway(crossing(path, edge)) { return }

  prove every here: Pairing {
    if here.is_shared(path, edge) { has_an_end(path, edge) or has_an_end(edge, path) }
  } by {
    shared_on_a_wall(path, edge, slide(path, edge, 1, here))
  }

  prove every share: Share {
    if share.is_at(path, edge.from)
        or share.is_at(path, edge.to)
        or share.is_at(edge, path.from)
        or share.is_at(edge, path.to) {
      shares_a_point(path, edge)
    }
  } by {
    ends_are_pairings(path, edge, share)
  }
}

// On each wall of the square of pairings, one of the two places is an end of its segment.
proof fn ends_are_pairings(path: Segment, edge: Segment, share: Share) {
  spec done = share.done
  spec whole = share.whole
  claim share.is_at(path, edge.from)
    == Pairing { on_path: done, on_edge: 0, whole }.is_shared(path, edge)
  claim share.is_at(path, edge.to)
    == Pairing { on_path: done, on_edge: whole, whole }.is_shared(path, edge)
  claim share.is_at(edge, path.from)
    == Pairing { on_path: 0, on_edge: done, whole }.is_shared(path, edge)
  claim share.is_at(edge, path.to)
    == Pairing { on_path: whole, on_edge: done, whole }.is_shared(path, edge)
}

proof fn shared_on_a_wall(path: Segment, edge: Segment, pairing: Pairing) {
  require pairing.is_shared(path, edge) and not is_midway(pairing)

  claim has_an_end(path, edge) or has_an_end(edge, path)

  ends_are_pairings(path, edge, Share { done: pairing.on_path, whole: pairing.whole })
  ends_are_pairings(path, edge, Share { done: pairing.on_edge, whole: pairing.whole })
}

proof fn meeting_in_bounds(path: Segment, edge: Segment) {
  claim every pairing: Pairing {
    if pairing.is_shared(path, edge) {
      spans_overlap(path.from.x, path.to.x, edge.from.x, edge.to.x)
        and spans_overlap(path.from.y, path.to.y, edge.from.y, edge.to.y)
    }
  } by {
    // The shared point is in both spans from west to east, and in both from south to north.
    meeting_on_an_axis(path.from.x, path.to.x, edge.from.x, edge.to.x, pairing)
    meeting_on_an_axis(path.from.y, path.to.y, edge.from.y, edge.to.y, pairing)
  }
}

// Along one axis, the path runs from `start` to `end`, and the edge from `from` to `to`.
spec fn spans_overlap(start: Int, end: Int, from: Int, to: Int) -> Bool {
  min(start, end) <= max(from, to) and min(from, to) <= max(start, end)
}

proof fn meeting_on_an_axis(start: Int, end: Int, from: Int, to: Int, pairing: Pairing) {
  require pairing.is_valid()

  spec gap =
    (from - start) * pairing.whole + (to - from) * pairing.on_edge - (end - start) * pairing.on_path
  claim if gap == 0 { spans_overlap(start, end, from, to) }
}

// Neighbors share more than their corner just if the far end of one is on the other.
proof fn meeting_again(side: Segment, next: Segment, pairing: Pairing) {
  require side.to == next.from and pairing.is_shared(side, next)
  require pairing.on_path != pairing.whole or pairing.on_edge != 0

  claim lies_on(side, next.to) or lies_on(next, side.from)

  (back, onward) = (pairing.whole - pairing.on_path, pairing.on_edge)
  if back <= onward {
    prove Share { done: onward - back, whole: onward }.is_at(side, next.to)
  } else {
    prove Share { done: onward, whole: back }.is_at(next, side.from)
  }
}

// The three kinds of pair that `is_tangled` tells apart.
proof fn sides_meet_when(outline: [Point], earlier: Int, later: Int) {
  require 0 <= earlier < later < outline.size and outline.size >= 3

  spec first = side_of(outline, earlier)
  spec second = side_of(outline, later)
  claim exact.sides_meet(outline, earlier, later)
    == if later == earlier + 1 {
      lies_on(first, second.to) or lies_on(second, first.from)
    } else if earlier == 0 and later == outline.size - 1 {
      lies_on(second, first.to) or lies_on(first, second.from)
    } else {
      shares_a_point(first, second)
    }

  if later == earlier + 1 {
    // The next case is this one, with the sides swapped.
    prove every pairing: Pairing {
      if pairing.is_shared(first, second)
          and (pairing.on_path != pairing.whole or pairing.on_edge != 0) {
        lies_on(first, second.to) or lies_on(second, first.from)
      }
    } by {
      meeting_again(first, second, pairing)
    }

    prove every share: Share {
      if share.is_at(first, second.to) or share.is_at(second, first.from) {
        exact.sides_meet(outline, earlier, later)
      }
    } by {
      ends_are_pairings(first, second, share)
    }
  } else if earlier == 0 and later == outline.size - 1 {
    prove every pairing: Pairing {
      if pairing.is_shared(first, second)
          and (pairing.on_path != 0 or pairing.on_edge != pairing.whole) {
        lies_on(second, first.to) or lies_on(first, second.from)
      }
    } by {
      meeting_again(second, first, Pairing {
        ..pairing,
        on_path: pairing.on_edge,
        on_edge: pairing.on_path,
      })
    }

    prove every share: Share {
      if share.is_at(second, first.to) or share.is_at(first, second.from) {
        exact.sides_meet(outline, earlier, later)
      }
    } by {
      ends_are_pairings(first, second, share)
    }
  }
}
