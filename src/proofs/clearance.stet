// Why two segments that don't cross are closest at an end of one of them.
//
// The valid pairings form a square. From a close one, head for the pairing where the two lines
// meet, which only brings the places closer. That one isn't inside the square, so the way reaches a
// wall, where one of the places is an end of its segment.
part of geometry

proof fn closest_at_an_end(path: Segment, edge: Segment, diameter: Int) {
  claim if not is_midway(crossing(path, edge)) and not is_close_at_an_end(path, edge, diameter) {
    stays_clear(path, edge, diameter)
  }

  if is_midway(crossing(path, edge)) or is_close_at_an_end(path, edge, diameter) { return }
  prove every here: Pairing { not here.is_close(path, edge, diameter) } by {
    close_on_a_wall(path, edge, diameter, slide(path, edge, diameter, here))
  }
}

spec fn is_close_at_an_end(path: Segment, edge: Segment, diameter: Int) -> Bool {
  goes_over(path, edge.from.x, edge.from.y, diameter)
    or goes_over(path, edge.to.x, edge.to.y, diameter)
    or goes_over(edge, path.from.x, path.from.y, diameter)
    or goes_over(edge, path.to.x, path.to.y, diameter)
}

// Where the two lines meet, by Cramer's rule. Its `whole` is 0 if they're parallel.
spec fn crossing(path: Segment, edge: Segment) -> Pairing {
  claim result.whole >= 0
  claim result.east(path, edge) == 0 and result.north(path, edge) == 0

  (x, y) = (edge.from.x - path.from.x, edge.from.y - path.from.y)
  (dx, dy) = (path.to.x - path.from.x, path.to.y - path.from.y)
  (ex, ey) = (edge.to.x - edge.from.x, edge.to.y - edge.from.y)
  (on_path, on_edge, whole) = (x * ey - y * ex, x * dy - y * dx, dx * ey - dy * ex)
  if whole >= 0 { return Pairing { on_path, on_edge, whole } }
  Pairing { on_path: -on_path, on_edge: -on_edge, whole: -whole }
}

spec fn is_midway(pairing: Pairing) -> Bool {
  0 < pairing.on_path < pairing.whole and 0 < pairing.on_edge < pairing.whole
}

// Where to head for. If the lines are parallel, it's a direction in which the gap doesn't change.
spec fn goal(path: Segment, edge: Segment) -> Pairing {
  opaque

  claim result.whole > 0 or (result.whole == 0 and (result.on_path != 0 or result.on_edge != 0))
  claim result.east(path, edge) == 0 and result.north(path, edge) == 0
  claim if is_midway(result) { is_midway(crossing(path, edge)) }

  (dx, dy) = (path.to.x - path.from.x, path.to.y - path.from.y)
  (ex, ey) = (edge.to.x - edge.from.x, edge.to.y - edge.from.y)
  if dx * ey != dy * ex { return crossing(path, edge) }
  if dx != 0 { return Pairing { on_path: ex, on_edge: dx, whole: 0 } }
  if dy != 0 { return Pairing { on_path: ey, on_edge: dy, whole: 0 } }
  Pairing { on_path: 1, on_edge: 0, whole: 0 }
}

// How far inside each of the square's four walls a pairing is.
spec fn room(pairing: Pairing, wall: Int) -> Int {
  match wall {
    0 => pairing.on_path
    1 => pairing.whole - pairing.on_path
    2 => pairing.on_edge
    else => pairing.whole - pairing.on_edge
  }
}

// The weights of two pairings, in one that's between them.
spec data Blend { here: Int, there: Int }

spec fn Blend.of_both(self, here: Int, there: Int) -> Int { @here * here + @there * there }

// How far one can go from `here` toward `there`, within the first `walls` walls.
spec fn furthest(here: Pairing, there: Pairing, walls: Int) -> Blend {
  opaque

  require here.is_valid() and 0 <= walls <= 4
  claim result.here >= 0 and result.there >= 0
  claim every wall in 0..walls { result.of_both(room(here, wall), room(there, wall)) >= 0 }
  claim if result.here == 0 {
    result.there == 1
  } else {
    any wall in 0..walls { result.of_both(room(here, wall), room(there, wall)) == 0 }
  }

  if walls == 0 { return Blend { here: 0, there: 1 } }
  so_far = furthest(here, there, walls - 1)
  (inside, outside) = (room(here, walls - 1), room(there, walls - 1))
  if so_far.of_both(inside, outside) >= 0 { return so_far }

  nearer = Blend { here: -outside, there: inside }
  prove outside < 0 and nearer.of_both(inside, outside) == 0
  prove every wall in 0..walls - 1 { nearer.of_both(room(here, wall), room(there, wall)) >= 0 } by {
    stopping_sooner(so_far, inside, outside, room(here, wall), room(there, wall))
  }

  nearer
}

// Stopping at a nearer wall doesn't cross one that wasn't crossed before.
proof fn stopping_sooner(blend: Blend, inside: Int, outside: Int, here: Int, there: Int) {
  require blend.here >= 0 and blend.there >= 0 and inside >= 0 and here >= 0
  require blend.of_both(inside, outside) < 0 and blend.of_both(here, there) >= 0

  claim inside * there - outside * here >= 0

  mul_nonnegative(inside, blend.of_both(here, there))
  mul_nonnegative(here, -blend.of_both(inside, outside))
}

spec fn slide(path: Segment, edge: Segment, diameter: Int, here: Pairing) -> Pairing {
  opaque

  require here.is_close(path, edge, diameter) and not is_midway(crossing(path, edge))
  claim result.is_close(path, edge, diameter) and not is_midway(result)
  claim if here.is_shared(path, edge) { result.is_shared(path, edge) }

  there = goal(path, edge)
  blend = furthest(here, there, 4)
  stop = Pairing {
    on_path: blend.of_both(here.on_path, there.on_path),
    on_edge: blend.of_both(here.on_edge, there.on_edge),
    whole: blend.of_both(here.whole, there.whole),
  }

  prove every wall in 0..4 {
    room(stop, wall) == blend.of_both(room(here, wall), room(there, wall))
  }

  prove room(stop, 0) >= 0 and room(stop, 1) >= 0 and room(stop, 2) >= 0 and room(stop, 3) >= 0
  prove stop.is_valid() and not is_midway(stop)
  prove stop.east(path, edge) == blend.of_both(here.east(path, edge), there.east(path, edge))
  prove stop.north(path, edge) == blend.of_both(here.north(path, edge), there.north(path, edge))
  proof nearer_is_covered(
    here.east(path, edge),
    here.north(path, edge),
    here.whole,
    diameter,
    blend.here,
    stop.whole,
  )
  stop
}

// A disc that covers a place covers all that's between that and its center.
proof fn nearer_is_covered(
  east: Int,
  north: Int,
  scale: Int,
  diameter: Int,
  times: Int,
  new_scale: Int,
) {
  require in_disc(east, north, scale, diameter)
  require times >= 0 and scale > 0 and new_scale > 0 and times * scale <= new_scale

  claim in_disc(times * east, times * north, new_scale, diameter)

  if times == 0 { return }
  scaled(diameter * diameter * scale * scale, 4 * (east * east + north * north), times * times)
}

proof fn close_on_a_wall(path: Segment, edge: Segment, diameter: Int, pairing: Pairing) {
  require pairing.is_close(path, edge, diameter) and not is_midway(pairing)

  claim is_close_at_an_end(path, edge, diameter)

  on_path = Share { done: pairing.on_path, whole: pairing.whole }
  on_edge = Share { done: pairing.on_edge, whole: pairing.whole }
  if pairing.on_edge == 0 {
    prove covers_at(path, on_path, edge.from.x, edge.from.y, diameter)
  } else if pairing.on_edge == pairing.whole {
    prove covers_at(path, on_path, edge.to.x, edge.to.y, diameter)
  } else if pairing.on_path == 0 {
    // On this wall the disc is at the path's start.
    prove covers_at(edge, on_edge, path.from.x, path.from.y, diameter)
  } else {
    prove covers_at(edge, on_edge, path.to.x, path.to.y, diameter)
  }
}
