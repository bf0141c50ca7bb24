// The algebra behind `Segment.comes_within`.
part of geometry

// Some place on a segment is in reach of a point just if the closest place is.
proof fn closest_place_decides(path: Segment, point: Point, reach: Int) {
  spec x = point.x - path.from.x
  spec y = point.y - path.from.y
  spec dx = path.to.x - path.from.x
  spec dy = path.to.y - path.from.y
  claim exact.passes_within(path, point, reach) == is_closest_within(x, y, dx, dy, reach * reach)

  if is_closest_within(x, y, dx, dy, reach * reach) {
    prove closest_place(x, y, dx, dy, reach * reach).is_within(path, point, reach)
  } else {
    prove every share: Share { not share.is_within(path, point, reach) } by {
      never_within(x, y, dx, dy, reach * reach, share)
    }
  }
}

// From here on the point is at (x, y), the path runs from the origin to (dx, dy), and `limit` is
// the square of the reach.
spec fn is_closest_within(x: Int, y: Int, dx: Int, dy: Int, limit: Int) -> Bool {
  (ahead, length) = (x * dx + y * dy, dx * dx + dy * dy)
  if ahead <= 0 { return x * x + y * y <= limit }
  if ahead >= length { return (x - dx) * (x - dx) + (y - dy) * (y - dy) <= limit }
  (dx * y - dy * x) * (dx * y - dy * x) <= limit * length
}

spec fn closest_place(x: Int, y: Int, dx: Int, dy: Int, limit: Int) -> Share {
  opaque

  require is_closest_within(x, y, dx, dy, limit)
  claim result.is_valid()
  claim gap(x, y, dx, dy, result.done, result.whole) <= limit * result.whole * result.whole

  (ahead, length) = (x * dx + y * dy, dx * dx + dy * dy)
  if ahead <= 0 { return Share { done: 0, whole: 1 } }
  if ahead >= length { return Share { done: 1, whole: 1 } }

  aside = dx * y - dy * x
  prove gap(x, y, dx, dy, ahead, length) == aside * aside * length
  proof scaled(aside * aside, limit * length, length)
  Share { done: ahead, whole: length }
}

proof fn never_within(x: Int, y: Int, dx: Int, dy: Int, limit: Int, share: Share) {
  require not is_closest_within(x, y, dx, dy, limit)

  claim if share.is_valid() {
    gap(x, y, dx, dy, share.done, share.whole) > limit * share.whole * share.whole
  }

  if not share.is_valid() { return }
  Share { done, whole } = share
  (ahead, length) = (x * dx + y * dy, dx * dx + dy * dy)
  if ahead <= 0 {
    // The next case is this one, with the path reversed.
    out_of_reach_behind(x, y, dx, dy, limit, done, whole)
  } else if ahead >= length {
    out_of_reach_behind(x - dx, y - dy, -dx, -dy, limit, whole - done, whole)
  } else {
    out_of_reach_alongside(x, y, dx, dy, limit, done, whole)
  }
}

// A point that's behind the start only gets further away.
proof fn out_of_reach_behind(x: Int, y: Int, dx: Int, dy: Int, limit: Int, done: Int, whole: Int) {
  require done >= 0 and whole > 0 and x * dx + y * dy <= 0 and x * x + y * y > limit

  claim gap(x, y, dx, dy, done, whole) > limit * whole * whole
}

// No place on the path is nearer than its line is, by Lagrange's identity.
proof fn out_of_reach_alongside(
  x: Int,
  y: Int,
  dx: Int,
  dy: Int,
  limit: Int,
  done: Int,
  whole: Int,
) {
  require whole > 0 and dx * dx + dy * dy > 0
  require (dx * y - dy * x) * (dx * y - dy * x) > limit * (dx * dx + dy * dy)

  claim gap(x, y, dx, dy, done, whole) > limit * whole * whole

  length = dx * dx + dy * dy
  aside = dx * y - dy * x
  ahead = (x * dx + y * dy) * whole - length * done
  prove gap(x, y, dx, dy, done, whole) * length == ahead * ahead + aside * aside * (whole * whole)
  scaled(aside * aside, limit * length, whole * whole)
  prove ahead * ahead >= 0
  prove gap(x, y, dx, dy, done, whole) * length > limit * whole * whole * length
  scaled(gap(x, y, dx, dy, done, whole), limit * whole * whole, length)
}
