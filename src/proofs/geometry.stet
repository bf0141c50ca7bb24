// The algebra behind `Segment.sweeps`.
part of geometry

// A moving disc covers a point at some moment just if it does when it's closest.
proof fn closest_moment_decides(path: Segment, point_x: Int, point_y: Int, diameter: Int) {
  claim goes_over(path, point_x, point_y, diameter) == covers_when_closest(
    point_x - path.from.x,
    point_y - path.from.y,
    path.to.x - path.from.x,
    path.to.y - path.from.y,
    diameter,
  )

  (x, y) = (point_x - path.from.x, point_y - path.from.y)
  (dx, dy) = (path.to.x - path.from.x, path.to.y - path.from.y)
  if covers_when_closest(x, y, dx, dy, diameter) {
    prove covers_at(path, closest_moment(x, y, dx, dy, diameter), point_x, point_y, diameter)
  } else {
    prove every share: Share { not covers_at(path, share, point_x, point_y, diameter) } by {
      never_closer(x, y, dx, dy, diameter, share)
    }
  }
}

// From here on the point is at (x, y), and the path runs from the origin to (dx, dy).
spec fn covers_when_closest(x: Int, y: Int, dx: Int, dy: Int, diameter: Int) -> Bool {
  if x * dx + y * dy <= 0 { return in_disc(x, y, 1, diameter) }
  if x * dx + y * dy >= dx * dx + dy * dy { return in_disc(x - dx, y - dy, 1, diameter) }
  4 * (dx * y - dy * x) * (dx * y - dy * x) < diameter * diameter * (dx * dx + dy * dy)
}

spec fn closest_moment(x: Int, y: Int, dx: Int, dy: Int, diameter: Int) -> Share {
  opaque

  claim result.is_valid()
  claim if covers_when_closest(x, y, dx, dy, diameter) {
    in_disc(
      x * result.whole - dx * result.done,
      y * result.whole - dy * result.done,
      result.whole,
      diameter,
    )
  }

  (ahead, length) = (x * dx + y * dy, dx * dx + dy * dy)
  if ahead <= 0 { return Share { done: 0, whole: 1 } }
  if ahead >= length { return Share { done: 1, whole: 1 } }

  aside = dx * y - dy * x
  prove gap(x, y, dx, dy, ahead, length) == aside * aside * length
  proof scaled(diameter * diameter * length, 4 * aside * aside, length)
  Share { done: ahead, whole: length }
}

proof fn never_closer(x: Int, y: Int, dx: Int, dy: Int, diameter: Int, share: Share) {
  require not covers_when_closest(x, y, dx, dy, diameter)

  claim if share.is_valid() {
    not in_disc(
      x * share.whole - dx * share.done,
      y * share.whole - dy * share.done,
      share.whole,
      diameter,
    )
  }

  if not share.is_valid() { return }
  if x * dx + y * dy <= 0 {
    // The next case is this one, with the path reversed.
    behind_start(x, y, dx, dy, diameter, share.done, share.whole)
  } else if x * dx + y * dy >= dx * dx + dy * dy {
    behind_start(x - dx, y - dy, -dx, -dy, diameter, share.whole - share.done, share.whole)
  } else {
    alongside(x, y, dx, dy, diameter, share.done, share.whole)
  }
}

// The square of the distance at `done / whole` of the way, times the square of `whole`.
spec fn gap(x: Int, y: Int, dx: Int, dy: Int, done: Int, whole: Int) -> Int {
  (x * whole - dx * done) * (x * whole - dx * done)
    + (y * whole - dy * done) * (y * whole - dy * done)
}

// A point that's behind the start only gets further away.
proof fn behind_start(x: Int, y: Int, dx: Int, dy: Int, diameter: Int, done: Int, whole: Int) {
  require done >= 0 and whole > 0

  claim if x * dx + y * dy <= 0 and 4 * (x * x + y * y) >= diameter * diameter {
    4 * gap(x, y, dx, dy, done, whole) >= diameter * diameter * whole * whole
  }
}

// No point of the path is nearer than its line is, by Lagrange's identity.
proof fn alongside(x: Int, y: Int, dx: Int, dy: Int, diameter: Int, done: Int, whole: Int) {
  claim if dx * dx + dy * dy > 0
      and 4 * (dx * y - dy * x) * (dx * y - dy * x) >= diameter * diameter * (dx * dx + dy * dy) {
    4 * gap(x, y, dx, dy, done, whole) >= diameter * diameter * whole * whole
  }

  length = dx * dx + dy * dy
  aside = dx * y - dy * x
  ahead = (x * dx + y * dy) * whole - length * done
  prove gap(x, y, dx, dy, done, whole) * length == ahead * ahead + aside * aside * (whole * whole)
  scaled(diameter * diameter * length, 4 * aside * aside, whole * whole)
  scaled(diameter * diameter * whole * whole, 4 * gap(x, y, dx, dy, done, whole), length)
}

pub proof fn disc_is_in_square(east: Int, north: Int, scale: Int, diameter: Int, reach: Int) {
  require 0 <= diameter <= 2 * reach and scale > 0

  claim if in_disc(east, north, scale, diameter) {
    -reach * scale <= east <= reach * scale and -reach * scale <= north <= reach * scale
  }

  limit = reach * scale
  product_grows(limit, limit, east.abs(), east.abs())
  product_grows(limit, limit, north.abs(), north.abs())
}

proof fn scaled(a: Int, b: Int, factor: Int) {
  require factor >= 0

  claim if a <= b { a * factor <= b * factor }
  claim if factor > 0 and a > b { a * factor > b * factor }
}
