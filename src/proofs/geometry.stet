// The algebra behind `sweeps_misses_nothing`. The point is at (x, y), and the path runs from the
// origin to (dx, dy).
part of geometry

// The square of the distance at `done / whole` of the way, times the square of `whole`.
spec fn gap(x: Int, y: Int, dx: Int, dy: Int, done: Int, whole: Int) -> Int {
  (x * whole - dx * done) * (x * whole - dx * done)
    + (y * whole - dy * done) * (y * whole - dy * done)
}

// A point that's behind the start only gets further away.
proof fn behind_start(x: Int, y: Int, dx: Int, dy: Int, diameter: Int, done: Int, whole: Int) {
  require done >= 0 and whole > 0

  claim if x * dx + y * dy <= 0 and 4 * (x * x + y * y) >= diameter * diameter {
    4 * gap(x, y, dx, dy, done, whole) >= diameter * diameter * whole * whole
  }
}

// No point of the path is nearer than its line is, by Lagrange's identity.
proof fn alongside(x: Int, y: Int, dx: Int, dy: Int, diameter: Int, done: Int, whole: Int) {
  claim if dx * dx + dy * dy > 0
      and 4 * (dx * y - dy * x) * (dx * y - dy * x) >= diameter * diameter * (dx * dx + dy * dy) {
    4 * gap(x, y, dx, dy, done, whole) >= diameter * diameter * whole * whole
  }

  length = dx * dx + dy * dy
  aside = dx * y - dy * x
  ahead = (x * dx + y * dy) * whole - length * done
  prove gap(x, y, dx, dy, done, whole) * length == ahead * ahead + aside * aside * (whole * whole)
  scaled(diameter * diameter * length, 4 * aside * aside, whole * whole)
  scaled(diameter * diameter * whole * whole, 4 * gap(x, y, dx, dy, done, whole), length)
}

proof fn scaled(a: Int, b: Int, factor: Int) {
  require factor >= 0

  claim if a <= b { a * factor <= b * factor }
  claim if factor > 0 and a > b { a * factor > b * factor }
}
