import random
import ./geometry { Segment }

type Radius = Int where 1 <= it <= 100_000_000

test "a circle's polygon holds it closely" (radius: Radius) {
  center = each(Point { x: 300, y: -700 }, Point { x: -100_000_000, y: 100_000_000 })
  outline = circle(center, radius)
  expect geometry.encloses(outline, center)
  expect geometry.edges(outline).all(edge => not edge.sweeps(center, 2 * radius))
  expect outline.all(corner => center.covers(corner, 2 * (radius + 7)))
}

type Breadth = Int where 1 <= it <= 30_000
type Places = List<(i16, i16)> where 2 <= it.size <= 5

test "a path's polygons hold it closely" (places: Places, breadth: Breadth) {
  var points = places.map(((x, y)) => Point { x, y })
  points.dedup()
  shapes = path(points, breadth)
  lines = geometry.edges(points)[..points.size - 1]
  half = F64(breadth) / 2
  for line in lines {
    for degrees in 0..360 by 15 {
      (angle, heading) = (F64(degrees).to_radians(), line.vector().normalize_or_zero())
      outward = heading * angle.cos() + heading.perpendicular() * angle.sin()
      for share in [0, 0.01, 0.5, 1] {
        for reach in [0, half - 1, half, half + 8] {
          spot = Point.nearest_to(line.from.vector() + line.vector() * share + outward * reach)
          is_held = shapes.any(shape => geometry.encloses(shape, spot))
          if lines.any(near => near.distance(spot) < half) { expect is_held }
          if lines.all(far => far.distance(spot) > half + 7) { expect not is_held }
        }
      }
    }
  }
}

test "a curve goes through its corners, and bulges between them" {
  corners: Outline = [(0, 0), (1000, 0), (1000, 1000), (0, 1000)].map(((x, y)) => Point { x, y })
  outline = curve(corners)
  expect corners.all(corner => outline.has(corner))
  expect outline[4] == Point { x: 500, y: -125 }
}

test "a lawn with rounded corners has no horns or loops" {
  points = [(1, 0), (29, 0), (30, 1), (30, 19), (29, 20), (1, 20), (0, 19), (0, 1)]
  outline = curve(points.map(((x, y)) => Point { x: 1000 * x, y: 1000 * y }))
  expect outline.all(corner => -200 <= corner.x <= 30_200 and -200 <= corner.y <= 20_200)
  sides = geometry.edges(outline)
  expect sides.all(side => not sides.any(other => side.crosses(other)))
}

// Points on an ellipse, which come in bunches, as they do where someone has drawn a tight bend.
fn bunched_points(seed: u64) -> Outline {
  var rng = random.new(seed), angles = List<F64>()
  for _ in 0..3 + rng.below(4) {
    start = tau * rng.float()
    for _ in 0..=rng.below(3) { angles.push((start + rng.float() / 5) % tau) }
  }

  height = 1e5 + 9e5 * rng.float()
  angles.sorted_by(angle => angle).map(angle => {
    Point.nearest_to(vec2(1e6 * angle.cos(), height * angle.sin()))
  })
}

fn expect_tidy_curve(points: Outline) {
  for i, span in geometry.edges(curve(points)).chunks(sides_per_span) {
    line = Segment { from: points[i], to: points[(i + 1) % points.size] }
    expect span[0].from == line.from
    for side in span {
      // Rounding moves each corner by under a millimeter.
      expect side.vector().dot(line.vector().normalize_or_zero()) > -2
      expect line.distance(side.to) < line.length() / 8 + 1

      // The points go counterclockwise. A bed that's dented between two of them would get mowed.
      expect F64(line.leftward(side.to)) <= 2 * line.length()
    }
  }
}

test "however its points are spaced, a curve heads from each to the next, and keeps near" (
  seed: u64,
) {
  expect_tidy_curve(bunched_points(seed))
}

test "a curve has no dent beside a sharp bend" {
  expect_tidy_curve(bunched_points(16_729_421_749_445_147_568))
}
