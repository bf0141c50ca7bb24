// A lawn with its beds, trees, paving and gate.
import math { pi, tau }
import vectors { Vec2, vec2 }
import ./geometry { Outline, Point, Segment }

// The mower's cutting width, in millimeters. Its deck is a disc of this diameter.
pub type Width = Int where 100 <= it <= 20_000

pub data Tree { center: Point, radius: Int } where radius > 0

// Beds, trees and paving may overlap each other and the outline. The gate is on the outline.
pub data Lawn {
  outline: Outline,
  beds: List<Outline>,
  trees: List<Tree>,
  paving: List<Outline>,
  gate: Point,
}

// The outlines of all the beds and trees.
pub fn Lawn.obstacles(self) -> List<Outline> {
  // The claim about which patches are lawn goes by this list, so nothing may be missing or added.
  claim result.size == @beds.size + @trees.size
  claim every i, bed in @beds { result[i] == bed }
  claim every i, tree in @trees { result[@beds.size + i] == circle(tree.center, tree.radius) }

  @beds + @trees.map(tree => circle(tree.center, tree.radius))
}

// Returns a polygon that holds the whole circle, and is at most 7 mm outside it.
pub fn circle(center: Point, radius: Int) -> Outline {
  padded = F64(radius + 1)  // Rounding moves a corner by less than the extra millimeter.
  sides = max(12, geometry.nearest_int((pi / (padded / (padded + 5)).acos()).ceil()))
  reach = padded / (pi / F64(sides)).cos()
  List.filled_by(sides, i => {
    angle = tau * F64(i) / F64(sides)
    Point.nearest_to(center.vector() + vec2(angle.cos(), angle.sin()) * reach)
  })
}

// Returns polygons that together hold the ground within half of `breadth` of the line through the
// points, and are at most 7 mm outside it: a circle at each point, and a rectangle to the next.
pub fn path(points: [Point], breadth: Int) -> List<Outline> {
  var shapes = points.map(point => circle(point, breadth.ceil_div(2)))
  for i in 1..points.size {
    line = Segment { from: points[i - 1], to: points[i] }
    aside = line.vector().perpendicular() * F64(breadth) / (2 * line.length())

    // Rounding outward adds nothing to a path that runs north or east, which is measured exactly.
    outward = aside.map(part => if part < 0 { part.floor() } else { part.ceil() })
    (left, right) = (line.moved(outward), line.moved(-outward))
    shapes.push([right.from, right.to, left.to, left.from])
  }

  shapes
}

const sides_per_span = 8

// Returns a smooth outline through the corners, with a cubic Bézier curve from each to the next.
pub fn curve(corners: Outline) -> Outline {
  count = corners.size
  List.filled_by(sides_per_span * count, i => {
    at = i / sides_per_span
    (before, from) = (corners[(at + count - 1) % count].vector(), corners[at].vector())
    (to, after) = (corners[(at + 1) % count].vector(), corners[(at + 2) % count].vector())
    leaving = from + handle(from - before, to - from)
    arriving = to - handle(to - from, after - to)
    done = F64(i % sides_per_span) / F64(sides_per_span)
    middle = leaving.mix(arriving, done)
    first = from.mix(leaving, done).mix(middle, done)
    second = middle.mix(arriving.mix(to, done), done)
    Point.nearest_to(first.mix(second, done))
  })
}

// A corner's handle points halfway between its two sides' headings, so it opposes neither. It's at
// most a third as long as the shorter side, so a short span between long ones can't loop.
fn handle(way_in: Vec2<F64>, way_out: Vec2<F64>) -> Vec2<F64> {
  shorter = min(way_in.length(), way_out.length())
  (way_in.normalize_or_zero() + way_out.normalize_or_zero()) * (shorter / 6)
}
