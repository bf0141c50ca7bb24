// A lawn with its beds, trees and gate.
import math { pi, tau }
import vectors { vec2 }
import ./geometry { Outline, Point }

// The mower's cutting width, in millimeters. Its deck is a disc of this diameter.
pub type Width = Int where 100 <= it <= 20_000

pub data Tree { center: Point, radius: Int }

// Beds and trees may overlap each other and the outline. The gate is on the outline.
pub data Lawn { outline: Outline, beds: List<Outline>, trees: List<Tree>, gate: Point }

// The outlines of all the beds and trees.
pub fn Lawn.obstacles(self) -> List<Outline> {
  @beds + @trees.map(tree => circle(tree.center, tree.radius))
}

// Returns a polygon that holds the whole circle, and is at most 7 mm outside it.
pub fn circle(center: Point, radius: Int) -> Outline {
  padded = F64(radius + 1)  // Rounding moves a corner by less than the extra millimeter.
  sides = max(12, geometry.nearest_int((pi / (padded / (padded + 5)).acos()).ceil()))
  reach = padded / (pi / F64(sides)).cos()
  List.filled_by(sides, i => {
    angle = tau * F64(i) / F64(sides)
    Point.nearest_to(center.vector() + vec2(angle.cos(), angle.sin()) * reach)
  })
}

// Returns a smooth outline through the corners, by three rounds of four-point subdivision.
pub fn curve(corners: Outline) -> Outline { subdivided(subdivided(subdivided(corners))) }

fn subdivided(corners: Outline) -> Outline {
  count = corners.size
  List.filled_by(2 * count, i => {
    at = i / 2
    if i % 2 == 0 { return corners[at] }

    near = corners[at].vector() + corners[(at + 1) % count].vector()
    far = corners[(at + count - 1) % count].vector() + corners[(at + 2) % count].vector()
    Point.nearest_to((near * 9 - far) / 16)
  })
}
