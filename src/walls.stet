// The sides of the lawn, its beds and its trees, which the deck must never touch.
import ./geometry { Bounds, Segment }
import ./lawn { Lawn, Width }
import ./nearby { Boxes }

pub type Walls { sides: List<Segment>, boxes: Boxes }

pub fn Walls.new(yard: Lawn, width: Width) -> Walls {
  sides = (yard.obstacles() + [yard.outline]).flat_map(outline => geometry.edges(outline))
  boxes = sides.map(side => Bounds.around([side.from, side.to]).grown(6 * width / 10))
  Walls { sides, boxes: Boxes(Bounds.around(yard.outline), boxes) }
}

// Whether a disc of up to 1.2 widths touches a wall, as its center moves along the path.
pub fn Walls.are_hit_by(self, path: Segment, diameter: Int) -> Bool {
  @boxes.met_by(path).any(side => path.hits(@sides[side], diameter))
}
