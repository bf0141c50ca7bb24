// Finds the few shapes that a path comes near, without looking at them all.
import ./geometry { Bounds, Point, Segment }
import ./patches { Grid }

// Each cell of a coarse grid lists the boxes that reach into it.
pub type Boxes { grid: Grid, cells: List<List<Int>>, boxes: List<Bounds> }

// A large box is listed in every cell, so this bounds the memory for each.
const most_cells = 4096

// The paths that are looked up have to stay within `area`.
pub fn Boxes.new(area: Bounds, take boxes: List<Bounds>) -> Boxes {
  step = (area.area() / (boxes.size + 1).clamp(1, most_cells)).isqrt() + 1
  grid = Grid.over(area, step)
  var cells = List.filled(grid.patch_count(), List<Int>())
  for number, box in boxes {
    if not box.overlaps(area) { continue }

    (west, east) = (max(box.low.x, area.low.x), min(box.high.x, area.high.x))
    (south, north) = (max(box.low.y, area.low.y), min(box.high.y, area.high.y))
    for row in (south - area.low.y) / step..=(north - area.low.y) / step {
      for column in (west - area.low.x) / step..=(east - area.low.x) / step {
        cells[row * grid.columns + column].push(number)
      }
    }
  }

  Boxes { grid, cells, boxes }
}

// Returns the positions of the boxes that the path meets, in order.
pub fn Boxes.met_by(self, path: Segment) -> List<Int> {
  around = Bounds.around([path.from, path.to])
  var found = List<Int>()
  @grid.each_near(path, @grid.step / 2 + 1, (cell, _) => {
    for number in @cells[cell] {
      if @boxes[number].overlaps(around) and spans_line(@boxes[number], path) { found.push(number) }
    }
  })

  found.sort()
  found.dedup()
  found
}

// Whether the box isn't wholly to one side of the path's line.
fn spans_line(box: Bounds, path: Segment) -> Bool {
  Bounds { low, high } = box
  corners = [low, high, Point { x: low.x, y: high.y }, Point { x: high.x, y: low.y }]
  corners.any(corner => path.leftward(corner) >= 0)
    and corners.any(corner => path.leftward(corner) <= 0)
}
