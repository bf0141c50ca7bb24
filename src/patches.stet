// Samples the lawn as square patches, a tenth as wide as the mower. A patch goes by its center.
import ./geometry { Bounds, Point, Segment }
import ./lawn { Lawn, Width }

// Patches are numbered row by row, from the one in the southwest, whose center is `origin`.
pub data Grid { origin: Point, step: Int, columns: Int, rows: Int }

pub data Patches { grid: Grid, is_lawn: List<Bool> }

pub fn Grid.over(bounds: Bounds, step: Int) -> Grid {
  Grid {
    origin: Point { x: bounds.low.x + step / 2, y: bounds.low.y + step / 2 },
    step,
    columns: (bounds.high.x - bounds.low.x) / step + 1,
    rows: (bounds.high.y - bounds.low.y) / step + 1,
  }
}

pub fn Grid.patch_count(self) -> Int { @columns * @rows }

pub fn Grid.center(self, patch: Int) -> Point {
  Point { x: @origin.x + patch % @columns * @step, y: @origin.y + patch / @columns * @step }
}

// The first column whose centers are at or east of x. If there's none, it's `columns`.
fn Grid.column_from(self, x: Int) -> Int { (x - @origin.x).ceil_div(@step).clamp(0, @columns) }

fn Grid.row_from(self, y: Int) -> Int { (y - @origin.y).ceil_div(@step).clamp(0, @rows) }

// Visits, with its center, every patch within `reach` of the segment, and some that are further.
pub fn Grid.each_near(self, segment: Segment, reach: Int, visit: fn(Int, Point)) {
  Bounds { low, high } = Bounds.around([segment.from, segment.to])
  for row in @row_from(low.y - reach)..@row_from(high.y + reach + 1) {
    y = @origin.y + row * @step
    (west, east) = if low.y == high.y {
      (low.x, high.x)
    } else {
      below = x_on(segment, max(y - reach, low.y))
      above = x_on(segment, min(y + reach, high.y))
      (min(below, above) - 1, max(below, above) + 1)
    }

    for column in @column_from(west - reach)..@column_from(east + reach + 1) {
      visit(row * @columns + column, Point { x: @origin.x + column * @step, y })
    }
  }
}

// Where a sloping segment is at this y, to within a millimeter.
fn x_on(segment: Segment, y: Int) -> Int {
  Segment { from, to } = segment
  from.x + (to.x - from.x) * (y - from.y) / (to.y - from.y)
}

// Sets every patch whose center is inside the outline.
fn Grid.fill(self, edit marks: [Bool], outline: [Point], mark: Bool) {
  bounds = Bounds.around(outline)
  edges = geometry.edges(outline)
  for row in @row_from(bounds.low.y)..@row_from(bounds.high.y) {
    y = @origin.y + row * @step
    crossings = edges.filter_map(edge => edge.crossing_at(y).map(x => (x, edge.rise()))).sorted()
    var winding = 0
    for i in 1..crossings.size {
      (west, rise) = crossings[i - 1]
      winding += rise
      if winding == 0 { continue }
      for column in @column_from(west)..@column_from(crossings[i].0) {
        marks[row * @columns + column] = mark
      }
    }
  }
}

pub fn sample(yard: Lawn, width: Width) -> Patches {
  grid = Grid.over(Bounds.around(yard.outline), width / 10)
  var is_lawn = List.filled(grid.patch_count(), false)
  grid.fill(edit is_lawn, yard.outline, true)
  for obstacle in yard.obstacles() { grid.fill(edit is_lawn, obstacle, false) }
  Patches { grid, is_lawn }
}
