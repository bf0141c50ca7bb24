// Samples the lawn as square patches, a tenth as wide as the mower. A patch goes by its center.
part proofs/patches

import ./exact { Share, covers_at, goes_over }
import ./geometry { Bounds, Point, Segment }
import ./lawn { Lawn, Width }

// Patches are numbered row by row, from the one in the southwest, whose center is `origin`.
pub data Grid { origin: Point, step: Int, columns: Int, rows: Int }
  where step >= 1 and columns >= 1 and rows >= 1

pub data Patches { grid: Grid, is_lawn: List<Bool> } where is_lawn.size == grid.columns * grid.rows

pub fn Grid.over(bounds: Bounds, step: Int) -> Grid {
  Grid {
    origin: Point { x: bounds.low.x + step / 2, y: bounds.low.y + step / 2 },
    step,
    columns: (bounds.high.x - bounds.low.x) / step + 1,
    rows: (bounds.high.y - bounds.low.y) / step + 1,
  }
}

pub fn Grid.patch_count(self) -> Int { @columns * @rows }

// Where a patch's center is, for claims.
pub spec fn Grid.x_of(self, patch: Int) -> Int { @origin.x + patch % @columns * @step }

pub spec fn Grid.y_of(self, patch: Int) -> Int { @origin.y + patch / @columns * @step }

pub fn Grid.center(self, patch: Int) -> Point {
  Point { x: @origin.x + patch % @columns * @step, y: @origin.y + patch / @columns * @step }
}

// The first column whose centers are at or east of x. If there's none, it's `columns`.
fn Grid.column_from(self, x: Int) -> Int {
  claim 0 <= result <= @columns
  claim every column in 0..@columns { (column >= result) == (@origin.x + column * @step >= x) }

  (x - @origin.x).ceil_div(@step).clamp(0, @columns)
}

fn Grid.row_from(self, y: Int) -> Int {
  claim 0 <= result <= @rows
  claim every row in 0..@rows { (row >= result) == (@origin.y + row * @step >= y) }

  (y - @origin.y).ceil_div(@step).clamp(0, @rows)
}

// Visits, with its center, every patch within `reach` of the segment, and some that are further.
pub fn Grid.each_near(self, segment: Segment, reach: Int, visit: fn(Int, Point)) {
  (first_row, end_row) = @rows_near(segment, reach)
  for row in first_row..end_row {
    y = @origin.y + row * @step
    (first, end) = @columns_near(segment, reach, row)
    for column in first..end {
      visit(row * @columns + column, Point { x: @origin.x + column * @step, y })
    }
  }
}

// Whether (x, y) is at most `reach` across and `reach` up or down from some point of the segment.
pub spec fn is_in_reach(segment: Segment, x: Int, y: Int, reach: Int) -> Bool {
  any share: Share { is_in_reach_at(segment, share, x, y, reach) }
}

// Returns the first row that has a patch in reach, and the one after the last.
pub fn Grid.rows_near(self, segment: Segment, reach: Int) -> (Int, Int) {
  claim 0 <= result.0 and result.1 <= @rows
  claim every patch in 0..@columns * @rows {
    if is_in_reach(segment, @x_of(patch), @y_of(patch), reach) {
      result.0 <= patch / @columns < result.1
    }
  }

  prove every patch in 0..@columns * @rows {
    0 <= patch / @columns < @rows
      and if is_in_reach(segment, @x_of(patch), @y_of(patch), reach) {
        min(segment.from.y, segment.to.y) - reach
          <= @y_of(patch)
          <= max(segment.from.y, segment.to.y) + reach
      }
  } by {
    reach_is_in_bounds(segment, @x_of(patch), @y_of(patch), reach)
  }

  (low, high) = (min(segment.from.y, segment.to.y), max(segment.from.y, segment.to.y))
  (@row_from(low - reach), @row_from(high + reach + 1))
}

// The same, for the columns of one row.
pub fn Grid.columns_near(self, segment: Segment, reach: Int, row: Int) -> (Int, Int) {
  claim 0 <= result.0 and result.1 <= @columns
  claim every patch in 0..@columns * @rows {
    if patch / @columns == row and is_in_reach(segment, @x_of(patch), @y_of(patch), reach) {
      result.0 <= patch % @columns < result.1
    }
  }

  y = @origin.y + row * @step
  Segment { from, to } = segment
  (west, east) = if from.y == to.y {
    (min(from.x, to.x), max(from.x, to.x))
  } else {
    below = x_on(segment, max(y - reach, min(from.y, to.y)))
    above = x_on(segment, min(y + reach, max(from.y, to.y)))
    (min(below, above) - 1, max(below, above) + 1)
  }

  prove every patch in 0..@columns * @rows {
    if patch / @columns == row and is_in_reach(segment, @x_of(patch), @y_of(patch), reach) {
      west - reach <= @x_of(patch) <= east + reach
    }
  } by {
    reach_is_in_bounds(segment, @x_of(patch), y, reach)
    if from.y != to.y { reach_is_by_slope(segment, @x_of(patch), y, reach) }
  }

  (@column_from(west - reach), @column_from(east + reach + 1))
}

// Where a sloping segment is at this y, to within a millimeter.
fn x_on(segment: Segment, y: Int) -> Int {
  Segment { from, to } = segment
  from.x + (to.x - from.x) * (y - from.y) / (to.y - from.y)
}

// Sets every patch whose center is inside the outline.
fn Grid.fill(self, edit marks: [Bool], outline: [Point], mark: Bool) {
  bounds = Bounds.around(outline)
  edges = geometry.edges(outline)
  for row in @row_from(bounds.low.y)..@row_from(bounds.high.y) {
    y = @origin.y + row * @step
    crossings = edges.filter_map(edge => edge.crossing_at(y).map(x => (x, edge.rise()))).sorted()
    var winding = 0
    for i in 1..crossings.size {
      (west, rise) = crossings[i - 1]
      winding += rise
      if winding == 0 { continue }
      for column in @column_from(west)..@column_from(crossings[i].0) {
        marks[row * @columns + column] = mark
      }
    }
  }
}

pub fn sample(yard: Lawn, width: Width) -> Patches {
  grid = Grid.over(Bounds.around(yard.outline), width / 10)
  var is_lawn = List.filled(grid.patch_count(), false)
  grid.fill(edit is_lawn, yard.outline, true)
  for obstacle in yard.obstacles() { grid.fill(edit is_lawn, obstacle, false) }
  Patches { grid, is_lawn }
}
