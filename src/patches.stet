// Samples the lawn as square patches, a tenth as wide as the mower. A patch goes by its center.
part proofs/patches, proofs/sampling

import ./exact { Position, Share, covers_at, goes_over, is_inside, passing, side_of }
import ./geometry { Bounds, Outline, Point, Segment }
import ./lawn { Lawn, Width }

// Patches are numbered row by row, from the one in the southwest, whose center is `origin`.
pub data Grid { origin: Point, step: Int, columns: Int, rows: Int }
  where step >= 1 and columns >= 1 and rows >= 1

// Beds, trees and what's outside the outline are all off limits.
pub type Surface = off_limits | grass | paving

pub data Patches { grid: Grid, surfaces: List<Surface> }
  where surfaces.size == grid.columns * grid.rows

pub fn Patches.count(self, wanted: Surface) -> Int { @surfaces.count(surface => surface == wanted) }

// The surface of the patch whose square has this point. Beyond the grid is outside the outline.
pub fn Patches.at(self, point: Point) -> Surface {
  Grid { origin, step, columns, rows } = @grid
  column = (point.x - origin.x + step / 2).floor_div(step)
  row = (point.y - origin.y + step / 2).floor_div(step)
  if 0 <= column < columns and 0 <= row < rows {
    @surfaces[row * columns + column]
  } else {
    :off_limits
  }
}

pub fn Grid.over(bounds: Bounds, step: Int) -> Grid {
  Grid {
    origin: Point { x: bounds.low.x + step / 2, y: bounds.low.y + step / 2 },
    step,
    columns: (bounds.high.x - bounds.low.x) / step + 1,
    rows: (bounds.high.y - bounds.low.y) / step + 1,
  }
}

pub fn Grid.patch_count(self) -> Int { @columns * @rows }

// Where a patch's center is, for claims.
pub spec fn Grid.x_of(self, patch: Int) -> Int { @origin.x + patch % @columns * @step }

pub spec fn Grid.y_of(self, patch: Int) -> Int { @origin.y + patch / @columns * @step }

pub spec fn Grid.position_of(self, patch: Int) -> Position {
  Position { x: @x_of(patch), y: @y_of(patch), scale: 1 }
}

pub fn Grid.center(self, patch: Int) -> Point {
  Point { x: @origin.x + patch % @columns * @step, y: @origin.y + patch / @columns * @step }
}

// The first column whose centers are at or east of x. If there's none, it's `columns`.
fn Grid.column_from(self, x: Int) -> Int {
  claim 0 <= result <= @columns
  claim every column in 0..@columns { (column >= result) == (@origin.x + column * @step >= x) }

  (x - @origin.x).ceil_div(@step).clamp(0, @columns)
}

fn Grid.row_from(self, y: Int) -> Int {
  claim 0 <= result <= @rows
  claim every row in 0..@rows { (row >= result) == (@origin.y + row * @step >= y) }

  (y - @origin.y).ceil_div(@step).clamp(0, @rows)
}

// Visits, with its center, every patch within `reach` of the segment, and some that are further.
pub fn Grid.each_near(self, segment: Segment, reach: Int, visit: fn(Int, Point)) {
  (first_row, end_row) = @rows_near(segment, reach)
  for row in first_row..end_row {
    y = @origin.y + row * @step
    (first, end) = @columns_near(segment, reach, row)
    for column in first..end {
      visit(row * @columns + column, Point { x: @origin.x + column * @step, y })
    }
  }
}

// Whether (x, y) is at most `reach` across and `reach` up or down from some point of the segment.
pub spec fn is_in_reach(segment: Segment, x: Int, y: Int, reach: Int) -> Bool {
  any share: Share { is_in_reach_at(segment, share, x, y, reach) }
}

// Returns the first row that has a patch in reach, and the one after the last.
pub fn Grid.rows_near(self, segment: Segment, reach: Int) -> (Int, Int) {
  claim 0 <= result.0 and result.1 <= @rows
  claim every patch in 0..@columns * @rows {
    if is_in_reach(segment, @x_of(patch), @y_of(patch), reach) {
      result.0 <= patch / @columns < result.1
    }
  }

  prove every patch in 0..@columns * @rows {
    0 <= patch / @columns < @rows
      and if is_in_reach(segment, @x_of(patch), @y_of(patch), reach) {
        min(segment.from.y, segment.to.y) - reach
          <= @y_of(patch)
          <= max(segment.from.y, segment.to.y) + reach
      }
  }

  (low, high) = (min(segment.from.y, segment.to.y), max(segment.from.y, segment.to.y))
  (@row_from(low - reach), @row_from(high + reach + 1))
}

// The same, for the columns of one row.
pub fn Grid.columns_near(self, segment: Segment, reach: Int, row: Int) -> (Int, Int) {
  claim 0 <= result.0 and result.1 <= @columns
  claim every patch in 0..@columns * @rows {
    if patch / @columns == row and is_in_reach(segment, @x_of(patch), @y_of(patch), reach) {
      result.0 <= patch % @columns < result.1
    }
  }

  y = @origin.y + row * @step
  Segment { from, to } = segment
  (west, east) = if from.y == to.y {
    (min(from.x, to.x), max(from.x, to.x))
  } else {
    below = x_on(segment, max(y - reach, min(from.y, to.y)))
    above = x_on(segment, min(y + reach, max(from.y, to.y)))
    (min(below, above) - 1, max(below, above) + 1)
  }

  prove every patch in 0..@columns * @rows {
    if patch / @columns == row and is_in_reach(segment, @x_of(patch), @y_of(patch), reach) {
      west - reach <= @x_of(patch) <= east + reach
    }
  } by {
    if from.y != to.y { reach_is_by_slope(segment, @x_of(patch), y, reach) }
  }

  (@column_from(west - reach), @column_from(east + reach + 1))
}

// Where a sloping segment is at this y, to within a millimeter.
fn x_on(segment: Segment, y: Int) -> Int {
  Segment { from, to } = segment
  from.x + (to.x - from.x) * (y - from.y) / (to.y - from.y)
}

// Where an edge crosses a row, and 1 if it's going north or -1 if it's going south.
data Intercept { x: Int, rise: Int }

// Changes one surface to another, and leaves the rest alone.
data Change { from: Surface, to: Surface }

fn Change.of(self, surface: Surface) -> Surface {
  if surface == @from { @to } else { surface }
}

// Changes every patch whose center is inside the outline.
fn Grid.fill(self, edit marks: [Surface], outline: [Point], change: Change) {
  proved require marks.size == @columns * @rows

  claim every patch in 0..marks.size {
    is_set = is_inside(outline, @position_of(patch))
    marks[patch] == if is_set { change.of((old marks)[patch]) } else { (old marks)[patch] }
  }

  bounds = Bounds.around(outline)
  prove every patch in 0..marks.size {
    if is_inside(outline, @position_of(patch)) { bounds.low.y <= @y_of(patch) < bounds.high.y }
  } by {
    outside_above_and_below(outline, bounds, @position_of(patch))
  }

  for row in @row_from(bounds.low.y)..@row_from(bounds.high.y) {
    invariant every patch in 0..marks.size {
      is_set = patch / @columns < row and is_inside(outline, @position_of(patch))
      marks[patch] == if is_set { change.of((old marks)[patch]) } else { (old marks)[patch] }
    }

    @fill_row(edit marks, row, intercepts_at(outline, @origin.y + row * @step), change)
  }
}

// Returns them from west to east.
fn intercepts_at(outline: [Point], y: Int) -> List<Intercept> {
  claim is_west_to_east(result) and result.sum(intercept => intercept.rise) == 0
  claim every position: Position {
    if position.y == y and position.scale == 1 {
      winding_at(result, position.x) == exact.winding(outline, position)
    }
  }

  var intercepts = List<Intercept>()
  for i, edge in geometry.edges(outline) {
    invariant intercepts.sum(intercept => intercept.rise)
      == if 0 < i < outline.size { Int(outline[i].y > y) - Int(outline[0].y > y) } else { 0 }
    invariant every position: Position {
      if position.y == y and position.scale == 1 {
        winding_at(intercepts, position.x)
          == range_list(0, i).sum(at => passing(side_of(outline, at), position))
      }
    }

    if edge.crossing_at(y) is some(x) { intercepts.push(Intercept { x, rise: edge.rise() }) }
  }

  intercepts.sorted_by(intercept => intercept.x)
}

fn Grid.fill_row(self, edit marks: [Surface], row: Int, intercepts: [Intercept], change: Change) {
  proved require marks.size == @columns * @rows and 0 <= row < @rows
  proved require is_west_to_east(intercepts) and intercepts.sum(intercept => intercept.rise) == 0

  claim every patch in 0..marks.size {
    is_set = patch / @columns == row and winding_at(intercepts, @x_of(patch)) != 0
    marks[patch] == if is_set { change.of((old marks)[patch]) } else { (old marks)[patch] }
  }

  var winding = 0
  for i, intercept in intercepts {
    // It's the winding just west of this intercept.
    invariant winding == intercepts[..i].sum(passed => passed.rise)
    invariant every patch in 0..marks.size {
      is_passed = i > 0 and @x_of(patch) < intercepts[i - 1].x
      is_set = patch / @columns == row and is_passed and winding_at(intercepts, @x_of(patch)) != 0
      marks[patch] == if is_set { change.of((old marks)[patch]) } else { (old marks)[patch] }
    }

    prove every patch in 0..marks.size {
      if is_between(intercepts, i, @x_of(patch)) { winding_at(intercepts, @x_of(patch)) == winding }
    } by {
      winding_between(intercepts, i, @x_of(patch))
    }

    if winding != 0 {
      @fill_span(edit marks, row, intercepts[i - 1].x, intercept.x, change)
    }

    winding += intercept.rise
  }
}

fn Grid.fill_span(self, edit marks: [Surface], row: Int, west: Int, east: Int, change: Change) {
  proved require marks.size == @columns * @rows and 0 <= row < @rows

  claim every patch in 0..marks.size {
    is_set = patch / @columns == row and west <= @x_of(patch) < east
    marks[patch] == if is_set { change.of((old marks)[patch]) } else { (old marks)[patch] }
  }

  first = @column_from(west)
  for column in first..@column_from(east) {
    patch = row * @columns + column
    marks[patch] = change.of(marks[patch])
  }
}

// Sets every patch of grass whose center is inside any of the shapes.
fn Grid.cover_grass(self, edit marks: [Surface], shapes: [Outline], surface: Surface) {
  proved require marks.size == @columns * @rows

  claim every patch in 0..marks.size {
    is_set = (old marks)[patch] is :grass and is_in_any(shapes, @position_of(patch))
    marks[patch] == if is_set { surface } else { (old marks)[patch] }
  }

  for shape in shapes {
    @fill(edit marks, shape, Change { from: :grass, to: surface })
  }
}

spec fn is_in_any(shapes: [Outline], position: Position) -> Bool {
  any shape in shapes { is_inside(shape, position) }
}

pub fn sample(yard: Lawn, width: Width) -> Patches {
  // A patch counts just if its center is inside the outline, and inside no bed or tree. It's then
  // paving if its center is inside some paving, and otherwise grass.
  claim every patch, surface in result.surfaces {
    center = result.grid.position_of(patch)
    if not is_inside(yard.outline, center) or is_in_any(yard.obstacles(), center) {
      surface is :off_limits
    } else if is_in_any(yard.paving, center) {
      surface is :paving
    } else {
      surface is :grass
    }
  }

  // The patches reach every corner of the lawn.
  claim result.grid.step == width / 10
  claim every corner in yard.outline { result.grid.spans(corner) }

  grid = Grid.over(Bounds.around(yard.outline), width / 10)
  var surfaces = List.filled(grid.patch_count(), Surface.off_limits)
  grid.fill(edit surfaces, yard.outline, Change { from: :off_limits, to: :grass })
  grid.cover_grass(edit surfaces, yard.obstacles(), :off_limits)
  grid.cover_grass(edit surfaces, yard.paving, :paving)
  Patches { grid, surfaces }
}

// Whether the point is in one of the squares.
pub spec fn Grid.spans(self, point: Point) -> Bool {
  0 <= point.x - @origin.x + @step / 2 < @columns * @step
    and 0 <= point.y - @origin.y + @step / 2 < @rows * @step
}
