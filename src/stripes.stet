// Lays parallel stripes between the edging laps, and groups them into pieces.
import vectors { Vec2, vec2 }
import ./edging { Lap }
import ./geometry { Point, Segment }
import ./lawn { Width }
import ./route { Track }
import ./site { Site }
import ./spans { Span }

// The direction of the stripes, in degrees counterclockwise from east.
pub type Degrees = Decimal(1)

// A place on a lap: `point` is on the side that leaves the corner with this number. A stripe that
// paving cuts short has a stop that's on no lap.
pub data Stop { lap: Int?, corner: Int, point: Point }

// A stripe is driven from `from` to `to`. Even rows run out and odd rows run back, so the pattern
// lines up on both sides of a bed. `span` is the part of its row that it takes up, low end first.
// One that's all paving is only ever driven to get somewhere else.
pub data Stripe { row: Int, span: (F64, F64), from: Stop, to: Stop, is_paved: Bool = false }

// The numbers of some stripes in successive rows, which can be mowed back and forth.
pub type Piece = List<Int>

// `along` is how far the stop is along its row.
data RowStop { along: F64, stop: Stop }

// The outer lap is `breadth` across, from `offset`, and the rows divide that into equal `gaps`.
pub type Rows { pub readonly along: Vec2<F64>, offset: F64, breadth: F64, gaps: Int }

// No row is needed at either extreme, where the lap itself cuts.
pub fn Rows.new(laps: [Lap], direction: Degrees, width: Width) -> Rows {
  along = heading(direction)
  offsets = laps[0].map(corner => corner.vector().dot(along.perpendicular())).sorted()
  breadth = offsets[offsets.size - 1] - offsets[0]

  // Rounding a stripe's ends can move it by nearly a millimeter, which mustn't open a gap.
  gaps = geometry.nearest_int((breadth / F64(width - 2)).ceil())
  Rows { along, offset: offsets[0], breadth, gaps }
}

// This is a row's number for a point on it, and a fraction between rows.
fn Rows.level(self, point: Point) -> F64 {
  (point.vector().dot(@along.perpendicular()) - @offset) / @breadth * F64(@gaps) - 1
}

// If the mower only just fits, the outer lap is one point, and has no breadth to divide.
pub fn Rows.nearest(self, point: Point) -> Int {
  if @gaps == 0 { 0 } else { geometry.nearest_int(@level(point)) }
}

pub fn Rows.distance_along(self, point: Point) -> F64 { point.vector().dot(@along) }

// Rounding a point on the rounded stripe instead could move it far enough to open a gap.
fn Rows.stop_at(self, row: Int, along: F64) -> RowStop {
  across = @offset + F64(row + 1) * @breadth / F64(@gaps)
  point = Point.nearest_to(@along * along + @along.perpendicular() * across)
  RowStop { along, stop: Stop { lap: none, corner: 0, point } }
}

fn Stripe.between(row: Int, low: RowStop, high: RowStop) -> Stripe {
  (from, to) = if row % 2 == 0 { (low, high) } else { (high, low) }
  Stripe { row, span: (low.along, high.along), from: from.stop, to: to.stop }
}

// Returns its stops, low end first.
pub fn Stripe.ends(self) -> (Stop, Stop) {
  if @row % 2 == 0 { (@from, @to) } else { (@to, @from) }
}

// The span is measured from the stripe's low end.
pub fn Stripe.part(self, span: Span, rows: Rows) -> Stripe {
  low = if span.start == 0 {
    RowStop { along: @span.0, stop: @ends().0 }
  } else {
    rows.stop_at(@row, @span.0 + span.start)
  }

  high = if span.end == @path().length() {
    RowStop { along: @span.1, stop: @ends().1 }
  } else {
    rows.stop_at(@row, @span.0 + span.end)
  }

  Stripe.between(@row, low, high)
}

// Sorts the stops of one lap in the order that it passes them.
pub fn Stop.progress(self, corners: Lap) -> (Int, F64) {
  (@corner, @point.distance(corners[@corner]))
}

pub fn Stripe.path(self) -> Segment { Segment { from: @from.point, to: @to.point } }

pub fn Stripe.track(self) -> Track {
  if @is_paved { :crossing } else if @row % 2 == 0 { :stripe_out } else { :stripe_back }
}

pub fn heading(direction: Degrees) -> Vec2<F64> {
  angle = F64(direction).to_radians()
  vec2(angle.cos(), angle.sin())
}

// Returns the stripes in order of their rows, and in each row in order of their spans.
pub fn lay(laps: [Lap], rows: Rows) -> List<Stripe> {
  var stripes = List<Stripe>()
  for row, stops in stops_on_rows(laps, rows) {
    for ends in stops.sorted_by(end => end.along).chunks(2) {
      stripes.push(Stripe.between(row, ends[0], ends[1]))
    }
  }

  stripes
}

// Finds where the laps cross each row.
fn stops_on_rows(laps: [Lap], rows: Rows) -> List<List<RowStop>> {
  if rows.gaps < 2 { return [] }

  var stops = List.filled(rows.gaps - 1, List<RowStop>())
  for lap, corners in laps {
    // Each corner's level is worked out once, so a lap crosses each row an even number of times.
    levels = corners.map(at => rows.level(at))
    for corner, side in geometry.edges(corners) {
      (start, end) = (levels[corner], levels[(corner + 1) % corners.size])
      first = max(geometry.nearest_int(min(start, end).ceil()), 0)
      for row in first..min(geometry.nearest_int(max(start, end).ceil()), stops.size) {
        position = side.from.vector().mix(side.to.vector(), (F64(row) - start) / (end - start))
        stop = Stop { lap, corner, point: Point.nearest_to(position) }
        stops[row].push(RowStop { along: position.dot(rows.along), stop })
      }
    }
  }

  stops
}

// A piece goes on for as long as each stripe has just one neighbor in the next row, and shares it
// with no other. Stripes that the laps make needless are in no piece.
pub fn divide(stripes: [Stripe], site: Site) -> List<Piece> {
  needed = List.filled_by(stripes.size, i => i).filter(i => stripes[i].is_needed(site))

  var pieces = List<Piece>(), piece_of = Map<Int, Int>(), previous = List<Int>()
  for row in needed.chunks_by(i => stripes[i].row) {
    for i in row {
      if previous.filter(j => stripes[j].borders(stripes[i])) is [below]
          and row.count(j => stripes[below].borders(stripes[j])) == 1 {
        piece = piece_of.get(below) else panic("the previous row's stripes are in pieces")
        pieces[piece].push(i)
        piece_of[i] = piece
      } else {
        piece_of[i] = pieces.size
        pieces.push([i])
      }
    }

    previous = copy row
  }

  pieces
}

fn Stripe.is_needed(self, site: Site) -> Bool {
  path = @path()
  if site.laps_miss(:grass, path) { return true }

  // A stone or a path may cover the little that the laps leave it, which mustn't change the route.
  // That doesn't go for a drive whose only grass is a verge.
  is_whole = @from.lap is not none and @to.lap is not none
  is_whole
    and not @is_paved
    and site.laps_miss(:paving, path)
    and site.laps_miss(:grass, path, margin: 3 * site.width)
}

fn Stripe.borders(self, above: Stripe) -> Bool {
  above.row == @row + 1 and above.span.0 <= @span.1 and @span.0 <= above.span.1
}
