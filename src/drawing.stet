// Reads the text in which a groundskeeper draws a lawn. README.md describes it.
import ./exact
import ./geometry { Bounds, Outline, Point }
import ./lawn { Lawn, Tree, Width }

// Within this many meters, the products in the geometry module fit in an i128.
const max_meters = 100_000.0

// How far from the lawn's edge a gate may be written, in millimeters.
const gate_reach = 1000

const max_gates = 8

// The largest rectangle around a lawn, in squares as wide as the mower.
const max_squares = 4_000_000

pub table Problem | message: Str {
  unknown_word    | "expected lawn, bed, tree, paving, path or gate"
  bad_number      | "expected a number of meters from -100000 to 100000"
  bad_point       | "expected a point, such as 3,4.5"
  bad_circle      | "expected a center and a radius, such as 3,4.5 0.25"
  bad_radius      | "a radius has to be at least 0.001"
  bad_path        | "a path needs a width and two different points"
  too_few_corners | "a shape needs at least three corners"
  flat            | "the corners are all on one line"
  tangled         | "the outline crosses or touches itself, so check the order of its corners"
  tangled_curve   | "the curve crosses or touches itself once it's smoothed, so add more points or leave out curve"
  second_lawn     | "there's already a lawn"
  ninth_gate      | "there are already eight gates"
  no_lawn         | "there's no lawn"
  no_gate         | "there's no gate"
  far_gate        | "the gate is more than 1 m from the lawn's edge"
  too_large       | "the lawn is too large for this width, so check that it's drawn in meters"
}

// A problem with the whole drawing has no line number.
pub data Mistake { line_number: Int?, problem: Problem }

pub fn Mistake.message(self) -> Text {
  prefix = if @line_number is some(number) { "line {number}: " } else { "" }
  "{prefix}{@problem.message}"
}

// A gate's place is on the outline.
pub data Gate { place: Point, line_number: Int }

// The gates are in the order that they were written.
pub data Drawing {
  outline: Outline,
  beds: List<Outline>,
  trees: List<Tree>,
  paving: List<Outline>,
  gates: List<Gate>,
} where gates.size > 0

// The lawn as it would be with this gate alone, which is all that the planner sees.
pub fn Drawing.lawn_from(self, gate: Gate) -> Lawn {
  Lawn { outline: @outline, beds: @beds, trees: @trees, paving: @paving, gate: gate.place }
}

// What the lines so far have drawn.
type Sketch {
  outline: Outline? = none,
  beds: List<Outline> = [],
  trees: List<Tree> = [],
  paving: List<Outline> = [],
  gates: List<WrittenGate> = [],
}
  claim if @outline is some(outline) { not exact.meets_itself(outline) }

// A gate can't be judged until the lawn is known, which may be on a later line.
data WrittenGate { place: Point, line_number: Int }

pub fn parse(text: Str) -> Drawing {
  claim if succeeds { not exact.meets_itself(result.outline) }

  var sketch = Sketch {}
  for index, line in with_plain_line_ends(text).lines() {
    (content, _) = line.cut('#')
    line_number = index + 1
    sketch.add(content.words().list(), line_number) catch problem {
      fail Mistake { line_number, problem }
    }
  }

  outline = sketch.outline else fail Mistake { line_number: none, problem: :no_lawn }
  if sketch.gates.is_empty() { fail Mistake { line_number: none, problem: :no_gate } }

  gates = sketch.gates.map(written => {
    place = gate_on(outline, written.place)
      else fail Mistake { line_number: written.line_number, problem: :far_gate }
    Gate { place, line_number: written.line_number }
  })

  Drawing { outline, beds: sketch.beds, trees: sketch.trees, paving: sketch.paving, gates }
}

pub fn check_size(drawn: Drawing, width: Width) {
  claim fails == exact.spans_more_than(drawn.outline, 4_000_000 * width * width)

  if Bounds.around(drawn.outline).area() > max_squares * width * width {
    fail Mistake { line_number: none, problem: :too_large }
  }
}

// Moves the gate onto the edge. Returns none if that's too far.
fn gate_on(outline: Outline, written: Point) -> Point? {
  claim (result is not none) == any corner in 0..outline.size {
    exact.passes_within(exact.side_of(outline, corner), written, 1000)
  }

  // It stays within 1 m of where it was written, apart from rounding to a millimeter.
  claim if result is some(gate) {
    exact.in_disc(gate.x - written.x, gate.y - written.y, 1, 2 * 1001)
  }

  if not geometry.edges(outline).any(side => side.comes_within(written, gate_reach)) { return none }

  gate = geometry.closest_on(outline, written)
  if not written.covers(gate, 2 * (gate_reach + 1)) {
    panic("the nearest part of the edge is in reach, and rounding moves it under a millimeter")
  }

  gate
}

// A comment has to end wherever an editor may show a new line, or it would hide the next shape.
fn with_plain_line_ends(text: Str) -> Text {
  var plain = Text(text)
  for line_end in ["\r\n", "\r", "\u{B}", "\u{C}", "\u{85}", "\u{2028}", "\u{2029}"] {
    plain = plain.replace(line_end, "\n")
  }

  plain
}

fn Sketch.add(edit self, words: [Str], line_number: Int) {
  match words {
    [] => {}
    ["lawn", ..] => {
      if @outline is not none { fail Problem.second_lawn }
      @outline = parse_lawn(words[1..])
    }
    ["bed", ..] => @beds.push(parse_shape(words[1..]))
    ["tree", ..] => {
      (center, radius) = parse_circle(words[1..])
      @trees.push(Tree { center, radius })
    }
    ["paving", ..] => @paving.push(parse_shape(words[1..]))
    ["path", ..] => @paving.append(parse_path(words[1..]))
    ["gate", word] => {
      if @gates.size == max_gates { fail Problem.ninth_gate }
      @gates.push(WrittenGate { place: parse_point(word), line_number })
    }
    ["gate", ..] => fail Problem.bad_point
    else => fail Problem.unknown_word
  }
}

// Only a curve can fail here. Rounding can put several of its points on one millimeter, which isn't
// touching.
fn parse_lawn(words: [Str]) -> Outline {
  claim if succeeds { not exact.meets_itself(result) }

  outline = without_repeats(parse_shape(words))
  if geometry.is_tangled(outline) { fail Problem.tangled_curve }
  outline
}

fn parse_shape(words: [Str]) -> Outline {
  match words {
    ["circle", ..] => {
      (center, radius) = parse_circle(words[1..])
      lawn.circle(center, radius)
    }
    ["curve", ..] => lawn.curve(parse_corners(words[1..]))
    else => parse_corners(words)
  }
}

fn parse_corners(words: [Str]) -> Outline {
  claim if succeeds { not exact.meets_itself(result) }

  corners = without_repeats(words.map(word => parse_point(word)))
  sides = geometry.edges(corners)
  if corners.all(corner => sides[0].leftward(corner) == 0) { fail Problem.flat }
  if geometry.is_tangled(corners) { fail Problem.tangled }
  corners
}

fn without_repeats(take points: List<Point>) -> Outline {
  points.dedup()
  if points.size > 1 and points.first() == points.last() { points.truncate(points.size - 1) }
  Outline.of(points) else fail Problem.too_few_corners
}

fn parse_path(words: [Str]) -> List<Outline> {
  [size, ..] = words else fail Problem.bad_path
  if not (size.to_float() is some(meters) and meters > 0) { fail Problem.bad_path }

  breadth = parse_millimeters(size)
  if breadth < 1 { fail Problem.bad_path }

  var points = words[1..].map(word => parse_point(word))
  points.dedup()
  if points.size < 2 { fail Problem.bad_path }
  lawn.path(points, breadth)
}

fn parse_circle(words: [Str]) -> (Point, Int) {
  [center, size] = words else fail Problem.bad_circle
  radius = parse_millimeters(size)
  if radius < 1 { fail Problem.bad_radius }
  (parse_point(center), radius)
}

fn parse_point(word: Str) -> Point {
  (x, some(y)) = word.cut(',') else fail Problem.bad_point
  Point { x: parse_millimeters(x), y: parse_millimeters(y) }
}

// Reads meters, and returns the nearest millimeter.
fn parse_millimeters(word: Str) -> Int {
  meters = word.to_float() else fail Problem.bad_number
  if not (-max_meters <= meters <= max_meters) { fail Problem.bad_number }
  geometry.nearest_int(meters * 1000)
}
