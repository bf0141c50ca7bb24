import vectors { vec2 }
import ./geometry { Segment }
import ./samples { at, lawn_of }

const square = "lawn 0,0 4,0 4,4 0,4\n"

test "a drawing has a lawn, beds, trees and a gate, in any order" {
  yard = lawn_of("""
    # The gate goes on the nearest part of the edge.
    gate -0.3,1.5
    tree 3,3 0.25  # an apple

    lawn 0,0 4,0 4,4 0,4 0,0
    bed 1,1 2,1 1.5,2.0004
    bed circle 1,3 0.5
    bed curve 2,1 3,1 3,2
    """)
  expect yard.outline.size == 4
  expect yard.gate == Point { x: 0, y: 1500 }
  expect yard.trees == [Tree { center: Point { x: 3000, y: 3000 }, radius: 250 }]
  expect yard.beds[0][2] == Point { x: 1500, y: 2000 }
  expect yard.beds[1] == lawn.circle(Point { x: 1000, y: 3000 }, 500)
  expect yard.beds[2].size == 24
  expect yard.obstacles().size == 4
}

test "a file from Windows reads the same" {
  expect parse("\u{FEFF}lawn 0,0 4,0 4,4 0,4\r\ngate 0,1\r\n") == parse("{square}gate 0,1")
}

test "a comment that ends in a bare carriage return doesn't hide the next bed" {
  expect parse("{square}gate 0,1  # by the shed\rbed 1,1 2,1 2,2\r").beds.size == 1
}

// Whatever Unicode says must begin a new line.
table LineEnd | text: Str {
  lf          | "\n"
  cr_lf       | "\r\n"
  cr          | "\r"
  vertical    | "\u{B}"
  page        | "\u{C}"
  next        | "\u{85}"
  line        | "\u{2028}"
  paragraph   | "\u{2029}"
}

test "however the lines end, every shape is read and every line is counted" (
  beds: List<(Bool, LineEnd)>,
) {
  var text = "{square}gate 0,1\n"
  for (has_comment, end) in beds {
    text += "bed 1,1 2,1 2,2{if has_comment { " # roses" } else { "" }}{end.text}"
  }

  expect parse(text).beds.size == beds.size
  expect mistake_in("{text}pond")?.line_number == beds.size + 3
}

fn mistake_in(text: Str) -> Mistake? {
  _ = parse(text) catch mistake { return mistake }
  none
}

fn problem_in(line: Str) -> Problem? {
  _ = parse("{square}gate 0,1\n{line}") catch mistake {
    expect mistake.line_number == 3
    return mistake.problem
  }

  none
}

test "each mistake is named, with its line" {
  expect problem_in("pond 1,1 2") == :unknown_word
  expect problem_in("tree {each("x", "nan", "inf", "100001", "-1e300", "")},1 1") == :bad_number
  expect problem_in("bed 1,1 2 3,3") == :bad_point
  expect problem_in("gate 1,1 2,2") == :bad_point
  expect problem_in("tree 1,1") == :bad_circle
  expect problem_in("bed circle 1,1 0") == :bad_radius
  expect problem_in("bed 1,1 2,2 2,2 1,1") == :too_few_corners
  expect problem_in("bed 1,1 2,2 3,3") == :flat
  expect problem_in("bed 1,1 2,2 2,1 1,2") == :tangled
  expect problem_in(square) == :second_lawn
  expect problem_in("gate 0,2") is none
  expect parse("") fails Mistake { line_number: none, problem: :no_lawn }
  expect parse(square) fails Mistake { line_number: none, problem: :no_gate }
}

test "paving takes a shape as a bed does" {
  shape = each("1,1 2,1 1.5,2", "circle 1,3 0.5", "curve 2,1 3,1 3,2")
  yard = lawn_of("{square}gate 0,1\nbed {shape}\npaving {shape}\npaving {shape}")
  expect yard.paving == yard.beds + yard.beds
  expect yard.obstacles().size == 1
}

test "a path may repeat a point, cross itself and end where it began" {
  expect parse("{square}gate 0,1\npath 1.2 0,0 3,3 3,3 3,0 0,3 0,0").paving
    == lawn.path([at(0, 0), at(3000, 3000), at(3000, 0), at(0, 3000), at(0, 0)], 1200)
}

test "a path needs a width and two different points" {
  no_width = each("", "0", "0.0004", "-1", "-1e9", "nan", "wide")
  expect problem_in("path {no_width} 0,0 1,1 2,2") == :bad_path
  expect problem_in("path {each("", "1", "1 2,2", "1 2,2 2,2.0004 2,2")}") == :bad_path
  expect problem_in("path 0.001 2,2 2,2.001") is none
  expect problem_in("path 1 0,0 1;1") == :bad_point
  expect problem_in("path 100001 0,0 1,1") == :bad_number
}

// A model of two sides meeting, which walks along both. It counts the points that they share, and
// stops at two. Among corners from 0 to 3, sides can only meet in steps of 1/18 or coarser.
fn shared_points(first: Segment, second: Segment) -> Int {
  var found = List<Point>()
  for steps in 1..=18 {
    for here in walk(first, steps) {
      if walk(second, steps).has(here) { found.push_unique(here) }
      if found.size == 2 { return 2 }
    }
  }

  found.size
}

// The points are scaled by a number that every count of steps divides.
fn walk(side: Segment, steps: Int) -> List<Point> {
  List.filled_by(steps + 1, done => Point {
    x: (side.from.x * (steps - done) + side.to.x * done) * (12_252_240 / steps),
    y: (side.from.y * (steps - done) + side.to.y * done) * (12_252_240 / steps),
  })
}

fn problem_with(written: [Point]) -> Problem? {
  sides = geometry.edges(written).filter(side => side.from != side.to)
  if sides.size < 3 { return :too_few_corners }
  if sides.all(side => side.vector().cross(sides[0].vector()) == 0) { return :flat }
  for later, side in sides {
    for earlier, other in sides[..later] {
      are_neighbors = later - earlier == 1 or later - earlier == sides.size - 1
      if shared_points(side, other) > Int(are_neighbors) { return :tangled }
    }
  }

  none
}

type Coordinate = Int where 0 <= it <= 3
type Places = List<(Coordinate, Coordinate)> where 3 <= it.size <= 7

test "a shape is refused just if its written sides meet, or a lawn's curve does" (places: Places) {
  written = places.map(((x, y)) => Point { x, y })
  (scale, start) = each((1, 0), (66_666_666, -100_000_000))
  words = written.map(point => {
    "{meters(start + scale * point.x)},{meters(start + scale * point.y)}"
  })

  kind = each("", "curve")
  shape = "{kind} {words.join(" ")}"
  expect problem_in("bed {shape}") == problem_with(written)
  expect problem_in("paving {shape}") == problem_with(written)

  // A lawn's curve is judged too, once its points have passed.
  var expected = problem_with(written)
  placed = written.map(point => at(start + scale * point.x, start + scale * point.y))
  if expected is none and kind == "curve" and is_tangled_once_smoothed(placed) {
    expected = :tangled_curve
  }

  expect mistake_in("gate {words[0]}\nlawn {shape}")
    == expected.map(problem => Mistake { line_number: 2, problem })
}

// Rounding can put several of a curve's points on one millimeter, which draws nothing.
fn is_tangled_once_smoothed(written: [Point]) -> Bool {
  corners = Outline(without_standstills(written))
  geometry.is_tangled(Outline(without_standstills(lawn.curve(corners))))
}

fn without_standstills(points: [Point]) -> List<Point> {
  geometry.edges(points).filter(side => side.from != side.to).map(side => side.from)
}

type Reach = Int where 1 <= it <= 9000

test "a curved lawn is refused just if its pictured edge meets itself" (
  mouth: Reach,
  bottom: Reach,
  depth: Reach,
  bevel: u8,
) {
  // The notch goes into the lawn, or out of it as a tongue. One corner may be cut off.
  (east, end) = (15_000 + mouth / 4, 20_000 + each(-2, 2) * depth)
  written = [
    at(0, 0),
    at(30_000 - Int(bevel), 0),
    at(30_000, bevel),
    at(30_000, 20_000),
    at(east + 1, 20_000),
    at(15_001 + bottom / 4, end),
    at(15_000, end),
    at(15_000, 20_000),
    at(0, 20_000),
  ]
  words = written.map(point => "{meters(point.x)},{meters(point.y)}")
  expect (mistake_in("gate 0,0\nlawn curve {words.join(" ")}")?.line_number == 2)
    == is_tangled_once_smoothed(written)
  expect problem_in("{each("bed", "paving")} curve {words.join(" ")}") is none
}

test "a curve whose points are a millimeter apart doesn't touch itself for that" {
  corners = each("0,0 9,0 9.001,0.001 9,9 0,9", "0.001,0 9,0 9,9 0,9 0,0.001")
  expect mistake_in("lawn curve {corners}\ngate 0,0") is none
}

type Radius = Int where 1 <= it <= 100_000_000

test "a round lawn never touches itself" (radius: Radius) {
  for size in [radius, radius % 50 + 1].map(meters) {
    expect mistake_in("lawn circle 0,0 {size}\ngate {size},0") is none
  }
}

fn meters(millimeters: Int) -> Text { (F64(millimeters) / 1000).to_fixed(3) }

test "an outline may come within a millimeter of itself, but not touch" {
  kind = each("bed", "bed curve")
  expect problem_in("{kind} 0,0 4,0 4,4 2,0 0,4") == :tangled
  expect problem_in("{kind} 0,0 4,0 4,4 2,0.0004 0,4") == :tangled
  expect problem_in("{kind} 0,0 4,0 4,4 2,0.001 0,4") is none

  // A side doubles back, in the middle of the list and at each end of it.
  expect problem_in("{kind} {each("0,0 4,0 3,0 3,3", "4,0 3,0 3,3 0,0", "3,0 3,3 0,0 4,0")}")
    == :tangled

  // The last corner is just over the first side, or just short of it, by under a nanometer.
  expect problem_in("{kind} 0,0 90000.001,90000 0,90000 90000,89999.999") == :tangled
  expect problem_in("{kind} 0,0 90000.001,90000 0,90000 0.001,0.001") is none
}

fn expect_far_gate(text: Str, line_number: Int) {
  expect mistake_in(text)?.message()
    == "line {line_number}: the gate is more than 1 m from the lawn's edge"
}

type Gap = Int where 0 <= it <= 3000

test "a gate moves to the nearest part of the edge if that's within 1 m, and is otherwise refused" (
  seed: u64,
  side: u16,
  along: u8,
  gap: Gap,
  degrees: u16,
) {
  text = each(
    samples.awkward_drawing(seed),
    samples.awkward_drawing(seed, 30, vec2(99_600.0, -99_600.0)),
    "lawn circle 7,-2 3\ngate 10,-2",
  )
  sides = geometry.edges(parse(text).outline)
  chosen = sides[Int(side) % sides.size]
  start = chosen.from.vector().mix(chosen.to.vector(), F64(along) / 255)

  // Those that are 1 m straight out or straight in are rounded to either side of the limit.
  (heading, angle) = (chosen.vector().normalize_or_zero(), F64(degrees).to_radians())
  written = Point.nearest_to(
    start + each(
      vec2(angle.cos(), angle.sin()) * F64(gap),
      vec2(heading.y, -heading.x) * 1000,
      vec2(-heading.y, heading.x) * 1000,
    )
  )

  moved = "{text.lines()[0]}\ngate {meters(written.x)},{meters(written.y)}"
  distance = sides.map(edge => edge.distance(written)).min() else panic("a lawn has sides")
  if distance > 1000.000001 { expect_far_gate(moved, 2) }
  if distance < 999.999999 {
    // Rounding to a millimeter moves it by up to 0.71.
    gate = lawn_of(moved).gate
    expect gate.distance(written) < distance + 0.71
    expect sides.any(edge => edge.distance(gate) < 0.71)
  }
}

test "a gate may be exactly 1 m from a side or a corner, and no more" {
  expect lawn_of("{square}gate 1,2").gate == at(0, 2000)
  expect_far_gate("{square}gate 1.001,2", 2)
  expect lawn_of("{square}gate 4.6,4.8").gate == at(4000, 4000)
  expect_far_gate("{square}gate 5,4.001", 2)

  // The gate is 1 m from the slope, and the millimeter that it moves to is 0.08 mm further.
  slope = "lawn 0,0 12,5 0,5\n"
  expect lawn_of("{slope}gate 5,1").gate == at(4615, 1923)

  // This one is itself 0.08 mm too far from the slope.
  expect_far_gate("{slope}gate 4.993,0.997", 2)
}

test "a curve's edge is the smooth one, and a circle's is its polygon" {
  bulging = "lawn curve 0,0 16,0 16,16 0,16\n"
  expect lawn_of("{bulging}gate 8,-3").gate == at(8000, -2000)
  expect_far_gate("{bulging}gate 8,0", 2)
  expect lawn_of("lawn circle 0,0 5\ngate 6.006,0").gate == at(5006, 0)
  expect_far_gate("lawn circle 0,0 5\ngate 6.007,0", 2)
}

test "a bed's edge is no place for a gate, and the gate's own line is named" {
  expect_far_gate("# The plot\n\ngate 2,2\n{square}bed 2,2 3,2 3,3", 3)
}

test "each gate is placed on the edge, and keeps its line" {
  expect parse("gate 4.5,1\n\n# The plot\n{square}gate 2,0.3\r\ngate 4,1").gates == [
    Gate { place: at(4000, 1000), line_number: 1 },
    Gate { place: at(2000, 0), line_number: 5 },
    Gate { place: at(4000, 1000), line_number: 6 },
  ]
}

test "the first gate that's too far is reported, whatever the others are like" {
  expect_far_gate("{square}gate 0,1\ngate 2,2\ngate 9,9\ngate 4,1", 3)
}

test "a ninth gate is its line's mistake, which comes before a far gate or a missing lawn" {
  expect parse(square + "gate 0,1\n".repeat(8)).gates.size == 8
  text =
    each(square, "\n") + "gate {each("0,1", "2,2")}\n".repeat(8) + "gate {each("0,2", "x")}\npond"
  expect mistake_in(text)?.message() == "line 10: there are already eight gates"
}

fn is_too_large(shapes: Str, width: Width = 500) -> Bool {
  check_size(parse("{shapes}\ngate 0,0"), width) catch mistake {
    expect mistake == Mistake { line_number: none, problem: :too_large }
    return true
  }

  false
}

test "a lawn may be a square of 2,000 widths, and not a millimeter more" (width: Width) {
  (side, longer) = (meters(2000 * width), meters(2000 * width + 1))
  expect not is_too_large("lawn 0,0 {side},0 {side},{side} 0,{side}", width)
  expect is_too_large("lawn 0,0 {longer},0 {side},{side} 0,{side}", width)
  expect is_too_large("lawn 0,0 {side},0 0,-{longer}", width)
}

test "the size is that of the rectangle around the pictured edge, without beds or trees" {
  expect not is_too_large("lawn -100000,0 100000,0 100000,5 -100000,5")
  expect not is_too_large("{square}bed 0,0 90000,0 0,90000\ntree -90000,-90000 5000")
  expect not is_too_large("lawn curve 0,0 800,0 800,800 0,800")
  expect is_too_large("lawn curve 0,0 801,0 801,800 0,800")
  expect not is_too_large("lawn circle 499.99,0 499.99")
  expect is_too_large("lawn circle 500,0 500")
  expect is_too_large("lawn circle 100000,0 100000", 20_000)
}

test "a damaged drawing is read or refused, without a panic" (position: u16, byte: u8) {
  shapes = "bed curve 1,1 2,1 2,2\nbed circle 1,3 0.5\ntree 3,3 1e-1\npath 1 0,0 0,1 1,1"
  var bytes = copy "{square}{shapes}\ngate 0,1".bytes
  bytes[Int(position) % bytes.size] = byte
  _ = parse(bytes.utf8_lossy()) catch _ { return }
}
