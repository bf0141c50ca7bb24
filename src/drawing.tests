const square = "lawn 0,0 4,0 4,4 0,4\n"

test "a drawing has a lawn, beds, trees and a gate, in any order" {
  yard = parse("""
    # The gate goes on the nearest part of the edge.
    gate -0.3,1.5
    tree 3,3 0.25  # an apple

    lawn 0,0 4,0 4,4 0,4 0,0
    bed 1,1 2,1 1.5,2.0004
    bed circle 1,3 0.5
    bed curve 2,1 3,1 3,2
    """)
  expect yard.outline.size == 4
  expect yard.gate == Point { x: 0, y: 1500 }
  expect yard.trees == [Tree { center: Point { x: 3000, y: 3000 }, radius: 250 }]
  expect yard.beds[0][2] == Point { x: 1500, y: 2000 }
  expect yard.beds[1] == lawn.circle(Point { x: 1000, y: 3000 }, 500)
  expect yard.beds[2].size == 24
  expect yard.obstacles().size == 4
}

test "a file from Windows reads the same" {
  expect parse("\u{FEFF}lawn 0,0 4,0 4,4 0,4\r\ngate 0,1\r\n") == parse("{square}gate 0,1")
}

test "a comment that ends in a bare carriage return doesn't hide the next bed" {
  expect parse("{square}gate 0,1  # by the shed\rbed 1,1 2,1 2,2\r").beds.size == 1
}

// Whatever Unicode says must begin a new line.
table LineEnd | text: Str {
  lf          | "\n"
  cr_lf       | "\r\n"
  cr          | "\r"
  vertical    | "\u{B}"
  page        | "\u{C}"
  next        | "\u{85}"
  line        | "\u{2028}"
  paragraph   | "\u{2029}"
}

test "however the lines end, every shape is read and every line is counted" (
  beds: List<(Bool, LineEnd)>,
) {
  var text = "{square}gate 0,1\n"
  for (has_comment, end) in beds {
    text += "bed 1,1 2,1 2,2{if has_comment { " # roses" } else { "" }}{end.text}"
  }

  expect parse(text).beds.size == beds.size
  expect line_of_mistake("{text}pond") == beds.size + 3
}

fn line_of_mistake(text: Str) -> Int? {
  _ = parse(text) catch mistake { return mistake.line_number }
  none
}

fn problem_in(line: Str) -> Problem? {
  _ = parse("{square}gate 0,1\n{line}") catch mistake {
    expect mistake.line_number == 3
    return mistake.problem
  }

  none
}

test "each mistake is named, with its line" {
  expect problem_in("pond 1,1 2") == :unknown_word
  expect problem_in("tree {each("x", "nan", "inf", "100001", "-1e300", "")},1 1") == :bad_number
  expect problem_in("bed 1,1 2 3,3") == :bad_point
  expect problem_in("gate 1,1 2,2") == :bad_point
  expect problem_in("tree 1,1") == :bad_circle
  expect problem_in("bed circle 1,1 0") == :bad_radius
  expect problem_in("bed 1,1 2,2 2,2 1,1") == :too_few_corners
  expect problem_in("bed 1,1 2,2 3,3") == :flat
  expect problem_in("bed 1,1 2,2 2,1 1,2") == :tangled
  expect problem_in(square) == :second_lawn
  expect problem_in("gate 0,2") == :second_gate
  expect parse("") fails Mistake { line_number: none, problem: :no_lawn }
  expect parse(square) fails Mistake { line_number: none, problem: :no_gate }
}

test "a damaged drawing is read or refused, without a panic" (position: u16, byte: u8) {
  var bytes =
    copy "{square}bed curve 1,1 2,1 2,2\nbed circle 1,3 0.5\ntree 3,3 1e-1\ngate 0,1".bytes
  bytes[Int(position) % bytes.size] = byte
  _ = parse(bytes.utf8_lossy()) catch _ { return }
}
