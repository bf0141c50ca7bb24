import ./drawing

const plot = "lawn 0,0 20,0 20,10 0,10\ngate 0,5\n"

fn rounds_of(shapes: Str) -> List<Round> {
  yard = drawing.parse("{plot}{shapes}")
  ground = patches.sample(yard, 500)
  laps = edging.find(yard, ground, 500).laps
  List.filled_by(laps.size, lap => of_lap(lap, laps[lap], ground, Paving(yard), 500))
}

// Where the outer lap's arcs start and end, to the nearest 5 cm.
fn arc_ends(shapes: Str) -> List<List<(Int, Int)>> {
  :arcs(arcs) = rounds_of(shapes)[0] else panic("the lap is whole")
  arcs.map(arc => [arc.from.point, arc.to.point].map(point => {
    ((point.x + 25) / 50 * 5, (point.y + 25) / 50 * 5)
  }))
}

test "a lap carries on over six widths of paving, even where it starts" {
  expect rounds_of(each("", "path 3 10,-1 10,11", "path 3 -1,5 21,5")) == [:whole]
}

test "over more than that, it ends half a width past the grass" {
  expect arc_ends("path 3.1 10,-1 10,11") == [[(1130, 25), (1130, 975)], [(870, 975), (870, 25)]]
  expect arc_ends("path 3.1 -1,5 5,5") == [[(25, 370), (25, 630)]]
}

test "a lap is driven for a verge, but not for a sliver that has no patch" {
  expect rounds_of("paving 10,0.03 19.97,0.03 19.97,9.97 10,9.97") == [:whole]
  expect arc_ends("paving 10,0.02 19.98,0.02 19.98,9.98 10,9.98") == [[(1025, 975), (1025, 25)]]
}

test "a tree gets a lap only if that cuts some grass" {
  expect rounds_of("tree 9,5 0.2\npaving circle 9,5 0.6") == [:whole, :whole]
  expect rounds_of("tree 9,5 0.2\npaving circle 9,5 0.8") == [:whole, :arcs([])]
}
