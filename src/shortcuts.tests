import ./crossings { paved_but_a_corner }
import ./lawn { Width }
import ./samples { at, long_plot_with, route_through, site_of }

test "a way that bends far beyond a corner of the grass is drawn in to it" {
  way = [at(2000, 5250), at(19_000, 5250), at(10_250, 1000)]
  [from, bend, to] =
    straightened(way, long_plot_with(paved_but_a_corner)) else panic("it needs one bend")
  expect from == way[0] and to == way[2] and bend.distance(at(10_250, 5250)) < 1100
}

// In millimeters. It's none if the way is left as it is.
fn shorter_length(way: [(Int, Int)], text: Str, width: Width = 500) -> F64? {
  found = try shorter_than(way.map(((x, y)) => at(x, y)), site_of(text, width))
  places = found.map(point => (point.x, point.y))
  expect places.first() == way.first() and places.last() == way.last()
  route_through(places).length()
}

const yard = "lawn 0,0 20,0 20,20 0,20\ngate 0,5\npaving -1,-1 21,-1 21,21 -1,21\n"
const around = [(2000, 2000), (2000, 18_000), (18_000, 18_000), (18_000, 2000)]

test "a way goes through a gap of 1.2 widths in a hedge, wherever the patches fall" {
  south = 3 + F64(each(0..10)) / 200
  hedge = "bed 9,-1 11,-1 11,{south} 9,{south}\nbed 9,{south + 0.6} 11,{south + 0.6} 11,17 9,17"
  expect shorter_length(around, "{yard}{hedge}") is some(length) and length < 16_600
}

test "a way that's nearly the shortest is left as it is, however far it is from straight" {
  expect shorter_length(around, "{yard}bed 2.5,-1 17.5,-1 17.5,17.5 2.5,17.5") is none
}

test "a way that starts beside a tree can follow it around" {
  text = """
    lawn 0,0 45,0 45,55 0,55
    gate 0,50
    paving 15.426,7.972 40,7.972 40,54 15.426,54
    path 1.2 19.8,46.6 6.12,5.64
    path 4 32.66,12.39 0.99,10.56 30.82,13.6
    tree 15.353,31.987 0.285
    """
  way = [(15_680, 31_550), (15_676, 13_671), (9125, 13_205), (9125, 13_671)]
  expect shorter_length(way, text) is some(length) and length < 22_500
}

test "a wide mower can leave a lap where it has nothing to spare" {
  text = """
    lawn 0,0 1880,0 1880,2280 0,2280
    gate 0,1120
    paving 401.16,698.96 1433.16,698.96 1433.16,2066.96 401.16,2066.96
    path 320 1291.6,384 1277.6,1751.2
    tree 1444.08,1724.08 13.04
    """
  way = [(1_421_669, 1_729_841), (1_271_948, 1_729_841), (1_427_368, 1_749_836)]
  expect shorter_length(each(way, way.reversed()), text, 20_000) is some(length) and length < 40_000
}
