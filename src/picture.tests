import ./drawing
import ./geometry { Point }
import ./plan { Prices }

const plot = "lawn 0,0 4,0 4,9 0,9\nbed 1.5,3 2.5,3 2,5\ntree 2,7 0.2\ngate 0,1"

fn planned() -> (Plan, Text) {
  yard = drawing.parse(plot)
  found = plan.make(yard, 500, [0, 45, 90], Prices { turn: 4, twice: 2 })
  (found, svg(yard, found, 45))
}

// Returns the value of this attribute in each tag that contains `marker`.
fn values(page: Str, marker: Str, name: Str) -> List<Text> {
  page.replace("'", "\"").split('<').filter(tag => tag.contains(marker)).map(tag => {
    (_, rest) = tag.cut_text(" {name}=\"")
    Text((rest else panic("the tag lacks that attribute")).cut('"').0)
  })
}

fn points_in(path: Str) -> List<Point> {
  numbers = path[1..].words().map(word => word.to_int() else panic("not a number"))
  numbers.chunks(2).map(pair => Point { x: pair[0], y: pair[1] })
}

test "the picture has the chosen route, at the mower's width, over the color of scraps" {
  (found, page) = planned()
  route = found.best().tour.route
  expect found.chosen == 2
  expect values(page, `id="route"`, "d").map(path => points_in(path))
    == [[route.start] + route.legs.map(leg => leg.path.to)]
  expect page.contains(`<g stroke-width="500">`)
  expect values(page, "path fill=\"{garden.scrap}\"", "d") == ["M0 0 4000 0 4000 9000 0 9000Z"]
}

test "stripes driven north are light, and those driven south are dark" {
  (found, page) = planned()
  out = values(page, "stroke=\"{garden.light}\"", "d").map(path => points_in(path))
  back = values(page, "stroke=\"{garden.dark}\"", "d").map(path => points_in(path))
  expect out.all(ends => ends.size == 2 and ends[0].y < ends[1].y)
  expect back.all(ends => ends.size == 2 and ends[0].y > ends[1].y)
  expect out.size + back.size
    == found.best().tour.route.legs.count(leg => leg.track is :stripe_out | :stripe_back)
}

test "the picture states each direction's figures" {
  (found, page) = planned()
  expect page.contains("<title>Mow at 90°</title>")
  expect found.trials.all(trial => page.contains(">{trial.cost}</text>"))
}

fn floats_in(list: Str) -> List<F64> {
  list.split(';').map(n => n.to_float() else panic("not a number"))
}

test "played in order of time, the strokes trace the route at the mower's steady speed" {
  (found, page) = planned()
  route = found.best().tour.route
  strokes = page.lines().filter(line => line.contains("stroke-dashoffset")).map(line => {
    times = floats_in(values(line, "animate", "keyTimes")[0])
    (times[2], times[3], points_in(values(line, "path ", "d")[0]))
  })

  // The mowing takes 45 of the cycle's 50 seconds.
  expect values(page, "animateMotion ", "keyTimes") == ["0;0.9;1"]
  var traced: List<Point> = [route.start], driven = 0.0
  for (from, to, points) in strokes.sorted_by(stroke => stroke.0) {
    expect points.first() == traced.last()
    expect (from - 0.9 * driven / route.length()).abs() < 1e-6
    for i in 1..points.size { driven += points[i - 1].distance(points[i]) }
    expect (to - 0.9 * driven / route.length()).abs() < 1e-6
    traced.extend(points[1..])
  }

  expect traced[1..] == route.legs.map(leg => leg.path.to)
}

test "the pieces' numbers shrink with the stripes, so that they don't bury a large lawn" {
  yard = drawing.parse("lawn 0,0 200,0 200,3 0,3\ngate 0,1")
  page = svg(yard, plan.make(yard, 500, [0], Prices { turn: 4, twice: 2 }), 45)
  expect values(page, "paint-order", "font-size") == ["1.60"]
  expect values(planned().1, "paint-order", "font-size") == ["11.00"]
}
