import ./drawing
import ./gates
import ./geometry { Point }
import ./plan { Prices }
import ./samples { prices }
import ./stripes { Degrees }

const plot = "lawn 0,0 4,0 4,9 0,9\nbed 1.5,3 2.5,3 2,5\ntree 2,7 0.2\ngate 0,1"

fn pictured(text: Str, directions: [Degrees], priced: Prices = prices) -> (Plan, Text) {
  drawn = drawing.parse(text)
  picked = gates.pick(drawn, 500, directions, priced)
  (picked.plan, svg(drawn, picked, 45))
}

fn planned() -> (Plan, Text) { pictured(plot, [0, 45, 90]) }

// Returns the value of this attribute in each tag that contains `marker`.
fn values(page: Str, marker: Str, name: Str) -> List<Text> {
  page.replace("'", "\"").split('<').filter(tag => tag.contains(marker)).map(tag => {
    (_, rest) = tag.cut_text(" {name}=\"")
    Text((rest else panic("the tag lacks that attribute")).cut('"').0)
  })
}

fn points_in(path: Str) -> List<Point> {
  numbers = path[1..].words().map(word => word.to_int() else panic("not a number"))
  numbers.chunks(2).map(pair => Point { x: pair[0], y: pair[1] })
}

test "the picture has the chosen route, at the mower's width, over the color of scraps" {
  (found, page) = planned()
  route = found.best().tour.route
  expect found.chosen == 2
  expect values(page, `id="route"`, "d").map(path => points_in(path))
    == [[route.start] + route.legs.map(leg => leg.path.to)]
  expect page.contains(`<g stroke-width="500">`)
  expect values(page, "path fill=\"{garden.scrap}\"", "d") == ["M0 0 4000 0 4000 9000 0 9000Z"]
}

test "stripes driven north are light, and those driven south are dark" {
  (found, page) = planned()
  out = values(page, "stroke=\"{garden.light}\"", "d").map(path => points_in(path))
  back = values(page, "stroke=\"{garden.dark}\"", "d").map(path => points_in(path))
  expect out.all(ends => ends.size == 2 and ends[0].y < ends[1].y)
  expect back.all(ends => ends.size == 2 and ends[0].y > ends[1].y)
  expect out.size + back.size
    == found.best().tour.route.legs.count(leg => leg.track is :stripe_out | :stripe_back)
}

test "the picture states each direction's figures" {
  (found, page) = planned()
  expect page.contains("<title>Mow at 90°</title>")
  expect found.trials.all(trial => page.contains(">{trial.cost}</text>"))
}

test "the table has a row for each direction, and marks only the chosen one" {
  (directions, chosen): (List<Degrees>, Int) =
    each(([90, 135, 170], 0), ([45, 90, 135], 1), ([0, 45, 90], 2))
  (found, page) = pictured(plot, directions)
  rows = page.lines().filter(line => line.starts_with(`<g transform="translate(0 `))
  expect found.chosen == chosen and rows.size == 3
  for i, trial in found.trials {
    figures = "{trial.tour.pieces.size} {trial.turns} {trial.area_twice} {trial.cost}"
    expect words_in(rows[i]) == "{trial.direction.units / 10}° {figures}"
    expect rows[i].contains(chosen_color) == (i == chosen)
  }
}

test "with paving, the table has its column, and each bar has its share" {
  (found, page) = pictured("{plot}\npath 1 -1,6 5,6", [90], Prices { ..prices, paving: 3 })
  trial = found.best()
  expect words_in(line_with(page, "direction")) == "direction pieces turns twice m² paved m cost"
  row = line_with(page, chosen_color)
  expect words_in(row).ends_with(" {trial.area_twice} {trial.paved_meters} {trial.cost}")
  expect page.contains(" + 3 × m on paving<") and page.contains(">on paving<")

  expect values(row, `height="13"`, "fill") == [paved_color, twice_color, turns_color]
  ends = floats_in(values(row, `height="13"`, "width").join(";"))
  expect ends[0] == 110 and trial.paved_meters > 5
  expect (ends[0] - ends[1]).is_near(110 * 3 * F64(trial.paved_meters) / F64(trial.cost), 0.1)
  expect not planned().1.contains("pav")
}

// Returns the text that shows between the tags.
fn words_in(line: Str) -> Text {
  line.split('<').filter_map(tag => tag.cut('>').1).filter(text => not text.is_blank()).join(" ")
}

test "the picture's heading states the chosen route's figures" {
  (found, page) = planned()
  area = report.areas(found)
  meters = (found.best().tour.route.length() / 1000).round()
  expect page.contains(">{meters} m from the gate and back, with {found.best().turns} turns. ")
  expect page.contains("Of {area.lawn} m², it cuts {area.cut} m² and leaves {area.to_trim} m² to")
}

test "the beds, trees and gate are where they were drawn, with north at the top" {
  text = """
    lawn 0,0 8,0 8,4 0,5
    bed 1,3 2.5,3 2,4
    bed 5,1 6,1 6,1.5 5,1.5
    tree 7,3 0.2
    tree 3,1 0.35
    gate 4.5,-0.3
    """
  (_, page) = pictured(text, [0])

  // The lawn's 8 by 5 meters take 800 by 500 pixels, from 48,112 at the top left.
  expect values(page, "matrix", "transform") == ["matrix(0.1 0 0 -0.1 48 612)"]
  expect values(line_with(page, "<clipPath"), "path ", "d") == ["M0 0 8000 0 8000 4000 0 5000Z"]
  expect values(line_with(page, "url(#flowers)"), "path ", "d")
    == ["M1000 3000 2500 3000 2000 4000Z", "M5000 1000 6000 1000 6000 1500 5000 1500Z"]

  // A tree is a circle of radius 100, which is moved and scaled.
  trees = line_with(page, `<circle r="100"`)
  expect values(trees, "translate", "transform")
    == ["translate(7000 3000) scale(2)", "translate(3000 1000) scale(3.5)"]
  expect page.contains(`<circle cx="4500" cy="0" `)

  // The grass is drawn first, or it would hide them.
  after_grass = page.cut_text(`id="route"`).1 else panic("the picture has no route")
  expect after_grass.contains("url(#flowers)") and after_grass.contains(trees)
}

test "the picture adds the unused gates, faintly, and says which to use" {
  // The first gate is blocked, and the last ties with the one that's picked.
  shapes = "lawn 1,1 5,1 5,10 1,10\ntree 5,5 0.5\n"
  (_, page) = pictured("{shapes}gate 5.2,5\ngate 1,2\ngate 1,2", [90])
  (before, some(rest)) = page.cut_text("<g opacity='0.35'>") else panic("no gate is faint")
  (faint, some(after)) = rest.cut_text("</g>\n") else panic("the group doesn't end")
  expect values(faint, "circle", "cx") == ["4000", "0"]
  expect values(faint, "circle", "cy") == ["4000", "1000"]
  expect after.starts_with(`<circle cx="0" cy="1000" `)

  // All the rest is as it would be with that gate alone.
  sentence = "<tspan dx='20' font-size='16'>Use the gate on line 4.</tspan>"
  expect before.contains(sentence)
  expect before.replace(sentence, "") + after == pictured("{shapes}gate 1,2", [90]).1
}

test "paving lies over the stripes and scraps and under the beds, with a thin line on it" {
  (_, page) = pictured("{plot}\npaving -1,5 5,5 5,6 -1,6", [90])
  stones = line_with(page, "<g fill=\"{garden.stone}\">")
  expect values(stones, "path ", "d") == ["M-1000 5000 5000 5000 5000 6000 -1000 6000Z"]
  (under, some(over)) = page.cut_text(stones) else panic("that's one of its lines")
  expect under.contains("url(#lawn)") and under.contains(`id="route"`)
  expect not over.contains("stroke='{garden.light}'") and over.contains("url(#flowers)")

  line = line_with(over, "url(#paving)")
  expect values(line_with(over, `id="paving"`), "path d", "d") == values(stones, "path ", "d")
  expect values(line, "url(#paving)", "stroke-width") == ["31"]
  expect values(line, "path stroke=", "d") == values(page, `id="route"`, "d")
  expect values(line, "animate", "keyTimes") == ["0;0;0;0.9;1"]
  expect line_with(page, ">paving<").contains(garden.stone)
}

test "a lawn that's 100 km away has the same picture" {
  (x, y) = each((99_990, 99_990), (-100_000, 50_000))
  text = """
    lawn {x},{y} {x + 4},{y} {x + 4},{y + 9} {x},{y + 9}
    bed {F64(x) + 1.5},{y + 3} {F64(x) + 2.5},{y + 3} {x + 2},{y + 5}
    tree {x + 2},{y + 7} 0.2
    gate {x},{y + 1}
    """
  (found, page) = pictured(text, [0, 45, 90])
  near = planned().1
  for marker in ["matrix", "<clipPath", "url(#flowers)", `<circle r="100"`, `<circle cx="0"`] {
    expect line_with(page, marker) == line_with(near, marker)
  }

  // Rounding may move the route by a millimeter, so it's compared with its own plan.
  route = found.best().tour.route
  drawn = points_in(values(page, `id="route"`, "d")[0])
  expect drawn.map(point => Point { x: point.x + 1000 * x, y: point.y + 1000 * y })
    == [route.start] + route.legs.map(leg => leg.path.to)
  for stroke in values(page, "path stroke=", "d") {
    expect points_in(stroke).all(point => drawn.has(point))
  }
}

fn line_with(page: Str, marker: Str) -> Text {
  [line] = page.lines().filter(line => line.contains(marker)) else panic("expected one such line")
  line
}

fn floats_in(list: Str) -> List<F64> {
  list.split(';').map(n => n.to_float() else panic("not a number"))
}

test "played in order of time, the strokes trace the route at the mower's steady speed" {
  (found, page) = planned()
  route = found.best().tour.route
  strokes = page.lines().filter(line => line.contains("stroke-dashoffset")).map(line => {
    times = floats_in(values(line, "animate", "keyTimes")[0])
    (times[2], times[3], points_in(values(line, "path ", "d")[0]))
  })

  // The mowing takes 45 of the cycle's 50 seconds.
  expect values(page, "animateMotion ", "keyTimes") == ["0;0.9;1"]
  var traced: List<Point> = [route.start], driven = 0.0
  for (from, to, points) in strokes.sorted_by(stroke => stroke.0) {
    expect points.first() == traced.last()
    expect (from - 0.9 * driven / route.length()).abs() < 1e-6
    for i in 1..points.size { driven += points[i - 1].distance(points[i]) }
    expect (to - 0.9 * driven / route.length()).abs() < 1e-6
    traced.extend(points[1..])
  }

  expect traced[1..] == route.legs.map(leg => leg.path.to)
}

test "the pieces' numbers shrink with the stripes, so that they don't bury a large lawn" {
  (_, page) = pictured("lawn 0,0 200,0 200,3 0,3\ngate 0,1", [0])
  expect values(page, "paint-order", "font-size") == ["1.60"]
  expect values(planned().1, "paint-order", "font-size") == ["11.00"]
}
