// Helpers that several modules' tests share.
import math { tau }
import random
import vectors { Vec2, vec2 }
import ./drawing
import ./geometry { Point, Segment }
import ./lawn { Lawn, Width }
import ./plan { Prices }
import ./route { Route }
import ./site { Site }

// The command's own, unless it's given others.
pub const prices = Prices { turn: 4, twice: 2, paving: 1 }

pub const long_plot = "lawn 0,0 20,0 20,10 0,10\ngate 0,5\n"

pub fn at(x: Int, y: Int) -> Point { Point { x, y } }

// Reads a drawing that has one gate.
pub fn lawn_of(text: Str) -> Lawn {
  drawn = drawing.parse(text)
  [gate] = drawn.gates else panic("expected one gate")
  drawn.lawn_from(gate)
}

pub fn site_of(text: Str, width: Width = 500) -> Site { Site(lawn_of(text), width) }

pub fn long_plot_with(shapes: Str) -> Site { site_of("{long_plot}{shapes}") }

// The sides of the lawn, its beds and its trees, for models.
pub fn walls_of(yard: Lawn) -> List<Segment> {
  (yard.obstacles() + [yard.outline]).flat_map(outline => geometry.edges(outline))
}

pub fn route_through(places: [(Int, Int)]) -> Route {
  var route = Route(at(places[0].0, places[0].1))
  for (x, y) in places { route.drive_to(at(x, y), :edging) }
  route
}

pub fn is_near(walls: [Segment], spot: Point, distance: F64) -> Bool {
  walls.any(wall => wall.distance(spot) < distance)
}

// A model of being inside an outline: seen from there, its corners go all the way around. The
// answer for a point on the outline could be either.
pub fn is_surrounded(point: Point, outline: [Point]) -> Bool {
  var radians = 0.0
  for i, corner in outline {
    from = corner.vector() - point.vector()
    to = outline[(i + 1) % outline.size].vector() - point.vector()
    radians += from.cross(to).atan2(from.dot(to))
  }

  radians.abs() > tau / 2
}

// A lawn a few meters across, with shapes that may overlap, block the gate or cut the lawn in two.
// It depends only on the seed. Half of them line up with a 25 cm grid, so that they have ties.
// All of it is then scaled, and moved to `middle`, in meters.
pub fn awkward_drawing(seed: u64, scale: F64 = 1, middle: Vec2<F64> = vec2(0.0, 0.0)) -> Text {
  var rng = random.new(seed)
  paper = Paper { snap: if rng.below(2) == 0 { 0.25 } else { 0.001 }, scale, middle }
  shape = blob(edit rng, vec2(0.0, 0.0), 4.5, paper)
  var text = "lawn {shape}\n"
  for _ in 0..rng.below(4) {
    center = spot(edit rng)
    text += "bed {blob(edit rng, center, 1.5, paper)}\n"
  }

  for _ in 0..rng.below(5) {
    center = written(spot(edit rng), paper)
    text += "tree {center} {((0.02 + rng.float() / 2) * scale).to_fixed(3)}\n"
  }

  text + "gate {gate_near(shape, placed(spot(edit rng) * 2, paper))}\n"
}

// Some patios and paths for that lawn, from slivers to ones that cover all of it.
pub fn awkward_paving(seed: u64, scale: F64 = 1, middle: Vec2<F64> = vec2(0.0, 0.0)) -> Text {
  var rng = random.new(~seed), text = ""
  paper = Paper { snap: if rng.below(2) == 0 { 0.25 } else { 0.001 }, scale, middle }
  for _ in 0..=rng.below(4) {
    center = spot(edit rng)
    if rng.below(2) == 0 {
      text += "paving {blob(edit rng, center, 2 + 4 * rng.float(), paper)}\n"
      continue
    }

    breadth = (0.02 + 4 * rng.float() * rng.float()) * scale
    text += "path {breadth.to_fixed(3)} {written(center, paper)} {written(center + vec2(0.5, 0.0), paper)}"
    for _ in 0..rng.below(4) { text += " {written(spot(edit rng) * 1.5, paper)}" }
    text += "\n"
  }

  text
}

// If the place is over 0.99 m from the lawn's edge, this brings it straight in to that distance.
fn gate_near(shape: Str, place: Vec2<F64>) -> Text {
  corner = shape.words().last() else panic("a blob has corners")
  outline = drawing.parse("lawn {shape}\ngate {corner}").outline
  edge = geometry.closest_on(outline, Point.nearest_to(place * 1000)).vector() / 1000
  in_meters(edge + (place - edge).normalize_or_zero() * min((place - edge).length(), 0.99))
}

data Paper { snap: F64, scale: F64, middle: Vec2<F64> }

fn spot(edit rng: random.Rng) -> Vec2<F64> { vec2(rng.float() * 7 - 3.5, rng.float() * 7 - 3.5) }

fn placed(place: Vec2<F64>, paper: Paper) -> Vec2<F64> {
  (place / paper.snap).map(F64.round) * paper.snap * paper.scale + paper.middle
}

fn in_meters(place: Vec2<F64>) -> Text { "{place.x.to_fixed(3)},{place.y.to_fixed(3)}" }

fn written(place: Vec2<F64>, paper: Paper) -> Text { in_meters(placed(place, paper)) }

// The corners go around the center in order, so the outline doesn't cross or touch itself.
fn blob(edit rng: random.Rng, center: Vec2<F64>, size: F64, paper: Paper) -> Text {
  count = 3 + rng.below(6)
  var text = if rng.below(3) == 0 { "curve" } else { "" }
  for i in 0..count {
    angle = tau * F64(i) / F64(count)
    reach = size * (0.35 + 0.65 * rng.float())
    text += " {written(center + vec2(angle.cos(), angle.sin()) * reach, paper)}"
  }

  text
}
