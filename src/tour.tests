import ./coverage
import ./drawing
import ./lawn { Lawn }
import ./patches { Patches }
import ./safety
import ./samples

fn tour_of(yard: Lawn, direction: Degrees, width: Width = 500) -> Tour {
  drive(yard.gate, edging.find(yard, patches.sample(yard, width), width), direction, width)
}

test "a plain lawn gets each stripe once, and then a lap" {
  found = tour_of(drawing.parse("lawn 0,0 10,0 10,6 0,6\ngate 0,0.8"), 0)
  legs = found.route.legs
  expect found.pieces.size == 1
  expect legs.count(leg => leg.track is :stripe_out) == 5
  expect legs.count(leg => leg.track is :stripe_back) == 5

  // Nine U-turns and a lap of two turns, and about two more to join them up and pass the gate.
  expect found.route.turns(500) == 13
}

// A slow model of where the mower can go, which shares no code with the planner. It spreads from
// `start` over the patches that have 0.6 widths of room all around, and marks what's cut from them.
fn within_reach(yard: Lawn, ground: Patches, start: Point, width: Width) -> Patches {
  grid = ground.grid
  walls = (yard.obstacles() + [yard.outline]).flat_map(outline => geometry.edges(outline))
  var is_seen = List.filled(grid.patch_count(), false), is_cut = copy is_seen
  var waiting = List
    .filled_by(grid.patch_count(), i => i)
    .filter(i => { grid.center(i).distance(start) < 0.15 * F64(width) })

  while waiting.pop() is some(patch) {
    center = grid.center(patch)
    if replace(edit is_seen[patch], true) { continue }
    if walls.any(wall => wall.distance(center) < 0.6 * F64(width)) { continue }
    waiting.extend([patch - 1, patch + 1, patch - grid.columns, patch + grid.columns])
    for up in -5..=5 {
      for right in -5..=5 {
        if up * up + right * right <= 25 { is_cut[patch + up * grid.columns + right] = true }
      }
    }
  }

  Patches { grid, is_lawn: is_cut }
}

fn expect_good_route(yard: Lawn, direction: Degrees, width: Width) {
  route = tour_of(yard, direction, width).route
  expect safety.is_safe(route, yard, width)
  for tree in yard.trees {
    expect route.legs.all(leg => leg.path.distance(tree.center) >= F64(tree.radius + width / 2))
  }

  reachable = within_reach(yard, patches.sample(yard, width), route.legs[0].path.to, width)
  expect coverage.measure(route, reachable, width).to_trim == 0

  for leg in route.legs {
    progress = leg.path.vector().dot(stripes.heading(direction))
    if leg.track is :stripe_out { expect progress > leg.path.length() - 2 }
    if leg.track is :stripe_back { expect -progress > leg.path.length() - 2 }
  }
}

type Tenths = Int where 0 <= it < 1800
type UsualWidth = Int where 420 <= it <= 1100

test "on awkward lawns, the route is safe and cuts all that it can reach" (
  seed: u64,
  tenths: Tenths,
  width: UsualWidth,
) {
  set_time_limit(120s)
  yard = drawing.parse(samples.awkward_drawing(seed)) catch _ { return }
  expect_good_route(yard, Degrees.units(tenths), width) catch edging.GateBlocked(_) {}
}

test "most of those lawns can be drawn and entered" {
  var planned = 0
  for seed in 0..50 {
    yard = drawing.parse(samples.awkward_drawing(u64(seed))) catch _ { continue }
    _ = tour_of(yard, 0) catch _ { continue }
    planned += 1
  }

  expect planned >= 35
}

test "a ring too narrow for stripes still gets both its laps" {
  yard = drawing.parse("lawn circle 0,0 3\nbed circle 0,0 2.2\ngate 3,0")
  expect tour_of(yard, 0).pieces == []
  expect_good_route(yard, each(0, 45), 500)
}

test "a lawn barely wider than the mower gets a route" {
  size = each("0.56", "0.6", "0.7", "1.1")
  expect_good_route(drawing.parse("lawn 0,0 {size},0 {size},{size} 0,{size}\ngate 0,0.3"), 0, 500)
}
