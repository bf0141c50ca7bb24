// What every route has to do, tried on lawns without paving. The other tour_*.tests files use these
// checks too.
import vectors { vec2 }
import ./coverage
import ./lawn { Lawn, Width }
import ./patches { Patches, Surface }
import ./route { Leg }
import ./safety
import ./samples { lawn_of }
import ./tour_gates { has_room_at_gate }

pub type Tenths = Int where 0 <= it < 1800
pub type UsualWidth = Int where 420 <= it <= 1100

// The largest awkward lawns reach 340 m further.
pub type FarCoordinate = Int where -99_600 <= it <= 99_600

pub fn tour_of(yard: Lawn, direction: Degrees, width: Width = 500) -> Tour {
  drive(Site(yard, width), direction)
}

pub fn legs_along(site: Site, links: [Link]) -> List<Leg> { follow(site, links).legs }

// A slow model of where the mower can go, which shares no code with the planner. It spreads from
// `starts` over the patches that have 0.6 widths of room all around, and marks what's cut from
// them.
fn within_reach(yard: Lawn, ground: Patches, starts: [Point], width: Width) -> Patches {
  grid = ground.grid
  walls = samples.walls_of(yard)
  var is_seen = List.filled(grid.patch_count(), false)
  var surfaces = List.filled(grid.patch_count(), Surface.off_limits)
  var waiting = List<Int>()
  for start in starts {
    (column, row) = ((start.x - grid.origin.x) / grid.step, (start.y - grid.origin.y) / grid.step)
    for up in -2..=2 {
      for right in -2..=2 {
        patch = (row + up) * grid.columns + column + right
        if grid.center(patch).distance(start) < 0.15 * F64(width) { waiting.push(patch) }
      }
    }
  }

  while waiting.pop() is some(patch) {
    center = grid.center(patch)
    if replace(edit is_seen[patch], true) { continue }
    if walls.any(wall => wall.distance(center) < 0.6 * F64(width)) { continue }
    waiting.extend([patch - 1, patch + 1, patch - grid.columns, patch + grid.columns])
    for up in -5..=5 {
      for right in -5..=5 {
        if up * up + right * right <= 25 {
          under = patch + up * grid.columns + right
          surfaces[under] = ground.surfaces[under]
        }
      }
    }
  }

  Patches { grid, surfaces }
}

pub fn expect_good_route(yard: Lawn, direction: Degrees, width: Width) {
  route = tour_of(yard, direction, width).route
  expect safety.is_safe(route, yard, width)
  for tree in yard.trees {
    expect route.legs.all(leg => leg.path.distance(tree.center) >= F64(tree.radius + width / 2))
  }

  // From the entry alone, the model would get nowhere if that's a tight spot.
  visited = route.legs[1..].map(leg => leg.path.from)
  reachable = within_reach(yard, patches.sample(yard, width), visited, width)
  expect coverage.measure(route, reachable, width).to_trim == 0

  for leg in route.legs {
    progress = leg.path.vector().dot(stripes.heading(direction))
    if leg.track is :stripe_out { expect progress > leg.path.length() - 2 }
    if leg.track is :stripe_back { expect -progress > leg.path.length() - 2 }
  }
}

pub fn expect_good_route_or_no_room(yard: Lawn, direction: Degrees, width: Width) {
  expect_good_route(yard, direction, width) catch site.GateBlocked(_) {
    expect not has_room_at_gate(yard, width)
  }
}

test "a plain lawn gets each stripe once, and then a lap" {
  found = tour_of(lawn_of("lawn 0,0 10,0 10,6 0,6\ngate 0,0.8"), 0)
  legs = found.route.legs
  expect found.pieces.size == 1
  expect legs.count(leg => leg.track is :stripe_out) == 5
  expect legs.count(leg => leg.track is :stripe_back) == 5

  // Nine U-turns and a lap of two turns, and about two more to join them up and pass the gate.
  expect found.route.turns(500) == 13
}

test "on awkward lawns, the route is safe and cuts all that it can reach" (
  seed: u64,
  tenths: Tenths,
  width: UsualWidth,
) {
  set_time_limit(120s)
  yard = lawn_of(samples.awkward_drawing(seed))
  expect_good_route_or_no_room(yard, Degrees.units(tenths), width)
}

// The lawn is scaled to look to this mower as it would to one of the usual width.
test "at every width, anywhere within 100 km, the route is safe and cuts all it can reach" (
  seed: u64,
  tenths: Tenths,
  width: Width,
  usual: UsualWidth,
  x: FarCoordinate,
  y: FarCoordinate,
) {
  set_time_limit(120s)
  text = samples.awkward_drawing(seed, F64(width) / F64(usual), vec2(F64(x), F64(y)))
  yard = lawn_of(text)
  expect_good_route_or_no_room(yard, Degrees.units(tenths), width)
}

test "the narrowest and widest mowers get good routes in the furthest corners" {
  width: Width = each(100, 109, 199, 19_999, 20_000)
  middle = each(vec2(99_600.0, -99_600.0), vec2(-99_600.0, 99_600.0))
  yard = lawn_of(samples.awkward_drawing(each(2, 3), F64(width) / 700, middle))
  expect has_room_at_gate(yard, width)
  expect_good_route(yard, 37.3, width)
}

test "a ring too narrow for stripes still gets both its laps" {
  yard = lawn_of("lawn circle 0,0 3\nbed circle 0,0 2.2\ngate 3,0")
  expect tour_of(yard, 0).pieces == []
  expect_good_route(yard, each(0, 45), 500)
}

test "a lawn barely wider than the mower gets a route" {
  size = each("0.56", "0.6", "0.7", "1.1")
  expect_good_route(lawn_of("lawn 0,0 {size},0 {size},{size} 0,{size}\ngate 0,0.3"), 0, 500)
}

test "a grove with too many pieces to measure every way between them is all cut" {
  set_time_limit(120s)
  var text = "lawn 0,0 8,0 8,8 0,8\ngate 0,1\n"
  for i in 0..25 {
    text += "tree {1.3 * F64(1 + i % 5)},{1.3 * F64(1 + i / 5)} 0.03\n"
  }

  yard = lawn_of(text)
  expect 2 * tour_of(yard, 30).pieces.size > ordering.most_nearby
  expect_good_route(yard, 30, 500)
}
