import graph { Search, Step }
import random
import vectors { vec2 }
import ./coverage
import ./geometry { Segment }
import ./lawn { Lawn, Width }
import ./patches { Grid, Patches, Surface }
import ./safety
import ./samples { lawn_of }

fn tour_of(yard: Lawn, direction: Degrees, width: Width = 500) -> Tour {
  drive(Site(yard, width), direction)
}

test "a plain lawn gets each stripe once, and then a lap" {
  found = tour_of(lawn_of("lawn 0,0 10,0 10,6 0,6\ngate 0,0.8"), 0)
  legs = found.route.legs
  expect found.pieces.size == 1
  expect legs.count(leg => leg.track is :stripe_out) == 5
  expect legs.count(leg => leg.track is :stripe_back) == 5

  // Nine U-turns and a lap of two turns, and about two more to join them up and pass the gate.
  expect found.route.turns(500) == 13
}

// A slow model of where the mower can go, which shares no code with the planner. It spreads from
// `starts` over the patches that have 0.6 widths of room all around, and marks what's cut from
// them.
fn within_reach(yard: Lawn, ground: Patches, starts: [Point], width: Width) -> Patches {
  grid = ground.grid
  walls = (yard.obstacles() + [yard.outline]).flat_map(outline => geometry.edges(outline))
  var is_seen = List.filled(grid.patch_count(), false)
  var surfaces = List.filled(grid.patch_count(), Surface.off_limits)
  var waiting = List<Int>()
  for start in starts {
    (column, row) = ((start.x - grid.origin.x) / grid.step, (start.y - grid.origin.y) / grid.step)
    for up in -2..=2 {
      for right in -2..=2 {
        patch = (row + up) * grid.columns + column + right
        if grid.center(patch).distance(start) < 0.15 * F64(width) { waiting.push(patch) }
      }
    }
  }

  while waiting.pop() is some(patch) {
    center = grid.center(patch)
    if replace(edit is_seen[patch], true) { continue }
    if walls.any(wall => wall.distance(center) < 0.6 * F64(width)) { continue }
    waiting.extend([patch - 1, patch + 1, patch - grid.columns, patch + grid.columns])
    for up in -5..=5 {
      for right in -5..=5 {
        if up * up + right * right <= 25 {
          under = patch + up * grid.columns + right
          surfaces[under] = ground.surfaces[under]
        }
      }
    }
  }

  Patches { grid, surfaces }
}

fn expect_good_route(yard: Lawn, direction: Degrees, width: Width) {
  route = tour_of(yard, direction, width).route
  expect safety.is_safe(route, yard, width)
  for tree in yard.trees {
    expect route.legs.all(leg => leg.path.distance(tree.center) >= F64(tree.radius + width / 2))
  }

  // From the entry alone, the model would get nowhere if that's a tight spot.
  visited = route.legs[1..].map(leg => leg.path.from)
  reachable = within_reach(yard, patches.sample(yard, width), visited, width)
  expect coverage.measure(route, reachable, width).to_trim == 0

  for leg in route.legs {
    progress = leg.path.vector().dot(stripes.heading(direction))
    if leg.track is :stripe_out { expect progress > leg.path.length() - 2 }
    if leg.track is :stripe_back { expect -progress > leg.path.length() - 2 }
  }
}

// A model of the gate, which looks for a way in with room to spare. That's a straight leg, of at
// most 0.9 widths, to a spot on the lawn that's 0.65 widths from every edge. On the way it keeps
// 0.55 widths from beds and trees, and half as far from the lawn's sides as it has come.
fn has_room_at_gate(yard: Lawn, width: Width) -> Bool {
  size = F64(width)
  obstacles = yard.obstacles()
  borders = obstacles.flat_map(obstacle => geometry.edges(obstacle))
  sides = geometry.edges(yard.outline)
  if obstacles.any(obstacle => samples.is_surrounded(yard.gate, obstacle)) { return false }

  for degrees in 0..360 by 5 {
    angle = F64(degrees).to_radians()
    way = List.filled_by(19, i => {
      Point.nearest_to(yard.gate.vector() + vec2(angle.cos(), angle.sin()) * (size * F64(i) / 20))
    })

    for spot in way {
      if is_near(borders, spot, 0.55 * size) { break }
      if is_near(sides, spot, spot.distance(yard.gate) / 2) { break }
      if not is_near(sides, spot, 0.65 * size)
          and not is_near(borders, spot, 0.65 * size)
          and samples.is_surrounded(spot, yard.outline) {
        return true
      }
    }
  }

  false
}

fn is_near(walls: [Segment], spot: Point, distance: F64) -> Bool {
  walls.any(wall => wall.distance(spot) < distance)
}

fn expect_good_route_or_no_room(yard: Lawn, direction: Degrees, width: Width) {
  expect_good_route(yard, direction, width) catch site.GateBlocked(_) {
    expect not has_room_at_gate(yard, width)
  }
}

type Tenths = Int where 0 <= it < 1800
type UsualWidth = Int where 420 <= it <= 1100

test "on awkward lawns, the route is safe and cuts all that it can reach" (
  seed: u64,
  tenths: Tenths,
  width: UsualWidth,
) {
  set_time_limit(120s)
  yard = lawn_of(samples.awkward_drawing(seed))
  expect_good_route_or_no_room(yard, Degrees.units(tenths), width)
}

// The largest of these lawns reach 340 m further.
type FarCoordinate = Int where -99_600 <= it <= 99_600

// The lawn is scaled to look to this mower as it would to one of the usual width.
test "the same holds for every width, anywhere within 100 km" (
  seed: u64,
  tenths: Tenths,
  width: Width,
  usual: UsualWidth,
  x: FarCoordinate,
  y: FarCoordinate,
) {
  set_time_limit(120s)
  text = samples.awkward_drawing(seed, F64(width) / F64(usual), vec2(F64(x), F64(y)))
  yard = lawn_of(text)
  expect_good_route_or_no_room(yard, Degrees.units(tenths), width)
}

test "the narrowest and widest mowers get good routes in the furthest corners" {
  width: Width = each(100, 109, 199, 19_999, 20_000)
  middle = each(vec2(99_600.0, -99_600.0), vec2(-99_600.0, 99_600.0))
  yard = lawn_of(samples.awkward_drawing(each(2, 3), F64(width) / 700, middle))
  expect has_room_at_gate(yard, width)
  expect_good_route(yard, 37.3, width)
}

test "all of those lawns can be drawn, and most can be entered" {
  var roomy = 0, planned = 0
  for seed in 0..50 {
    yard = lawn_of(samples.awkward_drawing(u64(seed)))
    if has_room_at_gate(yard, 500) { roomy += 1 }
    _ = tour_of(yard, 0) catch _ { continue }
    planned += 1
  }

  expect planned >= 35
  expect roomy >= 35  // Otherwise the model would excuse most refusals.
}

test "a ring too narrow for stripes still gets both its laps" {
  yard = lawn_of("lawn circle 0,0 3\nbed circle 0,0 2.2\ngate 3,0")
  expect tour_of(yard, 0).pieces == []
  expect_good_route(yard, each(0, 45), 500)
}

test "a lawn barely wider than the mower gets a route" {
  size = each("0.56", "0.6", "0.7", "1.1")
  expect_good_route(lawn_of("lawn 0,0 {size},0 {size},{size} 0,{size}\ngate 0,0.3"), 0, 500)
}

test "if the gate opens onto two stretches of lawn, the larger is mowed" {
  east = each(1, -1)
  (near, far) = (-2 * east, 4 * east)
  yard = lawn_of("lawn 0,0 {near},-2 {near},2 0,0.001 {far},4 {far},-4\ngate 0,0")
  expect tour_of(yard, 0).route.legs.all(leg => leg.path.to.x * east >= 0)
  expect_good_route(yard, 0, 500)
}

test "a grove with too many pieces to measure every way between them is all cut" {
  set_time_limit(120s)
  var text = "lawn 0,0 8,0 8,8 0,8\ngate 0,1\n"
  for i in 0..25 {
    text += "tree {1.3 * F64(1 + i % 5)},{1.3 * F64(1 + i / 5)} 0.03\n"
  }

  yard = lawn_of(text)
  expect 2 * tour_of(yard, 30).pieces.size > ordering.most_nearby
  expect_good_route(yard, 30, 500)
}

const half_paved = "lawn 0,0 20,0 20,10 0,10\ngate 20,5\npaving 10,-1 21,-1 21,11 10,11\n"

test "no stripe or lap is driven in a yard, even around a tree" {
  yard = lawn_of("{half_paved}tree 15,7 0.3")
  direction: Degrees = each(0, 30, 90)
  expect_good_route(yard, direction, 500)
  for leg in tour_of(yard, direction).route.legs {
    if max(leg.path.from.x, leg.path.to.x) > 10_550 { expect leg.track is :crossing | :gateway }
  }
}

test "what's left of a lap is driven after the stripes that end on it" {
  legs = tour_of(lawn_of(half_paved), each(0, 30, 90)).route.legs
  last_stripe = legs.find_last_where(leg => leg.track is :stripe_out | :stripe_back) else 0
  expect legs[last_stripe..].filter(leg => leg.track is :edging).sum(leg => leg.path.length())
    > 29_000
}

test "a tree that has only a collar of grass gets its lap" {
  collar = "paving 10,-1 21,-1 21,4.5 10,4.5\npaving 10,5.5 21,5.5 21,11 10,11\n"
    + "path 3 12,5 13,5\npath 3 17,5 20,5\ntree 15,5 0.2"
  yard = lawn_of("lawn 0,0 20,0 20,10 0,10\ngate 20,5\n{collar}")
  expect_good_route(yard, each(0, 30), 500)
}

test "stepping stones, or a narrow path square to the stripes, leave the route as it is" {
  plot = "lawn 0,0 20,0 20,10 0,10\ngate 0,5\ntree 10,3 0.2\nbed 11.3,6 14,6 14,7.5 11.3,7.5\n"
  stones = List.filled_by(26, i => "paving circle {0.8 * F64(i)},{5 + 0.2 * F64(i)} 0.3").join("\n")
  (paving, direction): (Text, Degrees) = each(
    (stones, 0),
    (stones, 14),
    (stones, 100),
    ("path 1.2 10,-1 10,11", 0),
    ("path 2.5 10.25,4.5 10.25,11", 0),
    ("path 1 6,-1 2,11", 18.4),
  )
  expect tour_of(lawn_of("{plot}{paving}"), direction) == tour_of(lawn_of(plot), direction)
}

fn length_east_of(x: Int, path: Segment) -> F64 {
  (west, east) = (min(path.from.x, path.to.x), max(path.from.x, path.to.x))
  if west > x {
    path.length()
  } else if east <= x {
    0
  } else {
    path.length() * F64(east - x) / F64(east - west)
  }
}

fn expect_yard_crossed_twice(direction: Degrees) {
  paths = tour_of(lawn_of(half_paved), direction).route.legs.map(leg => leg.path)
  expect paths.count(path => (path.from.x > 11_500) != (path.to.x > 11_500)) == 2
  expect paths.sum(path => length_east_of(11_500, path)) < 22_000
}

test "a yard is crossed just twice, coming and going, and not along its fence" (tenths: Tenths) {
  expect_yard_crossed_twice(Degrees.units(tenths))
}

test "that holds with stripes along the yard's edge, or nearly so" {
  expect_yard_crossed_twice(each(0, 0.1, 85, 88, 89.9, 90, 90.1, 92, 95))
}

// A model of the shortest way over a yard that's east of x = 10, which tries every straight line
// between the laps' corners there. A gap of under 1.2 widths may be too narrow, so those are a
// wider mower's laps. Only the first and last half meter may be nearer to a wall.
fn shortest_way(from: Point, to: Point, yard: Lawn) -> F64 {
  walls = yard.obstacles().flat_map(obstacle => geometry.edges(obstacle))
  places = [from, to] + Site(yard, 620).laps.flat_map(lap => lap).filter(at => at.x > 10_250)
  var lengths = List.filled(places.size, F64.infinity())
  var waiting = List.filled_by(places.size, i => i)
  lengths[0] = 0
  while waiting.find_min_by(i => lengths[i]) is some(nearest) and waiting[nearest] != 1 {
    here = waiting.swap_remove(nearest)
    for next in waiting {
      path = Segment { from: places[here], to: places[next] }
      length = lengths[here] + path.length()
      roomy = Segment {
        from: if here == 0 { path.point_at(min(500.0, path.length())) } else { path.from },
        to: if next == 1 { path.point_at(max(0.0, path.length() - 500)) } else { path.to },
      }

      if length < lengths[next]
          and not walls.any(wall => path.hits(wall, 500) or roomy.hits(wall, 600)) {
        lengths[next] = length
      }
    }
  }

  lengths[1]
}

fn cluttered_yard(seed: u64) -> Lawn {
  var rng = random.new(seed)
  var text =
    "lawn 0,0 24,0 24,14 0,14\ngate 24,{1 + rng.below(12)}\npaving 10,-1 25,-1 25,15 10,15\n"
  for _ in 0..rng.below(4) {
    (x, y) = (11 + rng.below(8), rng.below(14) - 3)
    (east, north) = (x + 1 + rng.below(4), y + 1 + rng.below(7))
    text += "bed {x},{y} {east},{y} {east},{north} {x},{north}\n"
  }

  for _ in 0..rng.below(4) {
    text += "tree {12 + rng.below(10)},{rng.below(14)} {0.1 + rng.float()}\n"
  }

  lawn_of(text)
}

test "among beds and trees, each way over a yard is within a tenth of the shortest" (
  seed: u64,
  tenths: Tenths,
) {
  set_time_limit(120s)
  expect_short_ways(cluttered_yard(seed), [0, 90, Degrees.units(tenths)][tenths % 3])
}

test "a way may go around a gap that's barely wider than the mower" {
  expect_short_ways(cluttered_yard(11_341), 90)
}

// Returns the legs of each way over paving.
fn ways_over(route: Route) -> List<List<Segment>> {
  var ways = List<List<Segment>>()
  for legs in route.legs.chunks_by(leg => leg.track) {
    if legs[0].track is :crossing { ways.push(legs.map(leg => leg.path)) }
  }

  ways
}

test "the mower goes through a car park with 153 trees, and not around it" {
  set_time_limit(120s)
  var text = "lawn 0,0 60,0 60,90 0,90\ngate 0,50\npaving 0,0 50,0 50,90 0,90\n"
  for x in 5..=45 by 5 {
    for y in 5..=85 by 5 { text += "tree {x},{y} 0.5\n" }
  }

  lengths = ways_over(tour_of(lawn_of(text), 90).route).map(way => way.sum(path => path.length()))
  expect lengths[0] <= 1.1 * 63_500 + 500
  expect lengths[lengths.size - 1] <= 1.1 * 70_300 + 500
}

test "it goes through one whose trees stand in squares of grass too" {
  set_time_limit(120s)
  var text = "lawn 0,0 39,0 39,87 0,87\ngate 0,1\npaving 32,0 35,0 35,87 32,87\n"
  for x in 0..32 by 4 { text += "paving {x},0 {x + 3},0 {x + 3},87 {x},87\n" }
  for y in 0..87 by 4 {
    text += "paving 0,{y} 35,{y} 35,{y + 3} 0,{y + 3}\n"
    for x in 0..32 by 4 { text += "tree {x + 3}.5,{y + 3}.5 0.3\n" }
  }

  // The lawn is mowed last, and the way home starts where its lap ends.
  paths = tour_of(lawn_of(text), 90).route.legs.map(leg => leg.path)
  home = paths[(paths.find_last_where(path => path.from.x > 35_000) else panic("it's mowed")) + 1..]
  expect home[0].from.distance(samples.at(34_750, 86_739)) < 100
  expect home.sum(path => path.length()) <= 1.1 * 93_000 + 500
}

// A model of where there's a tenth of a width to spare, for yards too crowded for `shortest_way`.
// It allows for the ground between the patches' centers, so a way that it finds is a real one.
fn roomy_paving(yard: Lawn, ground: Patches, width: Width) -> List<Bool> {
  var is_roomy = ground.surfaces.map(surface => surface is :paving)
  walls = (yard.obstacles() + [yard.outline]).flat_map(outline => geometry.edges(outline))
  var limits = walls.map(wall => (wall, 0.62))
  for patch, surface in ground.surfaces {
    beside = [1, -1, ground.grid.columns, -ground.grid.columns]
    if surface is :grass and beside.any(offset => is_roomy.get(patch + offset) == true) {
      limits.push(
        (Segment { from: ground.grid.center(patch), to: ground.grid.center(patch) }, 0.75)
      )
    }
  }

  for (limit, widths) in limits {
    ground.grid.each_near(limit, width, (patch, center) => {
      if limit.distance(center) < widths * F64(width) { is_roomy[patch] = false }
    })
  }

  is_roomy
}

// Whether steps in 16 directions, from patch to roomy patch, join the ends in under `limit`.
fn has_way_under(limit: F64, ends: Segment, grid: Grid, is_roomy: [Bool]) -> Bool {
  slack = 3 * grid.step  // An end may be on a lap, which has less room.
  var search = Search(is_roomy.size), starts = List<Step>()
  grid.each_near(Segment { from: ends.from, to: ends.from }, slack, (patch, center) => {
    if is_roomy[patch] and center.distance(ends.from) <= F64(slack) {
      starts.push(Step { to: patch, cost: u32(geometry.nearest_int(center.distance(ends.from))) })
    }
  })

  steps = [(1, 0), (2, 1), (1, 1), (1, 2)]
    .flat_map(((x, y)) => [(x, y), (-y, x), (-x, -y), (y, -x)])
    .map(((x, y)) => (y * grid.columns + x, vec2(F64(x), F64(y)).length() * F64(grid.step)))
    .map(((offset, length)) => (offset, u32(geometry.nearest_int(length.ceil()))))
  search.start(starts)
  while search.next() is some((patch, length)) {
    left = grid.center(patch).distance(ends.to)
    if F64(length) + left >= limit { continue }
    if left <= F64(slack) { return true }
    for (offset, cost) in steps {
      if is_roomy[patch + offset] { _ = search.relax(Step { to: patch + offset, cost }) }
    }
  }

  false
}

// A car park with up to 150 trees, and the lawn to its east. The trees are in rows or scattered,
// and may stand in squares of grass. There may be hedges, with gaps that are just wide enough.
fn crowded_yard(seed: u64) -> Lawn {
  var rng = random.new(seed), text = "lawn 0,0 32,0 32,48 0,48\ngate 0,{1 + rng.below(46)}\n"
  (apart, radius) = (3 + rng.below(2), 0.1 + 0.4 * rng.float())
  (has_squares, scatter) = (rng.below(2) == 0, F64(rng.below(2)))
  if has_squares {
    for x in 0..30 by apart { text += "path {apart - 1} {x},0 {x},48\n" }
    for y in 0..=48 by apart { text += "path {apart - 1} 0,{y} 29,{y}\n" }
  } else {
    text += "paving 0,0 30,0 30,48 0,48\n"
  }

  for x in 0..28 by apart {
    for y in 0..48 by apart {
      jolt = vec2(rng.float() - 0.5, rng.float() - 0.5) * scatter
      place = vec2(F64(x), F64(y)) + (vec2(0.5, 0.5) + jolt) * F64(apart)
      if place.x > 1 { text += "tree {place.x},{place.y} {radius}\n" }
    }
  }

  for _ in 0..rng.below(3) {
    (x, y) = (4 + rng.below(22), F64(5 + rng.below(40)))
    for (start, end) in [(y - 1 - 25 * rng.float(), y), (y + 0.65 + rng.float(), y + 15)] {
      text += "bed {x},{start} {x + 1},{start} {x + 1},{end} {x},{end}\n"
    }
  }

  lawn_of(text)
}

fn expect_no_detour(way: [Segment], site: Site, is_roomy: [Bool]) {
  ends = Segment { from: way[0].from, to: way[way.size - 1].to }
  limit = (way.sum(path => path.length()) - F64(site.width)) / 1.1
  expect limit <= ends.length() or not has_way_under(limit, ends, site.ground.grid, is_roomy)
}

test "however crowded a yard is, each way over it is safe, and within a tenth of the shortest" (
  seed: u64,
  tenths: Tenths,
) {
  set_time_limit(120s)
  (yard, direction) = (crowded_yard(seed), [90, 0, Degrees.units(tenths)][tenths % 3])
  site = Site(yard, 500)
  is_roomy = roomy_paving(yard, site.ground, 500)
  route = drive(site, direction).route
  expect safety.is_safe(route, yard, 500)
  for way in ways_over(route) { expect_no_detour(way, site, is_roomy) }

  // So is a journey from the gate to any stop, from its first crossing to its last, if it
  // never follows the laps and stripes for 12 widths in between.
  network = Tracks(site, runs.lay_out(site, direction))
  var rng = random.new(seed)
  for _ in 0..4 {
    links = shortcuts.journey(network.entry, rng.below(network.stops.size), network, site)
    legs = follow(site, links).legs
    first = legs.find_where(leg => leg.track is :crossing) else continue
    last = legs.find_last_where(leg => leg.track is :crossing) else continue
    way = legs[first..=last]
    brushes = way.split_where(leg => leg.track is :crossing)
    if brushes.all(brush => brush.sum(leg => leg.path.length()) < 5900) {
      expect_no_detour(way.map(leg => leg.path), site, is_roomy)
    }
  }
}

fn expect_short_ways(yard: Lawn, direction: Degrees) {
  route = tour_of(yard, direction).route
  for legs in route.legs.chunks_by(leg => leg.track) {
    if legs[0].track is not :crossing or legs.size == 1 { continue }

    shortest = shortest_way(legs[0].path.from, legs[legs.size - 1].path.to, yard)
    expect legs.sum(leg => leg.path.length()) <= 1.1 * shortest + 500
  }
}

// A model of grass being near, as a patch or else as a sliver just off some side of the paving.
fn has_grass_within(reach: F64, spot: Point, yard: Lawn, ground: Patches) -> Bool {
  var has_patch = false
  around = Segment { from: spot, to: spot }
  ground.grid.each_near(around, geometry.nearest_int(reach) + 1, (patch, center) => {
    if ground.surfaces[patch] is :grass and center.distance(spot) <= reach { has_patch = true }
  })

  has_patch or yard.paving.flat_map(shape => geometry.edges(shape)).any(side => {
    left = side.vector().normalize_or_zero().perpendicular()
    [1.0, -1.0]
      .flat_map(aside => spots_on(side.moved(left * aside), ground.grid.step / 2))
      .any(near => {
        near.distance(spot) <= reach and not is_on_paving(near, yard)
      })
  })
}

fn is_on_paving(spot: Point, yard: Lawn) -> Bool {
  yard.paving.any(shape => samples.is_surrounded(spot, shape))
}

fn spots_on(path: Segment, apart: Int) -> List<Point> {
  steps = 1 + geometry.nearest_int(path.length()) / apart
  List.filled_by(steps + 1, i => path.point_at(path.length() * F64(i) / F64(steps)))
}

fn expect_paving_spared(yard: Lawn, direction: Degrees, width: Width) {
  (site, size) = (Site(yard, width), F64(width))
  rows = stripes.Rows(site.laps, direction, width)
  sides = yard.paving.flat_map(shape => geometry.edges(shape))
  for leg in drive(site, direction).route.legs {
    spots = spots_on(leg.path, width / 2)
    match leg.track {
      :gateway => {}

      // It may cross a line of grass that's no wider than a patch.
      :crossing =>
        expect spots.all(spot => is_on_paving(spot, yard) or is_near(sides, spot, size / 10))

      // Halfway over six widths of paving, the grass may have been at the deck's very front.
      :edging => expect spots.all(spot => has_grass_within(3.6 * size, spot, yard, site.ground))
      :stripe_out | :stripe_back => {
        expect spots.all(spot => has_grass_within(3.6 * size, spot, yard, site.ground))
        expect spots.any(spot => has_grass_within(0.7 * size, spot, yard, site.ground))
        expect (rows.nearest(leg.path.from) % 2 == 0) == (leg.track is :stripe_out)
      }
    }
  }
}

test "with paving, it still cuts all it can reach, and leaves the grass only to cross over" (
  seed: u64,
  tenths: Tenths,
  width: Width,
  usual: UsualWidth,
  far: (FarCoordinate, FarCoordinate),
) {
  set_time_limit(120s)
  (scale, middle) = (F64(width) / F64(usual), vec2(F64(far.0), F64(far.1)))
  yard = lawn_of(
    samples.awkward_drawing(seed, scale, middle) + samples.awkward_paving(seed, scale, middle)
  )
  expect_good_route_or_no_room(yard, Degrees.units(tenths), width)
  expect_paving_spared(yard, Degrees.units(tenths), width) catch site.GateBlocked(_) {}
}

test "a paved spot that the mower only just fits in gets a route" {
  scale = 100.0 / 420
  yard = lawn_of(samples.awkward_drawing(5115, scale) + samples.awkward_paving(5115, scale))
  expect Site(yard, 100).laps[0].size == 1
  expect_good_route(yard, 0, 100)
}
