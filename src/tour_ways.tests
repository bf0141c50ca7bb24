// How short the ways over paving are, against models that share no code with shortcuts.stet.
import graph { Search, Step }
import random
import vectors { vec2 }
import ./geometry { Point, Segment }
import ./lawn { Lawn, Width }
import ./patches { Grid, Patches }
import ./route { Route }
import ./runs
import ./safety
import ./samples { lawn_of }
import ./shortcuts
import ./site { Site }
import ./stripes { Degrees }
import ./tour { Tenths, drive, legs_along, tour_of }
import ./tracks { Tracks }

// Returns the legs of each way over paving.
fn ways_over(route: Route) -> List<List<Segment>> {
  var ways = List<List<Segment>>()
  for legs in route.legs.chunks_by(leg => leg.track) {
    if legs[0].track is :crossing { ways.push(legs.map(leg => leg.path)) }
  }

  ways
}

// A model of the shortest way over a yard that's east of x = 10, which tries every straight line
// between the laps' corners there. A gap of under 1.2 widths may be too narrow, so those are a
// wider mower's laps. Only the first and last half meter may be nearer to a wall.
fn shortest_way(from: Point, to: Point, yard: Lawn) -> F64 {
  walls = yard.obstacles().flat_map(obstacle => geometry.edges(obstacle))
  places = [from, to] + Site(yard, 620).laps.flat_map(lap => lap).filter(at => at.x > 10_250)
  var lengths = List.filled(places.size, F64.infinity())
  var waiting = List.filled_by(places.size, i => i)
  lengths[0] = 0
  while waiting.find_min_by(i => lengths[i]) is some(nearest) and waiting[nearest] != 1 {
    here = waiting.swap_remove(nearest)
    for next in waiting {
      path = Segment { from: places[here], to: places[next] }
      length = lengths[here] + path.length()
      roomy = Segment {
        from: if here == 0 { path.point_at(min(500.0, path.length())) } else { path.from },
        to: if next == 1 { path.point_at(max(0.0, path.length() - 500)) } else { path.to },
      }

      if length < lengths[next]
          and not walls.any(wall => path.hits(wall, 500) or roomy.hits(wall, 600)) {
        lengths[next] = length
      }
    }
  }

  lengths[1]
}

fn expect_short_ways(yard: Lawn, direction: Degrees) {
  for way in ways_over(tour_of(yard, direction).route) {
    if way.size == 1 { continue }

    shortest = shortest_way(way[0].from, way[way.size - 1].to, yard)
    expect way.sum(path => path.length()) <= 1.1 * shortest + 500
  }
}

fn cluttered_yard(seed: u64) -> Lawn {
  var rng = random.new(seed)
  var text =
    "lawn 0,0 24,0 24,14 0,14\ngate 24,{1 + rng.below(12)}\npaving 10,-1 25,-1 25,15 10,15\n"
  for _ in 0..rng.below(4) {
    (x, y) = (11 + rng.below(8), rng.below(14) - 3)
    (east, north) = (x + 1 + rng.below(4), y + 1 + rng.below(7))
    text += "bed {x},{y} {east},{y} {east},{north} {x},{north}\n"
  }

  for _ in 0..rng.below(4) {
    text += "tree {12 + rng.below(10)},{rng.below(14)} {0.1 + rng.float()}\n"
  }

  lawn_of(text)
}

test "among beds and trees, each way over a yard is within a tenth of the shortest" (
  seed: u64,
  tenths: Tenths,
) {
  set_time_limit(120s)
  expect_short_ways(cluttered_yard(seed), [0, 90, Degrees.units(tenths)][tenths % 3])
}

test "a way may go around a gap that's barely wider than the mower" {
  expect_short_ways(cluttered_yard(11_341), 90)
}

test "the mower goes through a car park with 153 trees, and not around it" {
  set_time_limit(120s)
  var text = "lawn 0,0 60,0 60,90 0,90\ngate 0,50\npaving 0,0 50,0 50,90 0,90\n"
  for x in 5..=45 by 5 {
    for y in 5..=85 by 5 { text += "tree {x},{y} 0.5\n" }
  }

  lengths = ways_over(tour_of(lawn_of(text), 90).route).map(way => way.sum(path => path.length()))
  expect lengths[0] <= 1.1 * 63_500 + 500
  expect lengths[lengths.size - 1] <= 1.1 * 70_300 + 500
}

test "the mower goes through a car park whose trees stand in squares of grass" {
  set_time_limit(120s)
  var text = "lawn 0,0 39,0 39,87 0,87\ngate 0,1\npaving 32,0 35,0 35,87 32,87\n"
  for x in 0..32 by 4 { text += "paving {x},0 {x + 3},0 {x + 3},87 {x},87\n" }
  for y in 0..87 by 4 {
    text += "paving 0,{y} 35,{y} 35,{y + 3} 0,{y + 3}\n"
    for x in 0..32 by 4 { text += "tree {x + 3}.5,{y + 3}.5 0.3\n" }
  }

  // The lawn is mowed last, and the way home starts where its lap ends.
  paths = tour_of(lawn_of(text), 90).route.legs.map(leg => leg.path)
  home = paths[(paths.find_last_where(path => path.from.x > 35_000) else panic("it's mowed")) + 1..]
  expect home[0].from.distance(samples.at(34_750, 86_739)) < 100
  expect home.sum(path => path.length()) <= 1.1 * 93_000 + 500
}

// A model of where there's a tenth of a width to spare, for yards too crowded for `shortest_way`.
// It allows for the ground between the patches' centers, so a way that it finds is a real one.
fn roomy_paving(yard: Lawn, ground: Patches, width: Width) -> List<Bool> {
  var is_roomy = ground.surfaces.map(surface => surface is :paving)
  walls = samples.walls_of(yard)
  var limits = walls.map(wall => (wall, 0.62))
  for patch, surface in ground.surfaces {
    beside = [1, -1, ground.grid.columns, -ground.grid.columns]
    if surface is :grass and beside.any(offset => is_roomy.get(patch + offset) == true) {
      limits.push(
        (Segment { from: ground.grid.center(patch), to: ground.grid.center(patch) }, 0.75)
      )
    }
  }

  for (limit, widths) in limits {
    ground.grid.each_near(limit, width, (patch, center) => {
      if limit.distance(center) < widths * F64(width) { is_roomy[patch] = false }
    })
  }

  is_roomy
}

// Whether steps in 16 directions, from patch to roomy patch, join the ends in under `limit`.
fn has_way_under(limit: F64, ends: Segment, grid: Grid, is_roomy: [Bool]) -> Bool {
  slack = 3 * grid.step  // An end may be on a lap, which has less room.
  var search = Search(is_roomy.size), starts = List<Step>()
  grid.each_near(Segment { from: ends.from, to: ends.from }, slack, (patch, center) => {
    if is_roomy[patch] and center.distance(ends.from) <= F64(slack) {
      starts.push(Step { to: patch, cost: u32(geometry.nearest_int(center.distance(ends.from))) })
    }
  })

  steps = [(1, 0), (2, 1), (1, 1), (1, 2)]
    .flat_map(((x, y)) => [(x, y), (-y, x), (-x, -y), (y, -x)])
    .map(((x, y)) => (y * grid.columns + x, vec2(F64(x), F64(y)).length() * F64(grid.step)))
    .map(((offset, length)) => (offset, u32(geometry.nearest_int(length.ceil()))))
  search.start(starts)
  while search.next() is some((patch, length)) {
    left = grid.center(patch).distance(ends.to)
    if F64(length) + left >= limit { continue }
    if left <= F64(slack) { return true }
    for (offset, cost) in steps {
      if is_roomy[patch + offset] { _ = search.relax(Step { to: patch + offset, cost }) }
    }
  }

  false
}

// A car park with up to 150 trees, and the lawn to its east. The trees are in rows or scattered,
// and may stand in squares of grass. There may be hedges, with gaps that are just wide enough.
fn crowded_yard(seed: u64) -> Lawn {
  var rng = random.new(seed), text = "lawn 0,0 32,0 32,48 0,48\ngate 0,{1 + rng.below(46)}\n"
  (apart, radius) = (3 + rng.below(2), 0.1 + 0.4 * rng.float())
  (has_squares, scatter) = (rng.below(2) == 0, F64(rng.below(2)))
  if has_squares {
    for x in 0..30 by apart { text += "path {apart - 1} {x},0 {x},48\n" }
    for y in 0..=48 by apart { text += "path {apart - 1} 0,{y} 29,{y}\n" }
  } else {
    text += "paving 0,0 30,0 30,48 0,48\n"
  }

  for x in 0..28 by apart {
    for y in 0..48 by apart {
      jolt = vec2(rng.float() - 0.5, rng.float() - 0.5) * scatter
      place = vec2(F64(x), F64(y)) + (vec2(0.5, 0.5) + jolt) * F64(apart)
      if place.x > 1 { text += "tree {place.x},{place.y} {radius}\n" }
    }
  }

  for _ in 0..rng.below(3) {
    (x, y) = (4 + rng.below(22), F64(5 + rng.below(40)))
    for (start, end) in [(y - 1 - 25 * rng.float(), y), (y + 0.65 + rng.float(), y + 15)] {
      text += "bed {x},{start} {x + 1},{start} {x + 1},{end} {x},{end}\n"
    }
  }

  lawn_of(text)
}

fn expect_no_detour(way: [Segment], site: Site, is_roomy: [Bool]) {
  ends = Segment { from: way[0].from, to: way[way.size - 1].to }
  limit = (way.sum(path => path.length()) - F64(site.width)) / 1.1
  expect limit <= ends.length() or not has_way_under(limit, ends, site.ground.grid, is_roomy)
}

test "however crowded a yard is, each way over it is safe, and within a tenth of the shortest" (
  seed: u64,
  tenths: Tenths,
) {
  set_time_limit(120s)
  (yard, direction) = (crowded_yard(seed), [90, 0, Degrees.units(tenths)][tenths % 3])
  site = Site(yard, 500)
  is_roomy = roomy_paving(yard, site.ground, 500)
  route = drive(site, direction).route
  expect safety.is_safe(route, yard, 500)
  for way in ways_over(route) { expect_no_detour(way, site, is_roomy) }

  // So is a journey from the gate to any stop, from its first crossing to its last, if it
  // never follows the laps and stripes for 12 widths in between.
  network = Tracks(site, runs.lay_out(site, direction))
  var rng = random.new(seed)
  for _ in 0..4 {
    links = shortcuts.journey(network.entry, rng.below(network.stops.size), network, site)
    legs = legs_along(site, links)
    first = legs.find_where(leg => leg.track is :crossing) else continue
    last = legs.find_last_where(leg => leg.track is :crossing) else continue
    way = legs[first..=last]
    brushes = way.split_where(leg => leg.track is :crossing)
    if brushes.all(brush => brush.sum(leg => leg.path.length()) < 5900) {
      expect_no_detour(way.map(leg => leg.path), site, is_roomy)
    }
  }
}
