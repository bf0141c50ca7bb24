// What paving does to a route: which laps and stripes are driven, and where the mower leaves them.
import vectors { vec2 }
import ./geometry { Point, Segment }
import ./lawn { Lawn, Width }
import ./patches { Patches }
import ./samples { is_near, lawn_of }
import ./site { Site }
import ./stripes { Degrees }
import ./tour {
  FarCoordinate, Tenths, UsualWidth, drive, expect_good_route, expect_good_route_or_no_room,
  tour_of,
}

const half_paved = "lawn 0,0 20,0 20,10 0,10\ngate 20,5\npaving 10,-1 21,-1 21,11 10,11\n"

test "no stripe or lap is driven in a yard, even around a tree" {
  yard = lawn_of("{half_paved}tree 15,7 0.3")
  direction: Degrees = each(0, 30, 90)
  expect_good_route(yard, direction, 500)
  for leg in tour_of(yard, direction).route.legs {
    if max(leg.path.from.x, leg.path.to.x) > 10_550 { expect leg.track is :crossing | :gateway }
  }
}

test "what's left of a lap is driven after the stripes that end on it" {
  legs = tour_of(lawn_of(half_paved), each(0, 30, 90)).route.legs
  last_stripe = legs.find_last_where(leg => leg.track is :stripe_out | :stripe_back) else 0
  expect legs[last_stripe..].filter(leg => leg.track is :edging).sum(leg => leg.path.length())
    > 29_000
}

test "a tree that has only a collar of grass gets its lap" {
  collar = "paving 10,-1 21,-1 21,4.5 10,4.5\npaving 10,5.5 21,5.5 21,11 10,11\n"
    + "path 3 12,5 13,5\npath 3 17,5 20,5\ntree 15,5 0.2"
  yard = lawn_of("lawn 0,0 20,0 20,10 0,10\ngate 20,5\n{collar}")
  expect_good_route(yard, each(0, 30), 500)
}

test "stepping stones, or a narrow path square to the stripes, leave the route as it is" {
  plot = "lawn 0,0 20,0 20,10 0,10\ngate 0,5\ntree 10,3 0.2\nbed 11.3,6 14,6 14,7.5 11.3,7.5\n"
  stones = List.filled_by(26, i => "paving circle {0.8 * F64(i)},{5 + 0.2 * F64(i)} 0.3").join("\n")
  (paving, direction): (Text, Degrees) = each(
    (stones, 0),
    (stones, 14),
    (stones, 100),
    ("path 1.2 10,-1 10,11", 0),
    ("path 2.5 10.25,4.5 10.25,11", 0),
    ("path 1 6,-1 2,11", 18.4),
  )
  expect tour_of(lawn_of("{plot}{paving}"), direction) == tour_of(lawn_of(plot), direction)
}

fn length_east_of(x: Int, path: Segment) -> F64 {
  (west, east) = (min(path.from.x, path.to.x), max(path.from.x, path.to.x))
  if west > x {
    path.length()
  } else if east <= x {
    0
  } else {
    path.length() * F64(east - x) / F64(east - west)
  }
}

fn expect_yard_crossed_twice(direction: Degrees) {
  paths = tour_of(lawn_of(half_paved), direction).route.legs.map(leg => leg.path)
  expect paths.count(path => (path.from.x > 11_500) != (path.to.x > 11_500)) == 2
  expect paths.sum(path => length_east_of(11_500, path)) < 22_000
}

test "a yard is crossed just twice, coming and going, and not along its fence" (tenths: Tenths) {
  expect_yard_crossed_twice(Degrees.units(tenths))
}

test "a yard is crossed just twice when the stripes run along its edge, or nearly so" {
  expect_yard_crossed_twice(each(0, 0.1, 85, 88, 89.9, 90, 90.1, 92, 95))
}

// A model of grass being near, as a patch or else as a sliver just off some side of the paving.
fn has_grass_within(reach: F64, spot: Point, yard: Lawn, ground: Patches) -> Bool {
  var has_patch = false
  around = Segment { from: spot, to: spot }
  ground.grid.each_near(around, geometry.nearest_int(reach) + 1, (patch, center) => {
    if ground.surfaces[patch] is :grass and center.distance(spot) <= reach { has_patch = true }
  })

  has_patch or yard.paving.flat_map(shape => geometry.edges(shape)).any(side => {
    left = side.vector().normalize_or_zero().perpendicular()
    [1.0, -1.0]
      .flat_map(aside => spots_on(side.moved(left * aside), ground.grid.step / 2))
      .any(near => {
        near.distance(spot) <= reach and not is_on_paving(near, yard)
      })
  })
}

fn is_on_paving(spot: Point, yard: Lawn) -> Bool {
  yard.paving.any(shape => samples.is_surrounded(spot, shape))
}

fn spots_on(path: Segment, apart: Int) -> List<Point> {
  steps = 1 + geometry.nearest_int(path.length()) / apart
  List.filled_by(steps + 1, i => path.point_at(path.length() * F64(i) / F64(steps)))
}

fn expect_paving_spared(yard: Lawn, direction: Degrees, width: Width) {
  (site, size) = (Site(yard, width), F64(width))
  rows = stripes.Rows(site.laps, direction, width)
  sides = yard.paving.flat_map(shape => geometry.edges(shape))
  for leg in drive(site, direction).route.legs {
    spots = spots_on(leg.path, width / 2)
    match leg.track {
      :gateway => {}

      // It may cross a line of grass that's no wider than a patch.
      :crossing =>
        expect spots.all(spot => is_on_paving(spot, yard) or is_near(sides, spot, size / 10))

      // Halfway over six widths of paving, the grass may have been at the deck's very front.
      :edging => expect spots.all(spot => has_grass_within(3.6 * size, spot, yard, site.ground))
      :stripe_out | :stripe_back => {
        expect spots.all(spot => has_grass_within(3.6 * size, spot, yard, site.ground))
        expect spots.any(spot => has_grass_within(0.7 * size, spot, yard, site.ground))
        expect (rows.nearest(leg.path.from) % 2 == 0) == (leg.track is :stripe_out)
      }
    }
  }
}

test "with paving, the route cuts all it can reach, and leaves the grass only to cross over" (
  seed: u64,
  tenths: Tenths,
  width: Width,
  usual: UsualWidth,
  far: (FarCoordinate, FarCoordinate),
) {
  set_time_limit(120s)
  (scale, middle) = (F64(width) / F64(usual), vec2(F64(far.0), F64(far.1)))
  yard = lawn_of(
    samples.awkward_drawing(seed, scale, middle) + samples.awkward_paving(seed, scale, middle)
  )
  expect_good_route_or_no_room(yard, Degrees.units(tenths), width)
  expect_paving_spared(yard, Degrees.units(tenths), width) catch site.GateBlocked(_) {}
}

test "a paved spot that the mower only just fits in gets a route" {
  scale = 100.0 / 420
  yard = lawn_of(samples.awkward_drawing(5115, scale) + samples.awkward_paving(5115, scale))
  expect Site(yard, 100).laps[0].size == 1
  expect_good_route(yard, 0, 100)
}
