import random
import ./geometry { Point, Segment }
import ./samples { at, lawn_of, prices }

fn plan_of(text: Str, priced: Prices = prices) -> Plan {
  yard = lawn_of(text)
  make(yard, 500, usual_directions(yard.outline, 4), priced)
}

test "a long lawn is mowed lengthwise, however it lies" {
  expect plan_of("lawn 0,0 12,0 12,3 0,3\ngate 0,1").best().direction == 0
  expect plan_of("lawn 0,0 3,0 3,12 0,12\ngate 0,1").best().direction == 90
  expect plan_of("lawn 0,0 12,5 11,7.4 -1,2.4\ngate 0,1").best().direction == 22.6
}

// A model of the longest side, which walks on from each corner for as long as it goes straight.
fn longest_straights(outline: Outline) -> List<Segment> {
  straights = List.filled_by(outline.size, first => {
    onward = outline[first..] + outline[..first]
    side = Segment { from: onward[0], to: onward[1] }
    bend = onward.find_where(corner => side.leftward(corner) != 0) else panic("it isn't flat")
    Segment { from: onward[0], to: onward[bend - 1] }
  })

  straights.filter(side => straights.all(other => other.length() <= side.length()))
}

fn expect_longest_side_tried(outline: Outline) {
  tried = usual_directions(outline, 1)
  expect tried.size <= 2 and tried[0] == 0
  heading = stripes.heading(tried[tried.size - 1])

  // Directions are rounded by up to a twentieth of a degree.
  expect longest_straights(outline).any(side => {
    side.vector().cross(heading).abs() < side.length() * 0.000873
  })
}

// Half of these are rhombuses, whose sides tie. Every side can be divided into twelfths.
fn straight_lawn(edit rng: random.Rng) -> List<Point> {
  (x, y) = (1 + rng.below(4000), 1 + rng.below(4000))
  corners: List<Point> = if rng.below(2) == 0 {
    [at(x, 0), at(0, y), at(-x, 0), at(0, -y)]
  } else {
    shape = samples.awkward_drawing(u64(x * y)).lines()[0].replace("curve", "")
    lawn_of("{shape}\ngate {shape.words().last() else panic("it has corners")}").outline
  }

  corners.map(corner => at(12 * corner.x, 12 * corner.y))
}

test "corners in line with their neighbors never change the directions" (seed: u64) {
  var rng = random.new(seed), posted = List<Point>()
  plain = Outline(straight_lawn(edit rng))
  for side in geometry.edges(plain) {
    (east, north) = ((side.to.x - side.from.x) / 12, (side.to.y - side.from.y) / 12)
    for twelfths in 0..12 {
      if twelfths == 0 or rng.below(8) == 0 {
        posted.push(at(side.from.x + east * twelfths, side.from.y + north * twelfths))
      }
    }
  }

  // The posts on the last side may be written first.
  last = posted.find(plain[plain.size - 1]) else panic("every corner was kept")
  first = last + 1 + rng.below(posted.size - last)
  outline = Outline(posted[first..] + posted[..first])
  expect usual_directions(outline, 12) == usual_directions(plain, 12)
  expect_longest_side_tried(outline)
}

test "the longest straight of the pictured edge is tried, on a curve too" (seed: u64, rise: u8) {
  expect_longest_side_tried(lawn_of(samples.awkward_drawing(seed)).outline)

  // Between the middle two points of the slope, the curve is straight.
  slope = List.filled_by(4, i => "{8 * i},{F64(i * rise) / 125}").join(" ")
  expect_longest_side_tried(lawn_of("lawn curve {slope} 24,22 0,22\ngate 0,0").outline)
}

test "a tie between directions goes to the smallest angle" {
  expect plan_of("lawn 0,0 3,0 3,12 0,12\ngate 0,1", Prices { ..prices, turn: 0, twice: 0 }).chosen
    == 0
}

test "a tie between mirror images goes to the smaller angle, in whatever order they're given" {
  yard = lawn_of("lawn 0,0 10,0 10,6 0,6\ngate 0,0.8")
  found = make(yard, 500, each([45, 135], [135, 45]), prices)
  expect found.trials[0].cost == found.trials[1].cost
  expect found.best().direction == 45
}

test "opposite directions are the same one" {
  expect distinct_directions([200, -90, 20, 180, 90]) == [0, 20, 90]
}

test "lawn that's walled off is left for trimming" {
  found = plan_of("lawn 0,0 8,0 8,4 0,4\nbed 5,-1 6,-1 6,5 5,5\ngate 0,1")
  expect square_meters<Tenths>(found.lawn_patches, found.patch_side) == 28
  expect 8 <= square_meters<Tenths>(found.best().coverage.to_trim, found.patch_side) <= 8.1
}

// Written sides can't overlap, but a narrow curved bed's can once it's smoothed.
test "a bed that goes around its ground twice is still a bed" {
  expect plan_with_bed_twice("-1,-1 4,-1 4,4 -1,4") fails site.GateBlocked {}
  expect plan_with_bed_twice("2,2 4,2 4,4 2,4").lawn_patches == 44 * 400
}

fn plan_with_bed_twice(corners: Str) -> Plan {
  once = lawn_of("lawn 0,0 8,0 8,6 0,6\ngate 0,1\nbed {corners}")
  yard = Lawn { ..once, beds: [once.beds[0] + once.beds[0]] }
  make(yard, 500, usual_directions(yard.outline, 4), prices)
}

test "the uncut fringe counts as left for trimming only where it has a patch's center" {
  // The laps keep 261 mm from the edges, so they leave 11 mm. The nearest centers are 25 mm in.
  found = plan_of("lawn 0,0 20,0 20,10 0,10\ngate 0,5")
  expect found.best().tour.route.legs.map(leg => leg.path.to.y).max() == 10_000 - 261
  expect found.best().coverage.to_trim == 4 * 8

  // Here one more row of 400 patches has its centers 5 mm from the north edge.
  expect plan_of("lawn 0,0 20,0 20,10.03 0,10.03\ngate 0,5").best().coverage.to_trim > 400
}

test "the stated figures are those of each route" (seed: u64, turn: u16, twice: u16) {
  set_time_limit(120s)
  yard = lawn_of(samples.awkward_drawing(seed))
  found = make(yard, 800, [0, 50, 100], Prices {
    ..prices,
    turn,
    twice,
  }) catch site.GateBlocked(_) {
    return
  }

  for trial in found.trials {
    expect trial.turns == trial.tour.route.turns(800)
    expect trial.coverage == coverage.measure(trial.tour.route, patches.sample(yard, 800), 800)
    expect (F64(trial.area_twice) - F64(trial.coverage.crossed_twice) * 0.08 * 0.08).abs() < 0.0501
  }
}
