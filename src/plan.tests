import ./edging
import ./samples { lawn_of }

const prices = Prices { turn: 4, twice: 2 }

fn plan_of(text: Str, priced: Prices = prices) -> Plan {
  yard = lawn_of(text)
  make(yard, 500, usual_directions(yard.outline, 4), priced)
}

test "a long lawn is mowed lengthwise, however it lies" {
  expect plan_of("lawn 0,0 12,0 12,3 0,3\ngate 0,1").best().direction == 0
  expect plan_of("lawn 0,0 3,0 3,12 0,12\ngate 0,1").best().direction == 90
  expect plan_of("lawn 0,0 12,5 11,7.4 -1,2.4\ngate 0,1").best().direction == 22.6
}

test "a tie goes to the smallest angle" {
  expect plan_of("lawn 0,0 3,0 3,12 0,12\ngate 0,1", Prices { turn: 0, twice: 0 }).chosen == 0
}

test "a tie between mirror images goes to the smaller angle, in whatever order they're given" {
  yard = lawn_of("lawn 0,0 10,0 10,6 0,6\ngate 0,0.8")
  found = make(yard, 500, each([45, 135], [135, 45]), prices)
  expect found.trials[0].cost == found.trials[1].cost
  expect found.best().direction == 45
}

test "opposite directions are the same one" {
  expect distinct_directions([200, -90, 20, 180, 90]) == [0, 20, 90]
}

test "lawn that's walled off is left for trimming" {
  found = plan_of("lawn 0,0 8,0 8,4 0,4\nbed 5,-1 6,-1 6,5 5,5\ngate 0,1")
  expect square_meters<Tenths>(found.lawn_patches, found.patch_side) == 28
  expect 8 <= square_meters<Tenths>(found.best().coverage.to_trim, found.patch_side) <= 8.1
}

// Written sides can't overlap, but a narrow curved bed's can once it's smoothed.
test "a bed that goes around its ground twice is still a bed" {
  expect plan_with_bed_twice("-1,-1 4,-1 4,4 -1,4") fails edging.GateBlocked {}
  expect plan_with_bed_twice("2,2 4,2 4,4 2,4").lawn_patches == 44 * 400
}

fn plan_with_bed_twice(corners: Str) -> Plan {
  once = lawn_of("lawn 0,0 8,0 8,6 0,6\ngate 0,1\nbed {corners}")
  yard = Lawn { ..once, beds: [once.beds[0] + once.beds[0]] }
  make(yard, 500, usual_directions(yard.outline, 4), prices)
}

test "the uncut fringe counts as left for trimming only where it has a patch's center" {
  // The laps keep 261 mm from the edges, so they leave 11 mm. The nearest centers are 25 mm in.
  found = plan_of("lawn 0,0 20,0 20,10 0,10\ngate 0,5")
  expect found.best().tour.route.legs.map(leg => leg.path.to.y).max() == 10_000 - 261
  expect found.best().coverage.to_trim == 4 * 8

  // Here one more row of 400 patches has its centers 5 mm from the north edge.
  expect plan_of("lawn 0,0 20,0 20,10.03 0,10.03\ngate 0,5").best().coverage.to_trim > 400
}

test "the stated figures are those of each route" (seed: u64, turn: u16, twice: u16) {
  set_time_limit(120s)
  yard = lawn_of(samples.awkward_drawing(seed))
  found = make(yard, 800, [0, 50, 100], Prices { turn, twice }) catch edging.GateBlocked(_) {
    return
  }

  for trial in found.trials {
    expect trial.turns == trial.tour.route.turns(800)
    expect trial.coverage == coverage.measure(trial.tour.route, patches.sample(yard, 800), 800)
    expect (F64(trial.area_twice) - F64(trial.coverage.crossed_twice) * 0.08 * 0.08).abs() < 0.0501
  }
}
