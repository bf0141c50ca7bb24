import ./geometry
import ./plan { NoGrassInReach }
import ./samples { lawn_of, prices }
import ./site { GateBlocked, Site }

// The gates come first, so that each one's line is its place in the list.
fn pick_among(places: [Text], shapes: Str, priced: Prices = prices) -> Pick {
  text = places.map(place => "gate {place}\n").join("") + shapes
  pick(drawing.parse(text), 500, [0, 90], priced)
}

fn plan_from(place: Str, shapes: Str) -> Plan {
  plan.make(lawn_of("gate {place}\n{shapes}"), 500, [0, 90], prices)
}

const plot = "lawn 0,0 10,0 10,6 0,6\n"

test "the cheapest gate is picked wherever it's written, and gets the plan that it would alone" {
  (places, line_number): (List<Text>, Int) =
    each((["0,0.8", "5,0", "4,6"], 1), (["5,0", "0,0.8", "4,6"], 2), (["5,0", "4,6", "0,0.8"], 3))
  picked = pick_among(places, plot)
  expect picked.gate.line_number == line_number
  expect picked.plan == plan_from("0,0.8", plot)
  expect picked.plan.best().cost < plan_from(each("5,0", "4,6"), plot).best().cost
}

test "a tie goes to the first gate that's of use" {
  free = Prices { ..prices, turn: 0, twice: 0 }
  expect pick_among(["0,2", "0,2"], plot).gate.line_number == 1
  expect pick_among(["10,3", "5,0", "0,0.8", "4,6"], "{plot}tree 10,3 1", free).gate.line_number
    == 2
}

// The east gate is blocked, and the west one leads only to paving. The grass is between them.
const divided = "{plot}tree 10,3 1\nbed 2,-1 3,-1 3,7 2,7\npaving -1,-1 2.5,-1 2.5,7 -1,7"

test "a gate that's blocked or leads to no grass is passed over" {
  expect pick_among(["5,0", "10,3", "0,3"], divided).gate.line_number == 1
  expect pick_among(["10,3", "0,3", "5,0"], divided).gate.line_number == 3
}

test "if no gate is of use, the failure is the first one's" {
  expect pick_among(["10,3", "0,3"], divided) fails GateBlocked {}
  expect pick_among(["0,3", "10,3"], divided) fails NoGrassInReach {}
}

test "a gate into a walled-off corner is passed over, though it costs less" {
  // In the second, the corner's side has more room for the mower, but nearly all of it is paved.
  shapes = plot + each("bed 8,-1 9,-1 9,7 8,7", "bed 3,-1 4,-1 4,7 3,7\npaving 4,0 9,0 9,6 4,6")
  unpriced = Prices { ..prices, paving: 0 }
  expect pick_among(["10,3"], shapes, unpriced).plan.best().cost
    < pick_among(["0,3"], shapes, unpriced).plan.best().cost
  expect pick_among(["10,3", "0,3"], shapes, unpriced).gate.line_number == 2
  expect pick_among(["0,3", "10,3"], shapes, unpriced).gate.line_number == 1
}

test "cost decides between two halves with as much grass" {
  shapes = "{plot}bed 4.5,-1 5.5,-1 5.5,7 4.5,7"
  (cheap, dear) = each(("0.8,0", "10,3"), ("9.2,0", "0,3"))
  expect plan_from(cheap, shapes).best().cost < plan_from(dear, shapes).best().cost
  expect pick_among([dear, cheap], shapes).gate.line_number == 2
}

test "one patch more of grass wins, whatever it costs" {
  shapes = "{plot}bed 4.5,-1 5.5,-1 5.5,7 4.5,7\npaving circle 2.025,3.025 0.01"
  (cheap, dear) = (plan_from("0.8,0", shapes), plan_from("10,3", shapes))
  expect cheap.best().cost < dear.best().cost
  expect cheap.reachable_patches + 1 == dear.reachable_patches
  expect pick_among(each(["0.8,0", "10,3"], ["10,3", "0.8,0"]), shapes).plan == dear
}

fn awkward_gates(seed: u64, sides: [u8; 3], has_wall: Bool, has_paving: Bool) -> Drawing {
  var text = samples.awkward_drawing(seed)
  if has_wall { text += "bed 0,-9 0.3,-9 0.3,9 0,9\n" }
  if has_paving { text += samples.awkward_paving(seed) }
  edges = geometry.edges(lawn_of(text).outline)
  for side in sides {
    edge = edges[Int(side) % edges.size]
    middle = edge.from.vector().mix(edge.to.vector(), 0.5) / 1000
    text += "gate {middle.x.to_fixed(3)},{middle.y.to_fixed(3)}\n"
  }

  drawing.parse(text)
}

// A model of the grass in reach, which is that within the laps or under the deck as it drives them.
// The laps stray by up to a hundredth of a width, so it returns the least and the most it can be.
fn grass_in_reach(site: Site) -> (Int, Int) {
  (grid, half, stray) = (site.ground.grid, F64(site.width) / 2, F64(site.width) / 100 + 0.001)
  sides = site.laps.flat_map(lap => geometry.edges(lap))
  var gaps = List.filled(grid.patch_count(), F64.infinity())
  for side in sides {
    grid.each_near(side, site.width, (patch, center) => {
      gaps[patch] = min(gaps[patch], side.distance(center))
    })
  }

  var least = 0, most = 0
  for row in 0..grid.rows {
    crossings = sides.filter_map(side => side.crossing_at(grid.center(row * grid.columns).y))
    for patch in row * grid.columns..(row + 1) * grid.columns {
      if site.ground.surfaces[patch] is not :grass { continue }

      is_within = crossings.count(x => x <= grid.center(patch).x) % 2 == 1
      if is_within or gaps[patch] < half - stray { least += 1 }
      if is_within or gaps[patch] < half + stray { most += 1 }
    }
  }

  (least, most)
}

// What a route cuts is no guide, since two routes on one stretch can leave different scraps.
fn expect_best_gate(drawn: Drawing, width: Width, directions: [Degrees]) {
  alone = drawn.gates.filter_map(gate => {
    found = plan.make(drawn.lawn_from(gate), width, directions, prices) catch _ { return none }
    Pick { gate, plan: found }
  })

  picked = pick(drawn, width, directions, prices) catch _ {
    expect alone.is_empty()
    return
  }

  expect alone.has(picked)
  outer_lap = geometry.edges(Site(drawn.lawn_from(picked.gate), width).laps[0])
  ours = picked.plan.best()
  for other in alone {
    site = Site(drawn.lawn_from(other.gate), width)
    (least, most) = grass_in_reach(site)
    expect least <= other.plan.reachable_patches <= most
    expect other.plan.reachable_patches <= picked.plan.reachable_patches

    // On one stretch, each gate's outer lap is within a hundredth of a width of any other's
    // corners.
    if site.laps[0].all(corner => {
      outer_lap.any(side => side.distance(corner) <= F64(width / 100))
    }) {
      expect other.plan.reachable_patches == picked.plan.reachable_patches
      expect (ours.cost.units, picked.gate.line_number)
        <= (other.plan.best().cost.units, other.gate.line_number)
    }
  }
}

test "on awkward lawns, no gate reaches more grass, and none on the same stretch costs less" (
  seed: u64,
  sides: [u8; 3],
  has_wall: Bool,
  has_paving: Bool,
) {
  set_time_limit(120s)
  expect_best_gate(awkward_gates(seed, sides, has_wall, has_paving), 700, [30])
}

test "of two gates on one stretch, the cheaper is picked though the other's route cuts more" {
  drawn = drawing.parse("lawn 0,0 22,0 22,17 0,17\ngate 17.6,17\ngate 22,17")
  directions = plan.usual_directions(drawn.outline, 12)
  picked = pick(drawn, 530, directions, prices)
  other = plan.make(drawn.lawn_from(drawn.gates[0]), 530, directions, prices)
  expect picked.gate.line_number == 3
  expect other.best().coverage.cut == picked.plan.best().coverage.cut + 393
  expect_best_gate(drawn, 530, directions)
}

test "on an awkward lawn, the cheaper gate is picked though another's route cuts more" {
  expect_best_gate(awkward_gates(222_916_941_048_938_353, [0, 0, 26], true, false), 700, [30])
}
