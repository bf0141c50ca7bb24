// Finds straight ways over open paving, so that the mower needn't follow a yard's fence.
import ./detours
import ./geometry { Bounds, Point, Segment }
import ./lawn { Lawn, Width }
import ./nearby { Boxes }
import ./site { Site }
import ./stripes { Rows, Stop }
import ./tracks { Crossing }

// The sides of the lawn, its beds and its trees.
pub type Walls { sides: List<Segment>, boxes: Boxes }

pub fn Walls.new(yard: Lawn, width: Width) -> Walls {
  sides = (yard.obstacles() + [yard.outline]).flat_map(outline => geometry.edges(outline))
  boxes = sides.map(side => Bounds.around([side.from, side.to]).grown(6 * width / 10))
  Walls { sides, boxes: Boxes(Bounds.around(yard.outline), boxes) }
}

// Whether the deck touches no wall, and keeps all but its rim off the grass. A narrower way would
// score a line across finished stripes.
pub fn is_open(from: Point, to: Point, place: Site, may_be_tight: Bool = false) -> Bool {
  (path, width) = (Segment { from, to }, place.width)

  // Many ways that are tried go over grass, which a few patches show far sooner than the shapes do.
  spots = [0.5, 0.25, 0.75].map(share => path.point_at(share * path.length()))
  aside = 0.4 * F64(width)

  // That's a little less than the laps nearly always have, so it can leave them.
  room = if may_be_tight { width } else { width + width / 100 + 2 }
  spots.all(spot => place.ground.at(spot) is :paving)
    and not place.walls.boxes.met_by(path).any(side => path.hits(place.walls.sides[side], room))
    and place.paved.unpaved(path, [-aside, 0, aside], width / 10).is_empty()
}

// Joining every pair of stops would take too long. So each is tried against the few that are most
// nearly across from it, in rows that are further and further away, for as long as that finds any.
// That gives ways that are usually nearly the shortest, and `shortened` improves them.
pub fn between(stops: [Stop], rows: Rows, place: Site) -> List<Crossing> {
  by_row = List
    .filled_by(stops.size, i => i)
    .sorted_by(i => rows.distance_along(stops[i].point))
    .group_by(i => rows.nearest(stops[i].point))

  // Every row is tried up to this many away, and then fewer and fewer. In a garden that's all.
  thorough = max(2, 10_000 / stops.size)
  var crossings = List<Crossing>(), is_joined = Map<(Int, Int), Bool>()
  for i, stop in stops {
    (home, along) = (rows.nearest(stop.point), rows.distance_along(stop.point))
    for sign in [1, -1] {
      var apart = 0, last_joined = 0
      while apart <= 2 * last_joined + 2 {
        if by_row.get(home + sign * apart) is some(row) {
          at = row.partition_point(other => rows.distance_along(stops[other].point) < along)
          each_side = if apart < thorough { 2 } else { 1 }
          for other in row[max(at - each_side, 0)..min(at + each_side, row.size)] {
            is_open_way = is_joined.get_or_insert_by((min(i, other), max(i, other)), () => {
              way = join(stop, stops[other], apart <= 1, rows, place)
              if way is some(crossing) { crossings.push(crossing) }
              way is not none
            })

            if is_open_way { last_joined = apart }
          }
        }

        apart += 1 + apart / thorough
      }
    }
  }

  crossings
}

// A U-turn that can't be straight keeps to one row until it's across from the other's end.
fn join(from: Stop, to: Stop, may_bend: Bool, rows: Rows, place: Site) -> Crossing? {
  if from == to { return none }
  if is_open(from.point, to.point, place) { return Crossing { from, to } }
  if not may_bend { return none }

  ahead = rows.along * (rows.distance_along(to.point) - rows.distance_along(from.point))
  for bend in [from.point.vector() + ahead, to.point.vector() - ahead].map(Point.nearest_to) {
    if is_open(from.point, bend, place) and is_open(bend, to.point, place) {
      return Crossing { from, bend, to }
    }
  }

  none
}

// Returns a way with the same ends that's within a tenth, plus a width, of the shortest. Every leg
// that this makes is open.
pub fn shortened(way: [Point], place: Site) -> List<Point> {
  points = straightened(way, place)
  if detours.shorter_than(points, place) is some(hops) { straightened(hops, place) } else { points }
}

// Cuts the way's corners, and keeps both its ends.
fn straightened(way: [Point], place: Site) -> List<Point> {
  var points = without_needless_bends(way, place)
  for _ in 0..2 { points = slid_back(points, place).reversed() }
  without_needless_bends(points, place)
}

fn without_needless_bends(way: [Point], place: Site) -> List<Point> {
  var points: List<Point> = [way[0]], from = 0
  while from + 1 < way.size {
    skipped = way[from + 2..].find_last_where(to => is_open(way[from], to, place))
    from += if skipped is some(more) { 2 + more } else { 1 }
    points.push(way[from])
  }

  points
}

// A corner of the grass may have no stop by it, so that a way bends far beyond it. This moves each
// such bend back along the leg that leads to it, as far as is open.
fn slid_back(take way: List<Point>, place: Site) -> List<Point> {
  for i in 1..way.size - 1 {
    (leg, next) = (Segment { from: way[i - 1], to: way[i] }, way[i + 1])
    detour = leg.length() + leg.to.distance(next) - leg.from.distance(next)
    if detour < F64(place.width) / 2 { continue }

    for sixteenths in 1..16 {
      bend = leg.point_at(leg.length() * F64(sixteenths) / 16)
      if is_open(bend, next, place) and is_open(leg.from, bend, place) {
        way[i] = bend
        break
      }
    }
  }

  way
}
