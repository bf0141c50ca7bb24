// Joins the stops by straight lines over open paving, so that the mower needn't follow a yard's
// fence.
import ./geometry { Point, Segment }
import ./runs { Layout }
import ./site { Site }
import ./stripes { Rows, Stop }

// A way over paving, which can be driven in either direction. It's straight, apart from any bend.
pub data Crossing { from: Stop, bend: Point? = none, to: Stop }

// The skipped parts of the stripes are crossings too. They keep the network joined, whatever others
// are found.
pub fn find(layout: Layout, site: Site) -> List<Crossing> {
  if not layout.is_broken { return [] }

  stops = layout.skipped.flat_map(part => [part.from, part.to])
    + site.arc_ends()
    + site.paved_corners()
    + [site.entry()]
  layout.skipped.map(part => Crossing { from: part.from, to: part.to })
    + between(stops, layout.rows, site)
}

// Joining every pair of stops would take too long. So each is tried against the few that are most
// nearly across from it, in rows that are further and further away, for as long as that finds any.
// That gives ways that are usually nearly the shortest, and shortcuts.stet improves them.
fn between(stops: [Stop], rows: Rows, site: Site) -> List<Crossing> {
  by_row = List
    .filled_by(stops.size, i => i)
    .sorted_by(i => rows.distance_along(stops[i].point))
    .group_by(i => rows.nearest(stops[i].point))

  // Every row is tried up to this many away, and then fewer and fewer. In a garden that's all.
  thorough = max(2, 10_000 / stops.size)
  var crossings = List<Crossing>(), is_joined = Map<(Int, Int), Bool>()
  for i, stop in stops {
    (home, along) = (rows.nearest(stop.point), rows.distance_along(stop.point))
    for sign in [1, -1] {
      var apart = 0, last_joined = 0
      while apart <= 2 * last_joined + 2 {
        if by_row.get(home + sign * apart) is some(row) {
          at = row.partition_point(other => rows.distance_along(stops[other].point) < along)
          each_side = if apart < thorough { 2 } else { 1 }
          for other in row[max(at - each_side, 0)..min(at + each_side, row.size)] {
            is_open_way = is_joined.get_or_insert_by((min(i, other), max(i, other)), () => {
              way = join(stop, stops[other], apart <= 1, rows, site)
              if way is some(crossing) { crossings.push(crossing) }
              way is not none
            })

            if is_open_way { last_joined = apart }
          }
        }

        apart += 1 + apart / thorough
      }
    }
  }

  crossings
}

// A U-turn that can't be straight keeps to one row until it's across from the other's end.
fn join(from: Stop, to: Stop, may_bend: Bool, rows: Rows, site: Site) -> Crossing? {
  if from == to { return none }
  if is_open(from.point, to.point, site) { return Crossing { from, to } }
  if not may_bend { return none }

  ahead = rows.along * (rows.distance_along(to.point) - rows.distance_along(from.point))
  for bend in [from.point.vector() + ahead, to.point.vector() - ahead].map(Point.nearest_to) {
    if is_open(from.point, bend, site) and is_open(bend, to.point, site) {
      return Crossing { from, bend, to }
    }
  }

  none
}

// Whether the deck touches no wall, and keeps all but its rim off the grass. A narrower way would
// score a line across finished stripes.
pub fn is_open(from: Point, to: Point, site: Site, may_be_tight: Bool = false) -> Bool {
  (path, width) = (Segment { from, to }, site.width)

  // Many ways that are tried go over grass, which a few patches show far sooner than the shapes do.
  spots = [0.5, 0.25, 0.75].map(share => path.point_at(share * path.length()))
  aside = 0.4 * F64(width)

  // That's a little less than the laps nearly always have, so it can leave them.
  room = if may_be_tight { width } else { width + width / 100 + 2 }
  spots.all(spot => site.ground.at(spot) is :paving)
    and not site.walls.are_hit_by(path, room)
    and site.paved.unpaved(path, [-aside, 0, aside], width / 10).is_empty()
}
