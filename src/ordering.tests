// Each job runs between two spots on a line, and the gate is at 0.
fn along_a_line(jobs: [(Int, Int)], measured: Int = most_nearby) -> Distances {
  ends = all_visits(jobs.size).map(visit => ends_of(visit, jobs))
  Distances(ends.map(((start, end)) => {
    ways = List.filled_by(ends.size, slot => (slot, (end - ends[slot].0).abs()))
    nearest = copy ways.sorted_by(way => way.1).first_items(measured)
    Measures {
      start: Point { x: 10 * start, y: 0 },
      end: Point { x: 10 * end, y: 0 },
      length: 0,
      nearby: Map.of_pairs(nearest),
      horizon: nearest[nearest.size - 1].1,
    }
  }))
}

fn ends_of(visit: Visit?, jobs: [(Int, Int)]) -> (Int, Int) {
  Visit { job, is_reversed } = visit else return (0, 0)
  (first, last) = jobs[job]
  if is_reversed { (last, first) } else { (first, last) }
}

fn Distances.around(self, tour: [Visit]) -> Int {
  @between(none, tour.first()) + @within(tour) + @between(tour.last(), none)
}

test "jobs that join end to end need no travel between them" {
  distances = along_a_line([(5, 9), (5, 0), (0, 9)])
  expect distances.around(short_tour(distances)) == 0
}

test "a tour can be shorter than always going to the nearest job" {
  distances = along_a_line([(1, 1), (-2, -2), (4, 4), (-9, -9)])
  expect distances.around(nearest_first(distances)) == 32
  expect distances.around(short_tour(distances)) == 26
}

type Jobs = List<(i8, i8)> where it.size <= 12
type Measured = Int where 1 <= it <= 25  // Twelve jobs and the gate make 25 slots.

test "every job is visited once, and moving runs never lengthens the tour" (
  jobs: Jobs,
  measured: Measured,
) {
  distances = along_a_line(jobs.map(((first, last)) => (Int(first), Int(last))), measured)
  tour = short_tour(distances)
  expect tour.map(visit => visit.job).sorted() == List.filled_by(jobs.size, i => i)
  expect distances.around(tour) <= distances.around(nearest_first(distances))
}

test "no job comes before one that it waits for" (
  jobs: Jobs,
  measured: Measured,
  waits: List<(u8, u8)>,
) {
  var distances = along_a_line(jobs.map(((first, last)) => (Int(first), Int(last))), measured)
  half = jobs.size / 2
  if half == 0 { return }

  pairs = waits.map(((first, then)) => (Int(first) % half, half + Int(then) % half))
  for (first, then) in pairs {
    for is_reversed in [false, true] {
      distances.by_slot[slot_of(Visit { job: then, is_reversed })].after.push(first)
    }
  }

  order = short_tour(distances).map(visit => visit.job)
  expect order.sorted() == List.filled_by(jobs.size, i => i)
  for (first, then) in pairs { expect order[..order.find(then) else 0].has(first) }
}
