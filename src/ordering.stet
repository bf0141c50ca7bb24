// Chooses the order of the jobs, and the end at which to begin each, so that the mower travels
// little between them. The answer is a good one, and may not be the best.
import ./geometry { Point, millimeters_per_centimeter }

// A job is done from its start to its end, unless the visit is reversed. Where a visit is optional,
// none stands for the gate.
pub data Visit { job: Int, is_reversed: Bool }

// Only this many ways are measured from each visit, since measuring them all takes minutes and
// gigabytes in an orchard.
pub const most_nearby = 64

// What's been measured of a visit, or of the gate. `nearby` has the way from its end to the starts
// of the nearest visits, by their slots, and no other is nearer than `horizon`. Lengths are in
// centimeters. The jobs in `after` have to be done first, and mustn't themselves wait for any.
pub data Measures {
  start: Point,
  end: Point,
  length: Int,
  nearby: Map<Int, Int>,
  horizon: Int,
  after: List<Int> = [],
} where nearby.size <= most_nearby

// How far the mower travels to go from one visit through the next.
pub type Distances { by_slot: List<Measures> }

const longest_run = 3

fn Visit.flipped(self) -> Visit { Visit { job: @job, is_reversed: not @is_reversed } }

// The gate, and then both ways to visit each job. A visit's slot is its position in this list.
pub fn all_visits(job_count: Int) -> List<Visit?> {
  List.filled_by(2 * job_count + 1, slot => visit_in(slot))
}

fn visit_in(slot: Int) -> Visit? {
  if slot == 0 { none } else { Visit { job: (slot - 1) / 2, is_reversed: slot % 2 == 0 } }
}

pub fn slot_of(visit: Visit?) -> Int {
  Visit { job, is_reversed } = visit else return 0
  2 * job + if is_reversed { 2 } else { 1 }
}

// There's one for each of `all_visits`, in the same order.
pub fn Distances.new(take by_slot: List<Measures>) -> Distances { Distances { by_slot } }

// A way that wasn't measured is taken to be as short as it could be.
fn Distances.between(self, from: Visit?, to: Visit?) -> Int {
  here = @by_slot[slot_of(from)]
  next = @by_slot[slot_of(to)]
  way = here.nearby.get(slot_of(to)) else max(here.horizon, centimeters(here.end, next.start))
  way + next.length
}

fn centimeters(from: Point, to: Point) -> Int {
  geometry.nearest_int(from.distance(to) / F64(millimeters_per_centimeter))
}

fn Distances.near(self, from: Visit?) -> List<Visit?> {
  @by_slot[slot_of(from)].nearby.map((slot, _) => visit_in(slot))
}

fn Distances.waits_for(self, visit: Visit) -> [Int] { @by_slot[slot_of(visit)].after }

fn Distances.within(self, run: [Visit]) -> Int {
  var total = 0
  for i in 1..run.size { total += @between(run[i - 1], run[i]) }
  total
}

// What it adds to a tour to put `run` between two visits, apart from the travel within the run.
fn Distances.detour(self, before: Visit?, run: [Visit], after: Visit?) -> Int {
  @between(before, run.first()) + @between(run.last(), after) - @between(before, after)
}

// Starts by always going to the nearest job, and then moves short runs of visits for as long as
// that shortens the tour.
pub fn short_tour(distances: Distances) -> List<Visit> {
  var tour = Order(nearest_first(distances)), is_improving = true
  while is_improving {
    is_improving = false
    for size in 1..=min(longest_run, tour.visits.size) {
      for start in 0..=tour.visits.size - size {
        if tour.move_run(start, size, distances) { is_improving = true }
      }
    }
  }

  tour.visits
}

fn nearest_first(distances: Distances) -> List<Visit> {
  job_count = distances.by_slot.size / 2
  var tour = List<Visit>(), is_done = List.filled(job_count, false)
  for _ in 0..job_count {
    at = tour.last()
    var choices = distances.ready(distances.near(at), is_done)
    if choices.is_empty() { choices = distances.ready(all_visits(job_count), is_done) }
    next = choices.min_by(visit => (distances.between(at, visit), slot_of(visit)))
      else panic("a job is left")
    is_done[next.job] = true
    tour.push(next)
  }

  tour
}

fn Distances.ready(self, among: [Visit?], is_done: [Bool]) -> List<Visit> {
  among.filter_map(visit => visit).filter(visit => {
    not is_done[visit.job] and @waits_for(visit).all(job => is_done[job])
  })
}

// `positions` says where each job is in `visits`. Gap i is just before visit i.
type Order { visits: List<Visit>, positions: List<Int> }

fn Order.new(take visits: List<Visit>) -> Order {
  var positions = List.filled(visits.size, 0)
  for i, visit in visits { positions[visit.job] = i }
  Order { visits, positions }
}

// This is none if that job is done from its other end.
fn Order.gap_before(self, next: Visit?) -> Int? {
  visit = next else return @visits.size
  gap = @positions[visit.job]
  if @visits[gap] == visit { gap } else { none }
}

// Whether any of these visits has to come after one that's now in `start..end`.
fn Order.any_waits(self, visits: [Visit], start: Int, end: Int, distances: Distances) -> Bool {
  visits.any(visit => distances.waits_for(visit).any(job => start <= @positions[job] < end))
}

// Whether the run in `start..end` can pass the visits between it and the gap.
fn Order.can_move(self, start: Int, end: Int, gap: Int, distances: Distances) -> Bool {
  if gap <= start {
    not @any_waits(@visits[start..end], gap, start, distances)
  } else {
    not @any_waits(@visits[end..gap], start, end, distances)
  }
}

// Moves a run to the best gap nearby, forward or backward. Returns false if no move is a gain.
fn Order.move_run(edit self, start: Int, size: Int, distances: Distances) -> Bool {
  end = start + size
  run = copy @visits[start..end]
  now = distances.within(run) + distances.detour(@visits.get(start - 1), run, @visits.get(end))
  var least = now, best_gap = start, best_way = copy run
  for way in [run, run.reversed().map(visit => visit.flipped())] {
    if way != run and @any_waits(run, start, end, distances) { continue }

    within = distances.within(way)
    gaps = distances.near(way.last()).filter_map(next => @gap_before(next))
    for gap in (gaps.filter(gap => gap < start or gap > end) + [start]).sorted() {
      after = @visits.get(if gap == start { end } else { gap })
      added = within + distances.detour(@visits.get(gap - 1), way, after)
      if added < least and @can_move(start, end, gap, distances) {
        (least, best_gap, best_way) = (added, gap, way)
      }
    }
  }

  if best_gap <= start {
    @overwrite(best_gap, best_way + @visits[best_gap..start])
  } else {
    @overwrite(start, @visits[end..best_gap] + best_way)
  }

  least < now
}

fn Order.overwrite(edit self, start: Int, visits: [Visit]) {
  for i, visit in visits {
    @visits[start + i] = visit
    @positions[visit.job] = start + i
  }
}
