// Chooses the order of the pieces, and the end at which to begin each, so that the mower travels
// little between them. The answer is a good one, and may not be the best.

// A piece is mowed from its first stripe to its last, unless the visit is reversed.
pub data Visit { piece: Int, is_reversed: Bool }

// How far the mower travels to go from one visit to the next, where none stands for the gate.
pub type Distances { rows: List<List<Int>> }

const longest_run = 3

fn Visit.flipped(self) -> Visit { Visit { piece: @piece, is_reversed: not @is_reversed } }

// The gate, and then both ways to visit each piece.
pub fn places(piece_count: Int) -> List<Visit?> {
  List.filled_by(2 * piece_count + 1, slot => {
    if slot == 0 { none } else { Visit { piece: (slot - 1) / 2, is_reversed: slot % 2 == 0 } }
  })
}

fn slot_of(place: Visit?) -> Int {
  visit = place else return 0
  2 * visit.piece + if visit.is_reversed { 2 } else { 1 }
}

// There's a row from each of `places`, with the distance to each of them.
pub fn Distances.new(take rows: List<List<Int>>) -> Distances { Distances { rows } }

fn Distances.between(self, from: Visit?, to: Visit?) -> Int { @rows[slot_of(from)][slot_of(to)] }

fn Distances.within(self, run: [Visit]) -> Int {
  var total = 0
  for i in 1..run.size { total += @between(run[i - 1], run[i]) }
  total
}

// What it adds to a tour to put `run` between two places, apart from the travel within the run.
fn Distances.detour(self, before: Visit?, run: [Visit], after: Visit?) -> Int {
  @between(before, run.first()) + @between(run.last(), after) - @between(before, after)
}

// Starts by always going to the nearest piece, and then moves short runs of visits for as long as
// that shortens the tour.
pub fn short_tour(distances: Distances) -> List<Visit> {
  var tour = nearest_first(distances), is_improving = true
  while is_improving {
    is_improving = false
    for size in 1..=min(longest_run, tour.size) {
      for start in 0..=tour.size - size {
        if move_run(edit tour, start, size, distances) { is_improving = true }
      }
    }
  }

  tour
}

fn nearest_first(distances: Distances) -> List<Visit> {
  var tour = List<Visit>(), waiting = places(distances.rows.size / 2).filter_map(place => place)
  while waiting.find_min_by(visit => distances.between(tour.last(), visit)) is some(nearest) {
    next = waiting[nearest]
    waiting.retain(visit => visit.piece != next.piece)
    tour.push(next)
  }

  tour
}

// Moves a run to its best place, forward or backward. Returns false if no move is a gain.
fn move_run(edit tour: List<Visit>, start: Int, size: Int, distances: Distances) -> Bool {
  run = copy tour[start..start + size]
  rest = tour[..start] + tour[start + size..]
  now = distances.within(run) + distances.detour(rest.get(start - 1), run, rest.get(start))
  var least = now
  for way in [run, run.reversed().map(visit => visit.flipped())] {
    within = distances.within(way)
    for gap in 0..=rest.size {
      added = within + distances.detour(rest.get(gap - 1), way, rest.get(gap))
      if added < least {
        least = added
        tour = rest[..gap] + way + rest[gap..]
      }
    }
  }

  least < now
}
