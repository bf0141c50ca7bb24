// Each piece runs between two spots on a line, and the gate is at 0.
fn along_a_line(pieces: [(Int, Int)], measured: Int = most_nearby) -> Distances {
  ends = places(pieces.size).map(place => ends_of(place, pieces))
  Distances(ends.map(((start, end)) => {
    ways = List.filled_by(ends.size, slot => (slot, (end - ends[slot].0).abs()))
    nearest = copy ways.sorted_by(way => way.1).first_items(measured)
    Place {
      start: Point { x: 10 * start, y: 0 },
      end: Point { x: 10 * end, y: 0 },
      length: 0,
      nearby: Map.of_pairs(nearest),
      horizon: nearest[nearest.size - 1].1,
    }
  }))
}

fn ends_of(place: Visit?, pieces: [(Int, Int)]) -> (Int, Int) {
  visit = place else return (0, 0)
  (first, last) = pieces[visit.piece]
  if visit.is_reversed { (last, first) } else { (first, last) }
}

fn Distances.around(self, tour: [Visit]) -> Int {
  @between(none, tour.first()) + @within(tour) + @between(tour.last(), none)
}

test "pieces that join end to end need no travel between them" {
  distances = along_a_line([(5, 9), (5, 0), (0, 9)])
  expect distances.around(short_tour(distances)) == 0
}

test "it beats always going to the nearest piece" {
  distances = along_a_line([(1, 1), (-2, -2), (4, 4), (-9, -9)])
  expect distances.around(nearest_first(distances)) == 32
  expect distances.around(short_tour(distances)) == 26
}

type Pieces = List<(i8, i8)> where it.size <= 12
type Measured = Int where 1 <= it <= 25  // Twelve pieces and the gate make 25 places.

test "every piece is visited once, and moving runs never lengthens the tour" (
  pieces: Pieces,
  measured: Measured,
) {
  distances = along_a_line(pieces.map(((first, last)) => (Int(first), Int(last))), measured)
  tour = short_tour(distances)
  expect tour.map(visit => visit.piece).sorted() == List.filled_by(pieces.size, i => i)
  expect distances.around(tour) <= distances.around(nearest_first(distances))
}

test "no piece comes before one that it waits for" (
  pieces: Pieces,
  measured: Measured,
  waits: List<(u8, u8)>,
) {
  var distances = along_a_line(pieces.map(((first, last)) => (Int(first), Int(last))), measured)
  half = pieces.size / 2
  if half == 0 { return }

  pairs = waits.map(((first, then)) => (Int(first) % half, half + Int(then) % half))
  for (first, then) in pairs {
    for is_reversed in [false, true] {
      distances.places[slot_of(Visit { piece: then, is_reversed })].after.push(first)
    }
  }

  order = short_tour(distances).map(visit => visit.piece)
  expect order.sorted() == List.filled_by(pieces.size, i => i)
  for (first, then) in pairs { expect order[..order.find(then) else 0].has(first) }
}
