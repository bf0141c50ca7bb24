import ./samples { site_of }

const plot = "lawn 0,0 10,0 10,6 0,6\ngate 0,1\n"

fn piece_sizes(text: Str, direction: Degrees) -> List<Int> {
  site = site_of(text)
  divide(lay(site.laps, Rows(site.laps, direction, 500)), site).map(piece => piece.size)
}

test "stripes follow the direction, alternate, and are just under a width apart" {
  direction: Degrees = each(0, 30, 90, 112.5)
  laps = site_of(plot).laps
  stripes = lay(laps, Rows(laps, direction, 500))
  for i, stripe in stripes {
    travel = stripe.path().vector()
    expect travel.cross(heading(direction)).abs() < 2
    expect (travel.dot(heading(direction)) > 0) == (stripe.track() is :stripe_out)
    if i == 0 { continue }

    before = stripes[i - 1]
    expect stripe.track() != before.track()
    expect 450
      < heading(direction).cross(stripe.from.point.vector() - before.from.point.vector())
      < 500
  }
}

test "a plain lawn is one piece" {
  expect piece_sizes(plot, 0) == [10]  // Of the 12 widths across it, the lap cuts two.
  expect piece_sizes(plot, 90) == [19]
}

test "a bed makes four pieces: before it, on each side and after it" {
  expect piece_sizes("{plot}bed 4,2.1 6,2.1 6,3.9 4,3.9", 0) == [3, 4, 4, 3]
}

test "a U is three pieces across its arms, and one along them" {
  u = "lawn 0,0 9,0 9,6 6,6 6,3 3,3 3,6 0,6\ngate 0,1"
  expect piece_sizes(u, 0).size == 3
  expect piece_sizes(u, 90).size == 1
}

test "a path that the lap cuts gets no stripes" {
  expect piece_sizes("lawn 0,0 8,0 8,0.85 0,0.85\ngate 0,0.4", each(0, 45, 90)) == []
}

test "a drive gets no stripes for verges that the lap cuts" {
  expect piece_sizes("{plot}paving 0.3,0.3 9.7,0.3 9.7,5.7 0.3,5.7", each(0, 45, 90)) == []
}

test "a stone takes no stripe away, even one that has only the stone to cover" {
  stone = "paving 0.4,0.4 1.3,0.4 0.4,1.3"
  expect piece_sizes("{plot}{stone}", 135) == piece_sizes(plot, 135)
}
