import ./samples { at, long_plot_with }

test "a way is open on paving as wide as the deck, and clear of beds and trees" {
  (from, to) = (at(2000, 5000), at(18_000, 5000))
  expect is_open(from, to, long_plot_with("path 0.5 1,5 19,5\ntree 7,5.46 0.2"))
  expect not is_open(from, to, long_plot_with("path 0.5 1,5 19,5\ntree 7,5.45 0.2"))
  expect not is_open(from, to, long_plot_with("path 0.3 1,5 19,5"))
  expect not is_open(from, to, long_plot_with("path 0.5 1,5 7,5\npath 0.5 7.6,5 19,5"))
}

// The grass is the long plot's southwest corner, up to 10,5.
pub const paved_but_a_corner = "paving 10,-1 21,-1 21,11 -1,11 -1,5 10,5"

test "a U-turn around a corner of the grass bends, in either direction" {
  site = long_plot_with(paved_but_a_corner)
  ends = [at(2000, 5250), at(10_250, 4750)].map(point => Stop { lap: none, corner: 0, point })
  (from, to) = each((ends[0], ends[1]), (ends[1], ends[0]))
  expect join(from, to, true, Rows(site.laps, 0, 500), site)
    == Crossing { from, bend: at(10_250, 5250), to }
}
