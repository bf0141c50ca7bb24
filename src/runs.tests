import ./samples { long_plot_with, site_of }

fn rounds_of(shapes: Str) -> List<Round> { long_plot_with(shapes).rounds }

// Where the outer lap's arcs start and end, to the nearest 5 cm.
fn arc_ends(shapes: Str) -> List<List<(Int, Int)>> {
  :arcs(arcs) = rounds_of(shapes)[0] else panic("the lap is whole")
  arcs.map(arc => [arc.from.point, arc.to.point].map(point => {
    ((point.x + 25) / 50 * 5, (point.y + 25) / 50 * 5)
  }))
}

test "a lap carries on over six widths of paving, even where it starts" {
  expect rounds_of(each("", "path 3 10,-1 10,11", "path 3 -1,5 21,5")) == [:whole]
}

test "at over six widths of paving, a lap ends half a width past the grass" {
  expect arc_ends("path 3.1 10,-1 10,11") == [[(1130, 25), (1130, 975)], [(870, 975), (870, 25)]]
  expect arc_ends("path 3.1 -1,5 5,5") == [[(25, 370), (25, 630)]]
}

test "a lap is driven for a verge, but not for a sliver that has no patch" {
  expect rounds_of("paving 10,0.03 19.97,0.03 19.97,9.97 10,9.97") == [:whole]
  expect arc_ends("paving 10,0.02 19.98,0.02 19.98,9.98 10,9.98") == [[(1025, 975), (1025, 25)]]
}

test "a tree gets a lap only if that cuts some grass" {
  expect rounds_of("tree 9,5 0.2\npaving circle 9,5 0.6") == [:whole, :whole]
  expect rounds_of("tree 9,5 0.2\npaving circle 9,5 0.8") == [:whole, :arcs([])]
}

// The stripes run east and west, in 19 rows that are 473.9 mm apart. Row 9 is at y = 5.
fn layout_of(shapes: Str) -> Layout { lay_out(long_plot_with(shapes), 0) }

fn xs_in(row: Int, parts: [Stripe]) -> List<(Int, Int)> {
  parts.filter(part => part.row == row).map(part => (part.from.point.x, part.to.point.x))
}

test "a stripe carries on over six widths of paving, or to a lap that does" {
  expect layout_of(each("path 3 10,-1 10,11", "paving -1,4 2.5,4 2.5,6 -1,6")) == layout_of("")
}

test "at over six widths of paving, a stripe ends and resumes half a width from the grass" {
  layout = layout_of("path 3.1 10,-1 10,11")
  expect xs_in(8, layout.kept) == [(261, 8700), (11_300, 19_739)]
  expect xs_in(9, layout.kept) == [(8700, 261), (19_739, 11_300)]
  expect xs_in(9, layout.skipped) == [(11_300, 8700)]
}

test "a stripe doesn't cross paving to a lap that isn't driven" {
  expect xs_in(8, layout_of("paving 19,-1 21,-1 21,11 19,11").kept) == [(261, 19_250)]
}

test "a stripe doesn't cross paving to a driven lap if it would be over three widths from grass" {
  // The lap cuts a verge by the east fence, which has a gap of 2.9 m.
  yard = "paving 17,0.1 19.9,0.1 19.9,9.9 17,9.9\npaving 19,3.55 21,3.55 21,6.45 19,6.45"
  expect long_plot_with(yard).rounds == [:whole]
  expect xs_in(9, layout_of(yard).kept) == [(17_250, 261)]
}

test "a stripe along a path is kept just if its deck is on some grass, however little" {
  expect xs_in(9, layout_of("path 0.5 -1,5 21,5").kept) == []
  expect xs_in(9, layout_of("path 0.48 -1,5 21,5").kept) == [(19_739, 261)]
}

test "a stripe is kept for a single patch, but not for a crack between slabs" {
  slabs = "paving 9,-1 21,-1 21,4.85 9,4.85\npaving 9,4.9 21,4.9 21,11 9,11\n"
    + "paving 9,4 15,4 15,6 9,6\n"
  expect xs_in(9, layout_of("{slabs}paving 15.002,4 21,4 21,6 15.002,6").kept) == [(9250, 261)]
  expect xs_in(9, layout_of("{slabs}paving 15.04,4 21,4 21,6 15.04,6").kept)
    == [(9250, 261), (15_275, 14_775)]
}

test "a short stripe that's all paving stays as a way across, and has no shade" {
  neck = "bed -1,3 9,3 9,7 -1,7\nbed 11,3 21,3 21,7 11,7\npaving 8,4.5 12,4.5 12,5.5 8,5.5"
  layout = lay_out(site_of("lawn 0,0 20,0 20,10 0,10\ngate 0,1\n{neck}"), 0)
  expect layout.skipped == []
  expect layout.kept.filter(stripe => stripe.track() is :crossing).map(stripe => stripe.row) == [9]
}
