# Mowing the Awkward Lawn

Plans stripes around a lawn's beds and trees. For each of several directions, it divides the lawn
into pieces that can be mowed back and forth, orders them, and connects them along the edging laps.
It prints how the directions compare, and saves an animated SVG of the cheapest route, with light
and dark stripes and with the scraps to trim by hand in orange.

    stet build
    tmp/main examples/cottage.lawn --width 0.53 --out tmp/cottage.svg

Open the picture in a browser. It shows the finished lawn for two seconds, and then mows it.

    direction  pieces  turns  twice m²   cost
           0°      18     77      49.1  406.2  <- chosen
          15°      18     82      52.0  432.0
          …
    Cost = 4 × turns + 2 × m² crossed twice

    Mow at 0°: 514 m from the gate and back, with 77 turns.
    Lawn     207.68 m²  73,934 patches
    Cut      204.79 m²  72,906 patches
    To trim    2.89 m²   1,028 patches

The areas are counts of square patches, a tenth as wide as the mower, and a patch goes by its
center. So the area to trim can leave out the thin fringe along the edges, which the picture shows.

A turn is 180° of steering, so a U-turn is one and a lap around a tree is two. The usual prices are
roughly seconds of walking, and `--turn-cost` and `--twice-cost` change them. It tries 12 evenly
spaced directions (`--directions`) and that of the lawn's longest side, or else just those given by
`--angle`, in degrees counterclockwise from east. `--seconds` sets the animation's length.

## Drawing a lawn
Write one shape on each line, in meters, with x to the east and y to the north.

    lawn 0,0 12,0 12,8 0,8        # the corners, in order
    gate 0,2                      # goes on the nearest part of the lawn's edge
    bed 9,8 12,5 12,8
    bed curve 3,3 6,2.5 5,5 3,5   # a smooth outline through these points
    bed circle 9,3 1              # the center and the radius
    tree 2,6.5 0.3                # the same

There's one lawn, which can be a `curve` or a `circle` too, and one gate. Beds and trees may overlap
each other and the edge.

A drawing is refused unless it keeps to these limits:
- **No lawn or bed may cross or touch itself.** Two of its sides may share only the corner where one
  meets the next. That goes by the points as written, to the millimeter, for a `curve` too. You may
  write a corner twice running, repeat the first at the end, or put one partway along a side.
- **The gate is at most 1 m from the lawn's edge,** inside or outside. For a curve or a circle,
  that's the edge as it's pictured.
- **The upright rectangle around the lawn's edge is at most 4,000,000 times the square of the
  cutting width.** With a 0.5 m mower, that's a square of 1 km. Beds and trees don't count.

A garden takes a moment to plan. With a 0.5 m mower, six hectares with 500 trees take about 3
seconds, and an orchard of 2,000 trees takes 5. A lawn at the size limit takes 30 seconds to a minute
on four cores, and 3 to 3.5 GB. Memory goes by the rectangle, so a thin diagonal verge needs as much
as a square, and each further core takes about 0.4 GB more.

## How sure it is
The proofs start from the points as they were read. Apart from the check on a curve's written points,
a curve or a round bed is already a polygon. They end at the plan, which is proved to be the one
that's handed to the report and the picture. They don't say that a plan is always found.
src/exact.stet defines "went over", "inside" and "meets itself".

**Proved,** of the checks on a drawing:
- A shape's corners count as crossing or touching just if two sides share a point, other than the
  corner where one meets the next. The reader of a shape's corners returns no such list.
- A gate counts as too far just if no point of the lawn's edge is within 1 m of it. That it then
  moves by less than 1.001 m is checked on every run.
- A lawn counts as too large just if it's over the size limit, and no such lawn reaches the planner.

**Proved,** for every plan that it returns:
- The chosen route is unbroken, and starts and ends at the gate.
- A patch is lawn just if its center is inside the outline, and inside no bed's or tree's polygon.
- Each patch of lawn is counted once: as cut if the deck was over its center at some moment, and
  otherwise as left for trimming. It's crossed twice if the deck came onto it more than once.
- Every direction that the planner is given has a trial, and none costs less than the chosen one. A
  tie goes to the smallest angle.
- Each cost follows from the stated prices, turns and area. The area is that of the patches which
  that trial's route crosses twice, to the nearest 0.1 m². The turns are counted on that route too,
  but how they're counted is only tested.

**Checked on every run, by a check that's proved:** at no moment of the chosen route is any part of
the deck over a bed or a tree. All of it is on the lawn too, except on the first and last legs,
which are each shorter than one width. If a route failed the check, the command would panic and save
nothing. That the planner's routes pass is only tested. The check also refuses a first or last leg
that crosses the outline away from the gate, and that part of it is only tested.

**Only tested:**
- On random lawns, with widths from 0.1 to 20 m and up to 100 km from 0,0: the route passes the
  check, its stripes run in the stated direction, and it cuts all that the mower can reach with a
  tenth of its width to spare on each side. A lawn is refused at the gate only if a model finds no
  straight way in with room to spare.
- The count of turns, against a model.
- Reading the drawing and the options. That includes giving each shape's corners and the gate to
  their checks, and which mistake and line are reported.
- That the gate goes on the nearest part of the edge, that a curve keeps near its points without
  looping between them, that a circle's polygon holds the circle, and which directions are tried by
  default.
- That lawns with thousands of trees, beds or bays are planned in seconds, and that one at the size
  limit is planned at all. That last test is slow/square.sh, which is run by hand.
- That the report and the picture state the plan's figures and mark the chosen row, and that the
  picture has the route, its shades, and the beds, trees and gate in their places. These tests read
  the SVG's text, and no browser draws it.

The order of the pieces is a good one, and may not be the best. Among hundreds of trees, another
order can change a direction's cost by several percent.
