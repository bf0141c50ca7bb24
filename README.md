# Mowing the Awkward Lawn

Plans stripes around a lawn's beds and trees, and across its paving. For each of several directions,
it divides the lawn into pieces that can be mowed back and forth, orders them, and connects them
along the edging laps. It prints how the directions compare, and saves an animated SVG of the
cheapest route, with light and dark stripes and with the scraps to trim by hand in orange.

    stet build
    tmp/main examples/cottage.lawn --width 0.53 --out tmp/cottage.svg

Open the picture in a browser. It shows the finished lawn for two seconds, and then mows it.

    direction  pieces  turns  twice m²   cost
           0°      18     77      49.1  406.2  <- chosen
          15°      18     82      52.0  432.0
          …
    Cost = 4 × turns + 2 × m² crossed twice

    Mow at 0°: 514 m from the gate and back, with 77 turns.
    Lawn     207.68 m²  73,934 patches
    Cut      204.79 m²  72,906 patches
    To trim    2.89 m²   1,028 patches

The areas are counts of square patches, a tenth as wide as the mower, and a patch goes by its
center. So the area to trim can leave out the thin fringe along the edges, which the picture shows.

A turn is 180° of steering, so a U-turn is one and a lap around a tree is two. The usual prices are
roughly seconds of walking, and `--turn-cost` and `--twice-cost` change them. It tries 12 evenly
spaced directions (`--directions`) and that of the lawn's longest side, or else just those given by
`--angle`, in degrees counterclockwise from east. `--seconds` sets the animation's length.

A corner that's exactly in line with its neighbors, such as a fence post, doesn't end a side. That
goes by the pictured edge, to the millimeter, so a corner that's even a millimeter off the line
makes two sides. If that hides the direction that you want, give it with `--angle`.

## Drawing a lawn
Write one shape on each line, in meters, with x to the east and y to the north.

    lawn 0,0 12,0 12,8 0,8        # the corners, in order
    gate 0,2                      # goes on the nearest part of the lawn's edge
    bed 9,8 12,5 12,8
    bed curve 3,3 6,2.5 5,5 3,5   # a smooth outline through these points
    bed circle 9,3 1              # the center and the radius
    tree 2,6.5 0.3                # the same
    paving 8,0 12,0 12,2 8,2      # any shape that a bed can be
    path 1.2 0,2 4,1 8,1          # the width, and then points along its middle

There's one lawn, which can be a `curve` or a `circle` too, and from one to eight gates. Beds, trees
and paving may overlap each other and the edge, and a path may cross itself.

A drawing is refused unless it keeps to these limits:
- **No lawn, bed or paving may cross or touch itself.** Two of its sides may share only the corner
  where one meets the next. That goes by the points as written, to the millimeter, for a `curve`
  too. You may write a corner twice running, repeat the first at the end, or put one partway along a
  side.
- **A `lawn curve` may not cross or touch itself once it's smoothed,** as the sides of a narrow
  notch can. Add more points there, or leave out `curve`. A curved bed or paving may.
- **A path has a width of at least 0.001, and two different points.**
- **Each gate is at most 1 m from the lawn's edge,** inside or outside. For a curve or a circle,
  that's the edge as it's pictured.
- **The mower needs room within one width of the gate.** A corner of 60° or less is too sharp for a
  gate, and one of up to about 80° may be, however narrow the mower is. Move the gate a little way
  along a side. It also has to be at least half a width from any bed or tree.
- **The upright rectangle around the lawn's edge is at most 4,000,000 times the square of the
  cutting width.** With a 0.5 m mower, that's a square of 1 km. Beds, trees and paving don't count.

A garden takes a moment to plan. With a 0.5 m mower, six hectares with 500 trees take about 3
seconds, or 4 to 8 with 40 paths, and an orchard of 2,000 trees takes 5. A lawn at the size limit
takes 30 seconds to a minute on four cores, and 3 to 4 GB. Memory goes by the rectangle, so a thin
diagonal verge needs as much as a square, and each further core takes about 0.4 GB more.

## A garden with paving
Draw the `lawn` around grass and paving together. Paving counts only inside it, and beds and trees
win over paving. This is the main part of examples/courtyard.lawn:

    lawn 0,0 26,0 26,18 0,18
    gate 21,0
    bed 8,5 17,5 17,11 8,11                                     # the house
    paving 18.5,0 23.5,0 23.5,6 26,6 26,13 17,13 17,6 18.5,4.5  # the drive and the yard
    paving curve 8,10.5 8.5,14 12,15 15,13.8 17.5,12.5 16,10    # the patio
    path 1.2 12.5,5 12.5,3 15,2 19,2                            # to the front door
    paving circle 6.9,8 0.25                                    # a stepping stone

The mower cuts right up to paving, and turns on it. A stripe or a lap carries on over paving if
grass resumes within six widths, and none is driven for paving alone. Otherwise the mower crosses
paving by a short way, to get to other grass or the gate. However many trees there are, that's
within a tenth, plus a width, of the shortest way over paving that has a tenth of a width to spare
on each side. If it follows laps or stripes for over 12 widths partway, the parts before and after
count as two ways. The picture shows paving as stone, with a thin line where the mower went.

    tmp/main examples/courtyard.lawn --width 0.5 --out tmp/courtyard.svg

    direction  pieces  turns  twice m²  paved m   cost
           0°      12     78      37.2    100.6  487.0  <- chosen
          15°      12     98      53.5    104.9  603.9
          …
    Cost = 4 × turns + 2 × m² crossed twice + 1 × m on paving

    Mow at 0°: 703 m from the gate and back, with 78 turns.
    Lawn     254.43 m²  101,771 patches
    Cut      254.11 m²  101,643 patches
    To trim    0.32 m²      128 patches
    Paving   139.24 m²   55,696 patches

`paved m` is how far the mower's center travels on paving, and `--paving-cost` is the price of each
meter. The other areas count only grass. If there's no grass that the mower can cut, the drawing is
refused.

## A garden with two gates
Write a `gate` line for each place that you can bring the mower to. This is examples/two-gates.lawn:

    # Front and back, joined by the drive. The mower can be brought to either gate.
    lawn 0,0 16,0 16,36 0,36
    gate 14,0  # on the drive
    gate 0,30  # at the back

    bed -1,10 12,10 12,20 -1,20                  # the house
    paving 12,-1 17,-1 17,24 -1,24 -1,20 12,20   # the drive and the patio
    path 1.2 7,-1 7,10
    tree 3,4 0.3
    tree 12,30 0.4

The lawn is planned from each gate, with the same directions and prices, so it takes as long as one
run for each. The report names the gate to use, and its table and figures are those that the drawing
would get with that gate alone. The picture names it too, and shows the others faintly.

    tmp/main examples/two-gates.lawn --width 0.5 --out tmp/two-gates.svg

    direction  pieces  turns  twice m²  paved m   cost
           0°       8     61      26.9     95.9  393.7  <- chosen
          15°       8     74      35.8     95.0  462.6
          …
    Cost = 4 × turns + 2 × m² crossed twice + 1 × m on paving

    Use the gate on line 4.
    Mow at 0°: 783 m from the gate and back, with 61 turns.
    …

A gate is passed over if the mower can't get in there or cut any grass, or if it reaches more grass
from another gate, even by one patch. So a gate into a walled-off corner doesn't win by leaving the
lawn unmowed. Of the rest, the cheapest is picked, though another's route may leave fewer scraps,
and a tie goes to the one written first. If none is of use, the command fails as it would with just
the first.

## How sure it is
The proofs about a plan, and the check on its route, go by the shapes that the planner is given. By
then a curve, a circle or a path is made of polygons. **That it's given every bed, tree and paving
that you drew is only tested.** The plan is proved to be the one that's handed to the report and the
picture, but what those show is only tested.

The proofs don't say that a plan is always found, or that it mows all that it could. src/exact.stet
defines "went over", "inside" and "meets itself".

**Proved,** of the checks on a drawing:
- A shape's corners count as crossing or touching just if two sides share a point, other than the
  corner where one meets the next. Such corners are never accepted. For a curved bed or paving, that
  goes by the written points, so it can still overlap itself once it's smoothed.
- No lawn whose pictured edge crosses or touches itself reaches the planner. That no other is
  refused for that is only tested.
- A gate counts as too far just if no point of the lawn's edge is within 1 m of it. That it then
  moves by less than 1.001 m is checked on every run.
- A lawn counts as too large just if it's over the size limit, and no such lawn reaches the planner.

**Proved,** of the pick among the gates as they were read:
- The plan is just the one that the planner makes with the picked gate alone.
- Of the gates that have a plan, the picked one has the highest count of grass in reach. Of those
  with that count, it's the cheapest, and a tie goes to the first. That the count is right is only
  tested.
- The pick fails only if no gate has a plan, and then for the same reason as the first gate.

**Proved,** for every plan that it returns:
- The chosen route is unbroken, and starts and ends at the picked gate.
- A patch counts just if its center is inside the outline, and inside no bed's or tree's polygon.
  It's paving if its center is inside some paving's polygon too, and otherwise grass.
- Each of those is counted once: paving as paving, and grass as cut if the deck was over its center
  at some moment, and otherwise as left for trimming. Grass is crossed twice if the deck came onto
  it more than once.
- The chosen route cuts at least one patch of grass.
- Every direction that the planner is given has a trial, and none costs less than the chosen one. A
  tie goes to the smallest angle.
- Each cost follows from the stated prices, turns, area and meters on paving. The area is that of
  the grass which that trial's route crosses twice, to the nearest 0.1 m². The turns and the meters
  are measured on that route too, but how they're measured is only tested.

**Checked on every run, by a check that's proved:** at no moment of the chosen route is any part of
the deck over a bed or a tree. All of it is on the lawn too, except on the first and last legs,
which are each shorter than one width. If a route failed the check, the command would panic and save
nothing. That the planner's routes pass is only tested. The check also refuses a first or last leg
that crosses the outline away from the gate, and that part of it is only tested.

**Only tested:**
- On random lawns, with widths from 0.1 to 20 m and up to 100 km from 0,0: the route passes the
  check, its stripes run in the stated direction, and it cuts all that the mower can reach with a
  tenth of its width to spare on each side. A lawn is refused at the gate only if a model finds no
  straight way in with room to spare. A corner of 60° or less is refused, and one of 85° or more
  isn't.
- The same with random paving, and also that the mower leaves the laps and stripes only on paving,
  that no lap or stripe goes far from grass, and that the shades line up.
- That a way over a yard is within a tenth, plus a width, of a model's shortest, on random yards
  with up to 150 trees, hedges and squares of grass. By examples: the same among 4,661 trees, the
  rule of six widths, that stepping stones and a narrow path leave the route alone, which stretch at
  the gate is mowed, and that a drawing without paving gets the output that it always did.
- On random lawns with four gates, some of them walled in two: each gate's count of grass in reach
  is that of a model, give or take a strip a hundredth of a width wide, and no other gate on the
  same stretch of lawn costs less than the picked one. By examples: that one patch more wins, and
  that a drawing with one gate gets the output that it always did.
- The count of turns, and where a route is on paving, against models.
- Reading the drawing and the options. That includes giving each shape's corners and each gate to
  their checks, the gates' order and lines, the limit of eight, and which mistake and line are
  reported.
- That the gate goes on the nearest part of the edge, that a curve keeps near its points without
  looping between them, that a circle's or a path's polygons hold it closely, and which directions
  are tried by default, whatever corners are in line with their neighbors.
- That lawns with thousands of trees, beds or bays, or with 40 paths, are planned in seconds, and
  that one at the size limit is planned at all. That last test is slow/square.sh, which is run by
  hand.
- That the report and the picture state the plan's figures, name the picked gate and mark the chosen
  row, and that the picture has the route, its shades, and the beds, trees, paving and gates in
  their places. These tests read the SVG's text, and no browser draws it.

The order of the pieces is a good one, and may not be the best. Among hundreds of trees, another
order can change a direction's cost by several percent. Among a few, it now and then crosses a drive
four times where twice would do.
