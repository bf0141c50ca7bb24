# Mowing the Awkward Lawn

This command works out how to mow a lawn in stripes, around its beds and trees and across its
paving. You describe the lawn in a few lines of text, and give the mower's cutting width. It plans a
route for each of several stripe directions, prints how they compare, and saves an animated picture
of the cheapest. A route is cheap if it makes few turns, crosses little grass twice and spends
little of its way on paving.

## Your first lawn
This builds the command, draws a lawn of 12 by 8 meters with a gate, a round bed and a tree, and
plans it in four directions for a mower that cuts 0.5 m wide. Run it from the top of the project.

    stet build
    echo 'lawn 0,0 12,0 12,8 0,8
    gate 0,2
    bed circle 8,4 1.5
    tree 3,6 0.3' > tmp/first.lawn
    tmp/main tmp/first.lawn --width 0.5 --directions 4 --out tmp/first.svg

The last command prints this report:

    direction  pieces  turns  twice m²   cost
           0°       6     34      22.4  180.8  <- chosen
          45°       7     45      26.8  233.6
          90°       7     42      24.2  216.4
         135°       7     46      24.9  233.8
    Cost = 4 × turns + 2 × m² crossed twice

    Mow at 0°: 243 m from the gate and back, with 34 turns.
    Lawn     88.60 m²  35,442 patches
    Cut      88.43 m²  35,373 patches
    To trim   0.17 m²      69 patches

Open tmp/first.svg in a browser. It shows the finished lawn for two seconds, and then mows it. The
stripes are light one way and dark the other, and the scraps to trim by hand are orange. Then put in
your own measurements, or start from examples/cottage.lawn, which is a fuller garden.

## Reading the report
A direction is in degrees counterclockwise from east. A piece is a part of the lawn that can be
mowed back and forth in one go, and the picture numbers the pieces in order. The mower also drives a
lap around the edge, and around each bed and tree. A turn is 180° of steering, so a U-turn is one
and a lap around a tree is two.

The areas are counts of square patches, a tenth as wide as the mower, and a patch goes by its
center. So the area to trim can leave out the thin fringe along the edges, which the picture shows.

The usual prices are roughly seconds of walking, and `--turn-cost` and `--twice-cost` change them.
The command tries 12 evenly spaced directions, or as many as `--directions` says, and that of the
lawn's longest side. If you give `--angle`, once or more, it tries just those. `--seconds` sets the
animation's length.

## Drawing a lawn
Write one shape on each line, in meters, with x to the east and y to the north.

    lawn 0,0 12,0 12,8 0,8        # the corners, in order
    gate 0,2                      # goes on the nearest part of the lawn's edge
    bed 9,8 12,5 12,8
    bed curve 3,3 6,2.5 5,5 3,5   # a smooth outline through these points
    bed circle 9,3 1              # the center and the radius
    tree 2,6.5 0.3                # the same
    paving 8,0 12,0 12,2 8,2      # any shape that a bed can be
    path 1.2 0,2 4,1 8,1          # the width, and then points along its middle

A drawing has one lawn, which can be a `curve` or a `circle` too, and from one to eight gates. Beds,
trees and paving may overlap each other and the edge, and a path may cross itself.

## Three things to know before you trust a plan
**Draw a patio as one shape, and not slab by slab.** The joints between slabs count as grass, so the
mower is sent to cut them. A patio of 1,200 slabs cost 1544.5, against 576.5 as one shape.

**Lawn behind a gap of under 1.2 widths may be left to trim, all of it.** The planner may treat such
a gap as closed, even if the mower would just fit. There's no warning, so look for a large `To trim`
figure, or a large orange area in the picture.

**The order of the work can nearly double a small paved garden's cost.** The planner looks for a
good order, and may miss the best. With `--width 1`, this garden costs 108.0, and its mirror image,
without the minus signs, costs 56.8:

    lawn 0,0 -19,0 -19,16 0,16
    gate -3,0
    paving 0,0 -2,0 -2,6 -10,6 -10,2 -19,2 -19,16 0,16

Among hundreds of trees, another order can change a direction's cost by several percent. Among a
few, the mower now and then crosses a drive four times where twice would do.

## A garden with paving
Draw the `lawn` around grass and paving together. Paving counts only inside it, and beds and trees
win over paving. This is the main part of examples/courtyard.lawn:

    lawn 0,0 26,0 26,18 0,18
    gate 21,0
    bed 8,5 17,5 17,11 8,11                                     # the house
    paving 18.5,0 23.5,0 23.5,6 26,6 26,13 17,13 17,6 18.5,4.5  # the drive and the yard
    paving curve 8,10.5 8.5,14 12,15 15,13.8 17.5,12.5 16,10    # the patio
    path 1.2 12.5,5 12.5,3 15,2 19,2                            # to the front door
    paving circle 6.9,8 0.25                                    # a stepping stone

The mower cuts right up to paving, and turns on it. A stripe or a lap carries on over paving if
grass resumes within six widths, and none is driven for paving alone. Otherwise the mower crosses
paving by a short way, to get to other grass or the gate. The picture shows paving as stone, with a
thin line where the mower went.

    tmp/main examples/courtyard.lawn --width 0.5 --out tmp/courtyard.svg

    direction  pieces  turns  twice m²  paved m   cost
           0°      12     78      37.2    100.6  487.0  <- chosen
          15°      12     98      53.5    104.9  603.9
          …
    Cost = 4 × turns + 2 × m² crossed twice + 1 × m on paving

    Mow at 0°: 703 m from the gate and back, with 78 turns.
    Lawn     254.43 m²  101,771 patches
    Cut      254.11 m²  101,643 patches
    To trim    0.32 m²      128 patches
    Paving   139.24 m²   55,696 patches

`paved m` is how far the mower's center travels on paving, and `--paving-cost` is the price of each
meter. The other areas count only grass. If there's no grass that the mower can cut, the drawing is
refused.

## A garden with two gates
Write a `gate` line for each place that you can bring the mower to. This is examples/two-gates.lawn:

    # Front and back, joined by the drive. The mower can be brought to either gate.
    lawn 0,0 16,0 16,36 0,36
    gate 14,0  # on the drive
    gate 0,30  # at the back

    bed -1,10 12,10 12,20 -1,20                  # the house
    paving 12,-1 17,-1 17,24 -1,24 -1,20 12,20   # the drive and the patio
    path 1.2 7,-1 7,10
    tree 3,4 0.3
    tree 12,30 0.4

The lawn is planned from each gate, with the same directions and prices, so it takes as long as one
run for each. The report names the gate to use, and its table and figures are those that the drawing
would get with that gate alone. The picture names it too, and shows the others faintly.

    tmp/main examples/two-gates.lawn --width 0.5 --out tmp/two-gates.svg

    direction  pieces  turns  twice m²  paved m   cost
           0°       8     61      26.9     95.9  393.7  <- chosen
          15°       8     74      35.8     95.0  462.6
          …
    Cost = 4 × turns + 2 × m² crossed twice + 1 × m on paving

    Use the gate on line 4.
    Mow at 0°: 783 m from the gate and back, with 61 turns.
    …

A gate is passed over if the mower can't get in there or cut any grass, or if it reaches more grass
from another gate, even by one patch. So a gate into a walled-off corner doesn't win by leaving the
lawn unmowed. Of the rest, the cheapest is picked, though another's route may leave fewer scraps,
and a tie goes to the one written first. If none is of use, the command fails as it would with just
the first.

## The fine print
A drawing is refused unless it keeps to these limits:
- **No lawn, bed or paving may cross or touch itself.** Two of its sides may share only the corner
  where one meets the next. That goes by the points as written, to the millimeter, for a `curve`
  too. You may write a corner twice running, repeat the first at the end, or put one partway along a
  side.
- **A `lawn curve` may not cross or touch itself once it's smoothed,** as the sides of a narrow
  notch can. Add more points there, or leave out `curve`. A curved bed or paving may.
- **A path has a width of at least 0.001, and two different points.**
- **Each gate is at most 1 m from the lawn's edge,** inside or outside. For a curve or a circle,
  that's the edge as it's pictured.
- **The mower needs room within one width of the gate.** A corner of 60° or less is too sharp for a
  gate, and one of up to about 80° may be, however narrow the mower is. Move the gate a little way
  along a side. It also has to be at least half a width from any bed or tree.
- **The upright rectangle around the lawn's edge is at most 4,000,000 times the square of the
  cutting width.** With a 0.5 m mower, that's a square of 1 km. Beds, trees and paving don't count.

A corner that's exactly in line with its neighbors, such as a fence post, doesn't end the lawn's
longest side. That goes by the pictured edge, to the millimeter, so a corner that's even a
millimeter off the line makes two sides. If that hides the direction that you want, give it with
`--angle`.

However many trees there are, a way over paving is within a tenth, plus a width, of the shortest one
that has a tenth of a width to spare on each side. If it follows laps or stripes for over 12 widths
partway, the parts before and after count as two ways.

A garden takes a moment to plan. With a 0.5 m mower, six hectares with 500 trees take about 3
seconds, or 4 to 8 with 40 paths, and an orchard of 2,000 trees takes 5. A lawn at the size limit
takes 30 seconds to a minute on four cores, and 3 to 4 GB. Memory goes by the rectangle, so a thin
diagonal verge needs as much as a square, and each further core takes about 0.4 GB more.

NOTES.md has the remaining rules, such as the exit codes.

## How sure it is
The proofs about a plan, and the check on its route, go by the shapes that the planner is given. By
then a curve, a circle or a path is made of polygons. **That it's given every bed, tree and paving
that you drew is only tested.** The plan is proved to be the one that's handed to the report and the
picture, but what those show is only tested.

The proofs don't say that a plan is always found, that it mows all that it could, or that its order
of work is a good one. src/exact.stet defines "went over", "inside" and "meets itself".

These things are **proved** of the checks on a drawing:
- A shape's corners count as crossing or touching just if two sides share a point, other than the
  corner where one meets the next. Such corners are never accepted. For a curved bed or paving, that
  goes by the written points, so it can still overlap itself once it's smoothed.
- No lawn whose pictured edge crosses or touches itself reaches the planner. That no other is
  refused for that is only tested.
- A gate counts as too far just if no point of the lawn's edge is within 1 m of it. That it then
  moves by less than 1.001 m is checked on every run.
- A lawn counts as too large just if it's over the size limit, and no such lawn reaches the planner.

These are **proved** of the pick among the gates as they were read:
- The plan is just the one that the planner makes with the picked gate alone.
- Of the gates that have a plan, the picked one has the highest count of grass in reach. Of those
  with that count, it's the cheapest, and a tie goes to the first. That the count is right is only
  tested.
- The pick fails only if no gate has a plan, and then for the same reason as the first gate.

These are **proved** of every plan that the planner returns:
- The chosen route is unbroken, and starts and ends at the picked gate.
- A patch counts just if its center is inside the outline, and inside no bed's or tree's polygon.
  It's paving if its center is inside some paving's polygon too, and otherwise grass.
- Each of those is counted once: paving as paving, and grass as cut if the deck was over its center
  at some moment, and otherwise as left for trimming. Grass is crossed twice if the deck came onto
  it more than once.
- The chosen route cuts at least one patch of grass.
- Every direction that the planner is given has a trial, and none costs less than the chosen one. A
  tie goes to the smallest angle.
- Each cost follows from the stated prices, turns, area and meters on paving. The area is that of
  the grass which that trial's route crosses twice, to the nearest 0.1 m². The turns and the meters
  are measured on that route too, but how they're measured is only tested.

The route's safety is **checked on every run,** by a check that's proved. At no moment of the chosen
route is any part of the deck over a bed or a tree. All of it is on the lawn too, except on the
first and last legs, which are each shorter than one width. If a route failed the check, the command
would panic and save nothing. That the planner's routes pass is only tested. The check also refuses
a first or last leg that crosses the outline away from the gate, and that part of it is only tested.

The rest is **only tested:**
- Routes are tested on random lawns, with widths from 0.1 to 20 m and up to 100 km from 0,0. Each
  passes the check, has its stripes in the stated direction, and cuts all that the mower can reach
  with a tenth of its width to spare on each side.
- With random paving added, the same holds. The mower also leaves the laps and stripes only on
  paving, no lap or stripe goes far from grass, and the shades line up. Examples test the rule of
  six widths, and that stepping stones and a narrow path leave the route alone.
- A way over a yard is within a tenth, plus a width, of a model's shortest, on random yards with up
  to 150 trees, hedges and squares of grass. One example has 4,661 trees.
- A random lawn is refused at the gate only if a model finds no straight way in with room to spare.
  A corner of 60° or less is refused, and one of 85° or more isn't. Examples test which stretch of
  lawn is mowed if the gate opens onto two.
- On random lawns with four gates, some of them walled in two, each gate's count of grass in reach
  is that of a model, give or take a strip a hundredth of a width wide. No other gate on the same
  stretch of lawn costs less than the picked one. An example tests that one patch more wins.
- The count of turns, and where a route is on paving, are compared with models.
- Tests cover reading the drawing and the options. That includes giving each shape's corners and
  each gate to their checks, the gates' order and lines, the limit of eight, and which mistake and
  line are reported.
- The gate goes on the nearest part of the edge, a curve keeps near its points without looping
  between them, and a circle's or a path's polygons hold it closely. The longest side's direction is
  tried, whatever corners are in line with their neighbors.
- Lawns with thousands of trees, beds or bays, or with 40 paths, are planned in seconds. One at the
  size limit is planned too, by slow/square.sh, which is run by hand.
- The report and the picture state the plan's figures, name the picked gate and mark the chosen row.
  The picture has the route, its shades, and the beds, trees, paving and gates in their places. For
  two drawings, every byte of both is checked. These tests read the SVG's text, and no browser draws
  it.

## Changing the program
`stet test` runs the quick tests. Before a change lands, it has to pass `stet prove --thorough` and
`stet test --thorough --scripts`. Each file in src/ begins by saying what it's for, and the work
goes through them in this order:
1. `drawing` reads the text, and `gates` has `plan` make a plan from each gate.
2. `site` works out what's the same in every direction: the `patches`, their `clearances`, which of
   the `stretches` at the gate is mowed, and the `edging` laps.
3. For each direction, `runs` lays the `stripes` and breaks them at paving, and `tracks` joins them
   to the laps and the `crossings` of paving. `tour` builds the route in the order that `ordering`
   chooses, and `shortcuts` shortens its ways over paving.
4. `coverage` counts what each route cuts, and `safety` checks the cheapest.
5. `report` and `picture` show it.
