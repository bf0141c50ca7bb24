# Mowing the Awkward Lawn

Plans stripes around a lawn's beds and trees. For each of several directions, it divides the lawn
into pieces that can be mowed back and forth, orders them, and connects them along the edging laps.
It prints how the directions compare, and saves an animated SVG of the cheapest route, with light
and dark stripes and with the scraps to trim by hand in orange.

    stet build
    tmp/main examples/cottage.lawn --width 0.53 --out tmp/cottage.svg

Open the picture in a browser. It shows the finished lawn for two seconds, and then mows it.

    direction  pieces  turns  twice m²   cost
           0°      18     77      49.1  406.2  <- chosen
          15°      18     82      52.0  432.0
          …
    Cost = 4 × turns + 2 × m² crossed twice

    Mow at 0°: 514 m from the gate and back, with 77 turns.
    Lawn     207.57 m²  73,896 patches
    Cut      204.64 m²  72,854 patches
    To trim    2.93 m²   1,042 patches

A turn is 180° of steering, so a U-turn is one and a lap around a tree is two. The usual prices are
roughly seconds of walking, and `--turn-cost` and `--twice-cost` change them. It tries 12 evenly
spaced directions (`--directions`) and that of the lawn's longest side, or else just those given by
`--angle`, in degrees counterclockwise from east. `--seconds` sets the animation's length.

## Drawing a lawn
Write one shape on each line, in meters, with x to the east and y to the north.

    lawn 0,0 12,0 12,8 0,8        # the corners, in order
    gate 0,2                      # goes on the nearest part of the lawn's edge
    bed 9,8 12,5 12,8
    bed curve 3,3 6,2.5 5,5 3,5   # a smooth outline through these points
    bed circle 9,3 1              # the center and the radius
    tree 2,6.5 0.3                # the same

There's one lawn, which can be a `curve` or a `circle` too, and one gate. Beds and trees may overlap
each other and the edge. A garden takes a moment to plan. With a 0.5 m mower, six hectares with 500
trees take about 10 seconds, and a square kilometer with a few trees takes 20 seconds and 3 GB.

## How sure it is
**Proved,** for every plan that it returns:
- The route is unbroken, and starts and ends at the gate.
- The patches counted as cut and those left for trimming add up to all the sampled patches of lawn.
- Every direction that the planner is given is tried, and none costs less than the chosen one. Each
  cost follows from that direction's stated turns and area.
- The test of whether the moving deck covers a point misses no part of a straight leg.

**Checked on every run,** in exact arithmetic, before anything is saved: no part of the deck goes
over a bed or a tree, or off the lawn except in the gateway. It's proved that this check is made on
the chosen route. That the check is right, and that the planner's routes pass it, are only tested.

**Only tested:** which patches are lawn, cut and crossed twice (against plain models); that the
mower cuts all it can reach with a tenth of its width to spare on each side (against a model, on
random lawns); the count of turns; reading the drawing; and that the report and the picture show the
plan. The order of the pieces is a good one, and may not be the best.
