# Notes

## Open questions
None.

## Rules that must always hold
1. The mower follows one unbroken route, from a gate and back to it. It starts and ends within 1 m
   of where that gate was written, apart from rounding to a millimeter. If there are several gates,
   it's the one that the report names.
2. No part of the mower goes over a bed or a tree, however short its way, and it stays on the lawn
   except in the gateway.
3. Every sampled patch inside the outline, and in no bed or tree, is counted once: as paving if it's
   paved, or else as cut if the mower went over it, and otherwise as left for trimming.
4. Nothing is left to trim by hand that the mower could have reached with room to spare, whatever
   is paved.
5. The chosen direction has the lowest stated cost among those tried, and each cost follows from the
   turns, the ground and the meters on paving that are stated beside it.
6. The picture shows the chosen route, with stripes that are light one way and dark the other.
7. No lawn, bed or paving whose written sides cross or touch is ever planned, and nor is a lawn
   whose pictured edge crosses or touches itself.
8. Paving is driven over only for the sake of grass.
9. Of the gates that aren't blocked and whose routes cut some grass, the picked one has the most
   patches of grass in the deck's reach, whatever it costs and whatever its `Cut` figure is. Of
   those with as many, it's the cheapest, and then the first written. The route and the figures are
   just those that the drawing would get with that gate alone.
10. A corner that's exactly in line with its neighbors never changes which directions are tried for
    a lawn with straight sides.

## Other rules
These are the ones that neither SPEC.md nor README.md gives.

### The drawing
- Measurements are rounded to a millimeter, and go up to 100 km either way, which keeps the
  arithmetic exact. The width is from 0.1 to 20 m, in whole millimeters.
- A line of the drawing, and its comment, ends at LF, CR, CR LF or any other Unicode line break.
- Between two of its points, a curve never doubles back, and it strays from the straight line by at
  most an eighth of their distance. If the points make a shape with no dents, the curve holds it
  all.
- A curved bed or paving that overlaps itself holds the ground that it goes around, unless it does
  so as often one way as the other.
- Successive points of a lawn's curve that round to the same millimeter count as one, and not as
  touching.
- A circle is measured as a polygon that's at most 7 mm outside it, and so is a path, whose ends
  and bends are round. The size limit goes by that polygon, and by a curve as it's smoothed. So a
  0.5 m mower gets a square that's 1 km across, but not quite a circle.
- A gate's distance from the edge is judged exactly, and then its place on the edge is rounded to a
  millimeter. So beside a slanted side, that place can be up to 0.71 mm more than 1 m away.

### Mistakes and output
- Mistakes on a line are reported first, then a missing lawn or gate, a far gate, a lawn that's too
  large, a blocked gate, and last that the mower can't reach any grass. Of several far gates, the
  first written is reported.
- A ninth `gate` line is refused as one too many before its point is read, unless it has no point or
  several. Two gates may be in the same place, and each counts toward the eight.
- A path's width is judged before its points. A first word that isn't a number counts as no width.
  A point that can't be read, or a width over 100 km, is the same mistake as on any other line.
- Corners that are all on one line are refused as such, and not as an outline that touches itself.
- The command exits with 1 if the drawing is wrong, the gate is blocked or no grass can be reached,
  and with 2 for a wrong option or a file that can't be read or saved. It won't save the picture
  over the drawing. If memory runs out, it exits with 102, unless the system kills it first.
- If the picture goes where standard output does, as with `--out /dev/stdout`, the report goes to
  standard error.

### The mower and the gate
- The mower's deck is a disc as wide as the cut, and it can turn on the spot.
- It keeps about 1.5% of its width plus 4 mm from every edge. The picture draws that fringe and the
  other scraps in their true shapes, but the report counts patches. So the stated area to trim can
  be well under the true one, or over it: on a 20 by 10 m lawn, a 0.5 m mower leaves a fringe of
  0.7 m², and 0.08 m² is stated, for the corners.
- The gateway is a straight leg, shorter than one width, from the gate to the outer lap. If there's
  none, the gate is blocked. The gate has no width, so in the gateway the deck may overhang the
  edge, even in a passage that's 4 cm wide.
- If a gate opens onto two stretches of lawn that aren't joined, the one with more grass in the
  deck's reach is mowed. In a drawing without paving, it's the one with more room for the mower's
  center.

### Directions, stripes and laps
- Directions are in tenths of a degree, and 200° is the same as 20°.
- Of several longest sides, the first counts, going on from the first corner where the edge turns.
- The prices only choose among the directions, so `--paving-cost` changes no direction's route.
- Stripes are evenly spaced, just under a width apart, or closer on a lawn that's only a few widths
  across. Rows alternate across the whole lawn, so the pattern lines up on both sides of a bed.
- A stripe is left out if the laps cut all its grass, as with a drive's thin verges. But within
  three widths of grass that needs stripes, an unbroken one stays if it would have been needed
  unpaved.
- Between pieces the mower follows laps and stripes, and takes a stripe against its direction only
  if there's no other way.
- It drives each whole lap as it leaves it for the last time. Laps have a third, middle shade,
  whichever way they're driven.

### Paving
- The grass that a stripe or a lap carries on to may resume anywhere across the deck, and on a lap's
  bend it may be up to seven widths away. If there's none, the stripe or lap ends half a width past
  the last grass.
- A stripe also crosses up to six widths of paving to end on a lap that's driven there, if that
  keeps it within three widths of grass. So a stepping stone by the fence changes nothing.
- A narrow path does change the route where a lap would run along it for over six widths, or where
  a whole lap or stripe would be on it, as beside a bed or a tree. Those would be for paving alone.
- A stripe is driven for a sliver of grass beside paving, even one with no patch's center in it. A
  crack between slabs that's no wider than a patch is mowed across only for the centers that it has.
- What paving leaves of a lap is driven after the stripes that end on it, and isn't counted as a
  piece. No lap follows the paving's edge.
- In a direction where paving breaks or replaces a lap or a stripe, the mower also cuts straight
  across paving that's at least 0.8 widths wide. There it may pass as near to an edge as 0.5% of its
  width plus 1 mm, or nearer still in a step of under two widths at either end.
- A way over paving is replaced only if it may be over a tenth, plus a width, longer than need be,
  and another is at least a twentieth shorter. The pieces are put in order before that. In a
  U-turn between two stripes of a piece, each crossing is judged by itself.
