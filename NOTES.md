# Notes

## Open questions
None.

## Rules that must always hold
1. The mower follows one unbroken route, from a gate and back to it. If there are several, that's
   the one that the report names.
2. No part of the mower goes over a bed or a tree, however short its way, and it stays on the lawn
   except in the gateway.
3. Every sampled patch inside the outline, and in no bed or tree, is counted once: as paving if it's
   paved, or else as cut if the mower went over it, and otherwise as left for trimming.
4. I'm not left to trim by hand what the mower could have reached with room to spare, whatever is
   paved. No gate is picked if the mower could have reached more grass from another.
5. The chosen direction has the lowest stated cost among those tried, and each cost follows from the
   turns, the ground and the meters on paving that are stated beside it.
6. The picture shows the chosen route, with stripes that are light one way and dark the other.
7. No lawn, bed or paving whose written sides cross or touch is ever planned, and nor is a lawn
   whose pictured edge crosses or touches itself.
8. The route starts and ends within 1 m of where I wrote that gate, apart from rounding to a
   millimeter.
9. Paving is driven over only for the sake of grass.
10. A drawing without paving gets the same report and picture as before paving could be drawn,
    except where rule 7 or 14 changes that.
11. The route and the figures are just those that the drawing would get with the picked gate alone.
12. A drawing with one gate gets the same report and picture as before there could be several,
    except where rule 7 or 14 changes that, or a way over paving was too long.
13. Of the gates that are of use, none costs less than the picked one. A tie goes to the first
    written.
14. A corner that's exactly in line with its neighbors never changes which directions are tried for
    a lawn with straight sides.

## Other rules
- Measurements are rounded to a millimeter, and go up to 100 km either way, which keeps the
  arithmetic exact. The width is from 0.1 to 20 m, in whole millimeters.
- A line of the drawing, and its comment, ends at LF, CR, CR LF or any other Unicode line break.
- Between two of its points, a curve never doubles back, and it strays from the straight line by at
  most an eighth of their distance. If the points make a shape with no dents, the curve holds it
  all.
- A circle is measured as a polygon that's at most 7 mm outside it, and so is a path, whose ends
  and bends are round.
- The size limit goes by that polygon, and by a curve as it's smoothed. So a 0.5 m mower gets a
  square that's 1 km across, but not quite a circle.
- Mistakes on a line are reported first, then a missing lawn or gate, a far gate, a lawn that's too
  large, a blocked gate, and last that the mower can't reach any grass. Of several far
  gates, the first written is reported.
- A ninth `gate` line is refused as one too many before its point is read, unless it has no point or
  several. Two gates may be in the same place, and each counts toward the eight.
- A gate is of no use if it's blocked, if its route cuts no grass, or if another that has neither
  fault reaches more grass, even by one patch and whatever it costs. That goes by the patches in the
  deck's reach on the stretch that each would mow, and not by the `Cut` figure, which can differ by
  hundreds of patches between gates on one stretch. If no gate is of use, the first one's failure is
  reported.
- A path's width is judged before its points. A first word that isn't a number counts as no width.
  A point that can't be read, or a width over 100 km, is the same mistake as on any other line.
- Corners that are all on one line are refused as such, and not as an outline that touches itself.
- A narrow curved bed or paving can overlap itself once it's smoothed, and isn't refused for that.
  It holds the ground that it goes around, unless it does so as often one way as the other.
- A lawn's curve is judged as it's pictured, with its points rounded to a millimeter. Successive
  ones that fall on the same millimeter count as one, and not as touching.
- The mower's deck is a disc as wide as the cut, and all of it keeps out of beds and trees.
- The mower can turn on the spot. It keeps about 1.5% of its width plus 4 mm from every edge. The
  picture shows that fringe as a scrap, but the report counts only the patches whose centers are in
  it, which may be none. So the stated area to trim can be well under the true one, or over it: on a
  20 by 10 m lawn, a 0.5 m mower leaves a fringe of 0.7 m², and 0.08 m² is stated, for the corners.
- A gap of under about 1.2 widths may be treated as too narrow. Lawn that the mower can't get to is
  left for trimming.
- A gate's distance from the edge is judged exactly, and then its place on the edge is rounded to a
  millimeter. So beside a slanted side, that place can be up to 0.71 mm more than 1 m away.
- The gate has no width. In the gateway the deck may overhang the edge, even in a passage that's
  4 cm wide.
- The gateway is a straight leg, shorter than one width, from the gate to the outer lap. If there's
  none, the gate is blocked. If it opens onto two stretches of lawn that aren't joined, the one with
  more grass in the deck's reach is mowed. In a drawing without paving, it's the one with more room
  for the mower's center.
- A patch is a square a tenth as wide as the mower, and goes by its center. It's crossed twice if
  the deck leaves it and comes back, and a third crossing adds nothing. The picture draws the
  scraps' true shapes, and not their patches.
- Stripes are evenly spaced, just under a width apart, or closer on a lawn that's only a few widths
  across. Rows alternate across the whole lawn, so the pattern lines up on both sides of a bed. A
  stripe is left out if the laps cut its ground.
- A stripe or a lap carries on over paving just if grass resumes within six widths, anywhere across
  the deck, or up to seven on a lap's bend. Otherwise it ends half a width past the last grass, so
  that the mower turns on paving.
- A narrow path does change the route where a lap would run along it for over six widths, or where
  a whole lap or stripe would be on it, as beside a bed or a tree. Those would be for paving alone.
- A stripe is left out if the laps cut all its grass, as with a drive's thin verges. But within
  three widths of grass that needs stripes, an unbroken one stays if it would have been needed
  unpaved.
- A stripe is driven for a sliver of grass beside paving, even one with no patch's center in it. A
  crack between slabs that's no wider than a patch is mowed across only for the centers that it has.
- A stripe also crosses up to six widths of paving to end on a lap that's driven there, if that
  keeps it within three widths of grass. So a stepping stone by the fence changes nothing.
- Between pieces the mower follows laps and stripes, and takes a stripe against its direction only
  if there's no other way. In a direction where paving breaks or replaces a lap or a stripe, it also
  cuts straight across paving that's at least 0.8 widths wide. There it may pass as near to an edge
  as 0.5% of its width plus 1 mm, or nearer still in a step of under two widths at either end.
- A way over paving is replaced only if it may be over a tenth, plus a width, longer than need be,
  and another is at least a twentieth shorter. The pieces are put in order before that. In a
  U-turn between two stripes of a piece, each crossing is judged by itself.
- It drives each whole lap as it leaves it for the last time. What paving leaves of a lap is driven
  after the stripes that end on it, and isn't counted as a piece. No lap follows the paving's edge.
- The prices only choose among the directions, so `--paving-cost` changes no direction's route.
- Laps have a third, middle shade, whichever way they're driven.
- Directions are in tenths of a degree, and 200° is the same as 20°. A tie goes to the smallest
  angle. With `--angle`, `--directions` has no effect.
- Of several longest sides, the first counts, going on from the first corner where the edge turns.
- The command exits with 1 if the drawing is wrong, the gate is blocked or no grass can be reached,
  and with 2 for a wrong option or a file that can't be read or saved. It won't save the picture
  over the drawing. If memory runs out, it exits with 102, unless the system kills it first.
- If the picture goes where standard output does, as with `--out /dev/stdout`, the report goes to
  standard error.
