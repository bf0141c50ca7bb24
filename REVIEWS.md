# Reviews

## 2027-01-09, at 5501f21
Two bugs, of which the second is small. The mower is 0.5 m wide unless a width is given.

### Bugs
**1. Open lawn is left to trim where a curved outline overlaps itself.**

    lawn curve 0,0 30,0 30,20 15.25,20 15.25,5 14.75,5 14.75,20 0,20
    gate 0,0

- The right answer: NOTES.md says that such a curve "holds the ground that it goes around", so the
  overlap is lawn. It's over a meter wide, with no bed, tree or pictured edge beside it, so by rule
  4 it's mowed. If the notch is meant to stay, then it isn't lawn, and isn't counted as to trim.
- What it did: it exits with 0, and says `To trim 15.45 m²`. The picture has a long orange scrap in
  the middle of the lawn, with a lap around it. Without `curve`, 0.10 m² is left. A notch that's
  1 m wide leaves 8.72 m².
- With `gate 15,14` instead, the route starts at that scrap, and no gate can be seen in the picture.
  The ticket says that the picture shows every gate.

**2. Another gate can cut over 100 patches more than the picked one, and a test fails on that.**
Run this with `--width 0.7 --angle 30`:

    lawn 2,0 1.25,1.25 0,3.5 -3,3 -4.25,0 -2.75,-2.75 0,-3.75 3,-3
    tree -2.25,-1.5 0.451
    bed 0,-9 0.3,-9 0.3,9 0,9
    gate -4.03,-2.471
    gate -1.5,3.25

- The right answer: README.md, at this commit, and the test at src/gates.tests:68 say that no other
  gate's route cuts over 100 patches more. The ticket asks only for the cheaper gate, so the bound
  may be what's wrong, and not the pick.
- What it did: it picks line 5, which cuts 4,300 patches. Line 4 alone cuts 4,428. The test found
  this lawn itself, in under two minutes of `stet test --for 2m`, so it can fail with no change to
  the code: `seed = 222916941048938353, sides = [0, 0, 26], has_wall = true, has_paving = false`.
- It happens on a plain lawn too. With `lawn 0,0 22,0 22,17 0,17` and `--width 0.53`, `gate 22,17`
  is picked over `gate 17.6,17`, and leaves 429 patches (1.21 m²) against 36 (0.10 m²).

### For the owner to decide
README.md or NOTES.md names each of these gaps. "The plot" is `lawn 0,0 20,0 20,10 0,10`.
- **A gate that the mower can't fit through can be the one that it's told to use.** With
  `lawn 0,0 20,0 20,10 0,10 0,0.52 -0.2,0.52 -0.2,0.48 0,0.48`, `gate -0.2,0.5` is at the end of a
  passage that's 4 cm wide. It's picked over an open `gate 10,0`, at 145.8 against 148.4.
- **A sliver of grass outweighs any cost.** Take `lawn 0,0 20.1,0 20.1,10 0,10`, a hedge
  `bed 9.9,-1 10.1,-1 10.1,11 9.9,11`, and trees of radius 0.3 at 13,3, 16,7 and 17,2.
  `gate 20.1,5` costs 195.2, and is picked over `gate 0,5` at 112.2, for 0.10 m² more. This is the
  open question in NOTES.md.
- **A gate that opens onto two lawns mows one.** On the plot, with `gate 10,0` and
  `bed 9.9,0.45 10.1,0.45 10.1,11 9.9,11`, 99.06 m² is left to trim, though the mower could get to
  either half from that gate.
- **A gap that the mower just fits can be treated as closed.** On the plot, with `gate 0,5` and
  `bed 4,0.53 6,0.53 6,11 4,11`, 141.09 m² is left to trim. A gap of 0.55 m leaves 0.12. Here and in
  the last two cases, only the figure and the orange say that a whole lawn was left out.
- **The area to trim can be far under the true one.** The plot states 0.08 m², and NOTES.md puts
  its fringe at 0.7.
- **Joints between slabs are mowed.** On a 40 by 30 m lawn, a patio of 40 by 30 slabs, each 0.6 m
  with 1 cm joints, gets 821 m on paving and costs 1566.7. As one shape, it gets 60 m and 574.7.

### Tried, with nothing found
- 56,000 generated drawings, of which 29,000 were planned, with widths from 0.1 to 20 m, up to 99 km
  out, and up to four gates. None panicked. A separate program read each picture, recounted the lawn
  and the cut patches to within one, and found no uncut grass in reach with room to spare.
- Half of those with several gates were run again with each gate alone. The report, or the failure,
  was always the same as that gate's.
- The meters on paving against a model, on 946 routes, and 3,000 gateways of 1.2 to 2 widths.
- Car parks, a cemetery, a vineyard, a 3 km road and a path of 3,000 points took at most 11 s each.
  A paved lawn at the size limit, with two gates, took 96 s.
- A byte order mark, CR LF, text that isn't UTF-8, extreme numbers and prices, 1,800 directions,
  `--out` through a link to the drawing, a full disk, and piping the program into itself.
- Pictures in Chromium, finished and partway. A gate on a notch that's 10 cm wide is nearly hidden.

### What's called proved
- In a scratch copy, `Drawing.lawn_from` was made to drop every bed, tree and paving, and
  `stet prove` still passed. So neither the proofs nor the check on each run would notice that the
  planner wasn't given a bed. The code is right today.
- The claims allow a route that cuts just one patch, and any count of the grass in reach.

## 2027-01-09, a second look, at 36ba52d
Two more bugs, of which the second is small. The mower is 0.5 m wide unless a width is given.

### Bugs
**1. A corner partway along the longest side stops that side's direction from being tried.**

    lawn 0,0 8,1 16,2 16,12 8,11 0,10
    gate 0,5

- The right answer: README.md says that the direction of the lawn's longest side is tried, and that
  you may put a corner "partway along a side". Here 8,1 and 8,11 are exactly on the two long sides,
  which run at 7.1°. Without them it's the same lawn, and gets `Mow at 7.1°`, for a cost of 104.2.
- What it did: the table has no row for 7.1°. It says `Mow at 0°`, for 145.8, with no warning.
- One such corner can be enough. `lawn 0,0 60,8 60,12 30,12 0,4` with `gate 0,2` costs 134.0, and
  185.8 with 30,4 added. `lawn 0,0 40,5 40,10 0,5` costs 56.2 from that gate, and 163.8 if its long
  sides have a corner every 4 m, as at fence posts.

**2. In a large yard with many trees, a way over the paving can be a third longer than it need be.**
Add `tree X,Y 0.5` for each X in 5, 10, … 45 and each Y in 5, 10, … 85, which makes 153 trees.

    lawn 0,0 60,0 60,90 0,90
    gate 0,50
    paving 0,0 50,0 50,90 0,90

- The right answer: README.md says that the mower crosses paving "by a short way", and lists as
  tested that it's within a tenth, plus a width, of the shortest. From 49.75,0.261 to the gate
  there's a way of 70.3 m between the trees, with a tenth of a width to spare. So 77.8 m is the most.
- What it did: the chosen route, at 90°, comes home around two sides of the trees, by 3.514,3.371.
  That's 93.1 m, and it's all in the stated cost. With `--angle 90`, 39 of 500 such yards had a way
  that was over 13% longer than the straight line. The smallest of those had 135 trees.

### For the owner to decide
README.md or NOTES.md names each of these gaps, and the first review doesn't list them.
- **The order can nearly double a small garden's cost.** README.md speaks of several percent, or of
  crossing a drive again. With `--width 1`, `lawn 0,0 19,0 19,16 0,16`, `gate 3,0` and
  `paving 0,0 2,0 2,6 10,6 10,2 19,2 19,16 0,16` take 86 m and cost 56.8. With every x negated,
  they take 113 m and cost 108.0. Of 1,500 paved gardens, about one in 15 differed from its mirror
  image by over a tenth.
- **A gate in a sharp corner is refused, and the message doesn't say to move it.** On
  `lawn 0,0 10,0 5,8`, `gate 0,0` gets "there's no room for it", and `gate 0.5,0` is planned.

### Tried, with nothing found
- 8,000 paved gardens, mostly in round numbers. None panicked, each stripe's shade matched its
  heading, and no row's grass was driven both ways. Shuffling the lines, reversing the corners and
  writing each bed, tree and paving twice moved no cost by as much as 1%.
- A stepping stone left the route alone on 6,000 lawns. Ways over 1,200 yards with up to 50 trees
  were short enough. Of 20,000 gates in corners, none was refused at 80° or wider.
- Traced outlines with thousands of points, a running track, a spiral path, 5,000 slabs and a 20 km
  verge. The slowest was six hectares with 500 trees and a `paving curve` of 1,000 points, at 46 s.
- Options in other orders and spellings, decimal commas, pipes for both files, and `--out` as a hard
  link to the drawing or as the file behind `/dev/stdin`. The drawing was never lost.
- Finished pictures of up to 60 hectares, in Chromium. Where two pavings meet edge to edge, a faint
  orange hairline can show, though there's nothing to trim there.
