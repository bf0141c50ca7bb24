# Notes

## Open questions
- SPEC.md doesn't say how a lawn is drawn. Here it's a text file of shapes, measured in meters.
- It doesn't say how turns weigh against ground crossed twice. Here both are priced in seconds, and
  the user can change the prices.
- It says that the mower never enters a bed. Here that's true of the whole deck, which is a disc as
  wide as the cut, and of trees as well as beds.

## Rules that must always hold
1. The mower follows one unbroken route, from the gate and back to it.
2. No part of the mower goes over a bed or a tree, and it stays on the lawn except in the gateway.
3. Every sampled patch of lawn is counted once: as cut if the mower went over it, and otherwise as
   left for trimming.
4. I'm not left to trim by hand what the mower could have reached.
5. The chosen direction has the lowest stated cost among those tried, and each cost follows from the
   turns and the ground that are stated beside it.
6. The picture shows the chosen route, with stripes that are light one way and dark the other.
