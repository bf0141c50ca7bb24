#!/bin/sh
# Crosses three car parks, by ways that go between the trees and not around them.
set -e

# This one has 153 trees.
awk 'BEGIN {
  print "lawn 0,0 60,0 60,90 0,90\ngate 0,50\npaving 0,0 50,0 50,90 0,90"
  for (x = 5; x <= 45; x += 5) for (y = 5; y <= 85; y += 5) print "tree " x "," y " 0.5"
}' > trees.lawn

"$PROGRAM" trees.lawn --width 0.5 --angle 90 --out trees.svg > report
cmp - report <<END
direction  pieces  turns  twice m²  paved m   cost
      90°       1     23      18.1    224.8  353.0  <- chosen
Cost = 4 × turns + 2 × m² crossed twice + 1 × m on paving

Mow at 90°: 2,052 m from the gate and back, with 23 turns.
Lawn      900.00 m²    360,000 patches
Cut       899.96 m²    359,984 patches
To trim     0.04 m²         16 patches
Paving   4379.13 m²  1,751,652 patches
END

# These trees stand in squares of grass.
awk 'BEGIN {
  print "lawn 0,0 39,0 39,87 0,87\ngate 0,1\npaving 32,0 35,0 35,87 32,87"
  for (x = 0; x < 32; x += 4) print "paving " x ",0", x + 3 ",0", x + 3 ",87", x ",87"
  for (y = 0; y < 87; y += 4) {
    print "paving 0," y, "35," y, "35," y + 3, "0," y + 3
    for (x = 0; x < 32; x += 4) print "tree " x + 3.5 "," y + 3.5 " 0.3"
  }
}' > squares.lawn

"$PROGRAM" squares.lawn --width 0.5 --angle 90 --out squares.svg > report
cmp - report <<END
direction  pieces  turns  twice m²  paved m    cost
      90°       1    750      69.7   1224.3  4363.7  <- chosen
Cost = 4 × turns + 2 × m² crossed twice + 1 × m on paving

Mow at 90°: 2,285 m from the gate and back, with 750 turns.
Lawn      465.60 m²    186,240 patches
Cut       465.56 m²    186,224 patches
To trim     0.04 m²         16 patches
Paving   2877.00 m²  1,150,800 patches
END

# This one has 12 hectares and 4,661 trees, and takes a few seconds.
awk 'BEGIN {
  print "lawn 0,0 310,0 310,400 0,400\ngate 0,222\npaving 0,0 300,0 300,400 0,400"
  for (x = 5; x < 300; x += 5) for (y = 5; y < 400; y += 5) print "tree " x "," y " 0.5"
}' > park.lawn

timeout 120 "$PROGRAM" park.lawn --width 0.5 --angle 90 --out park.svg > report

# The straight lines to the lawn's two corners come to 722 m. The stripe along the lawn's edge has
# its center on the paving, for 400 more.
awk '/<- chosen/ { paved = $5 } END { exit !(paved > 722 && paved < 1.1 * 722 + 1 + 400) }' report
