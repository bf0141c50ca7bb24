#!/bin/sh
# Crosses a car park of 12 hectares with 4,661 trees, which takes a few seconds.
set -e

awk 'BEGIN {
  print "lawn 0,0 310,0 310,400 0,400\ngate 0,222\npaving 0,0 300,0 300,400 0,400"
  for (x = 5; x < 300; x += 5) for (y = 5; y < 400; y += 5) print "tree " x "," y " 0.5"
}' > park.lawn

timeout 120 "$PROGRAM" park.lawn --width 0.5 --angle 90 --out park.svg > report

# The straight lines to the lawn's two corners come to 722 m. The stripe along the lawn's edge has
# its center on the paving, for 400 more.
awk '/<- chosen/ { paved = $5 } END { exit !(paved > 722 && paved < 1.1 * 722 + 1 + 400) }' report
