#!/bin/sh
# Plans six hectares with 500 trees and 40 paths, which takes a few seconds. The paths are narrow
# and winding, or wide enough to break every stripe, or there's a yard over nearly all of it too.
set -e

draw() {
  awk -v kind="$1" 'BEGIN {
    print "lawn 0,0 300,0 300,200 0,200"
    print "gate 0,5"
    for (i = 1; i <= 500; i++) print "tree " 3 + i * 7919 % 2939 / 10 "," 3 + i * i % 1933 / 10 " 0.4"
    for (i = 1; i <= 40; i++) {
      printf "path %s", kind == "wide" ? 4 : 1.2
      for (step = 0; step <= 20; step += kind == "wide" ? 20 : 1) {
        drift = i * 37 % 100 + 6 * sin(i + step / 2) + step * (i % 5 - 2)
        if (i % 2) printf " %.2f,%d", 3 * drift, 10 * step
        else printf " %d,%.2f", 15 * step, 2 * drift
      }
      print ""
    }
    if (kind == "yard") print "paving -1,-1 280,-1 280,201 -1,201"
  }'
}

for kind in winding wide yard; do
  draw $kind > $kind.lawn
  timeout 60 "$PROGRAM" $kind.lawn --width 0.5 --out $kind.svg > report ||
    { echo "$kind: failed or took too long" >&2; exit 1; }

  # All but the trees is counted, and under 0.1% of the grass is left to trim.
  tr -d , < report | awk '
    /^Lawn/ { lawn = $4 }
    /^Cut/ { cut = $4 }
    /^To trim/ { trim = $5 }
    /^Paving/ { paving = $4 }
    END {
      all = lawn + paving
      exit !(all > 23890000 && all < 24000000 && cut + trim == lawn && trim * 1000 < lawn)
    }'
done
