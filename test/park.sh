#!/bin/sh
# Plans a park of 200 by 120 meters with 150 trees, which is nearly ten million patches.
set -e

{
  echo 'lawn 0,0 200,0 190,120 60,110 0,70'
  echo 'gate 0,5'
  echo 'bed curve 80,40 120,35 130,70 100,60 75,75'
  awk 'BEGIN { for (i = 1; i <= 150; i++) print "tree " 5 + i * 37 % 190 "," 3 + i * 53 % 113 " 0.4" }'
} > park.lawn

"$PROGRAM" park.lawn --width 0.5 --out park.svg > report
grep -q '</svg>' park.svg

# The chosen row has the lowest cost, the patches add up, and under 0.1% is left to trim.
tr -d , < report | awk '
  NR > 1 && NR < 14 && (least == "" || $5 < least) { least = $5 }
  /<- chosen/ { chosen = $5 }
  /^Lawn/ { lawn = $4 }
  /^Cut/ { cut = $4 }
  /^To trim/ { trim = $5 }
  END { exit !(chosen == least && lawn > 7000000 && cut + trim == lawn && trim * 1000 < lawn) }'
