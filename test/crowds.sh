#!/bin/sh
# Plans lawns with thousands of pieces, in each way that a lawn can come to have them. Each takes a
# few seconds, and would take minutes if every piece were compared with every other.
set -e

draw() {
  awk -v kind="$1" 'BEGIN {
    if (kind == "scattered") {
      print "lawn 0,0 200,0 190,150 0,150"
      for (i = 1; i <= 4000; i++) print "tree " i * 7919 % 19997 / 100 "," i * i % 14983 / 100 " 0.2"
    } else if (kind == "avenue") {
      print "lawn 0,0 12003,0 12003,4 0,4"
      for (x = 3; x <= 12000; x += 3) print "tree " x ",2 0.2"
    } else if (kind == "beds") {
      print "lawn 0,0 194,0 194,194 0,194"
      for (x = 2; x < 194; x += 3) for (y = 2; y < 194; y += 3)
        print "bed " x "," y, x + 1 "," y, x + 1 "," y + 1, x "," y + 1
    } else {
      printf "lawn 0,5 0,0"
      for (x = 3; x <= 12000; x += 3) printf " %d,0 %d,3 %d,0", x - 1, x, x + 1
      print " 12003,0 12003,5"
    }
    print "gate 0,1"
  }'
}

for kind in scattered avenue beds bays; do
  draw $kind > $kind.lawn
  timeout 60 "$PROGRAM" $kind.lawn --width 0.53 --angle 15 --out $kind.svg > report ||
    { echo "$kind: failed or took too long" >&2; exit 1; }
  awk '/<- chosen/ { pieces = $2 } END { exit !(pieces >= 3500) }' report
done
