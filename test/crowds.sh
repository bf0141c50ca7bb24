#!/bin/sh
# Plans lawns with thousands of pieces, in each way that a lawn can come to have them. Each takes a
# few seconds, and would take many times as long if every piece were compared with every other.
set -e

draw() {
  awk -v kind="$1" 'BEGIN {
    if (kind == "scattered") {
      print "lawn 0,0 140,0 135,100 0,100"
      for (i = 1; i <= 2000; i++)
        print "tree " 2 + i * 7919 % 13997 / 100 "," i * i % 9973 / 100 " 0.2"
    } else if (kind == "avenue") {
      print "lawn 0,0 6003,0 6003,4 0,4"
      for (x = 3; x <= 6000; x += 3) print "tree " x ",2 0.2"
    } else if (kind == "beds") {
      print "lawn 0,0 137,0 137,137 0,137"
      for (x = 2; x < 137; x += 3) for (y = 2; y < 137; y += 3)
        print "bed " x "," y, x + 1 "," y, x + 1 "," y + 1, x "," y + 1
    } else {
      printf "lawn 0,5 0,0"
      for (x = 3; x <= 3600; x += 3) printf " %d,0 %d,3 %d,0", x - 1, x, x + 1
      print " 3603,0 3603,5"
    }
    print "gate 0,1"
  }'
}

for kind in scattered avenue beds bays; do
  draw $kind > $kind.lawn
  timeout 60 "$PROGRAM" $kind.lawn --width 0.53 --angle 15 --out $kind.svg > report ||
    { echo "$kind: failed or took too long" >&2; exit 1; }
  awk '/<- chosen/ { pieces = $2 } END { exit !(pieces >= 2000) }' report
done
