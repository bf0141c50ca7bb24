#!/bin/sh
# A drawing without paving gets the same report and picture as before paving could be drawn. The
# sums are those of that program's output.
set -e

printf 'lawn 0,0 13,0 13,3.5 9,9 0,7\ngate 0,2\nbed curve 4,3 6,2.2 7,5\ntree 10,2 0.4\n' > a.lawn
"$PROGRAM" a.lawn --width 0.53 --out a.svg > report
test "$(cksum < report)" = '53916404 776'
test "$(cksum < a.svg)" = '4113401261 25953'
