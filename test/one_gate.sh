#!/bin/sh
# A drawing with one gate gets the same report and picture as before there could be several. The
# sums are those of that program's output. test/unpaved.sh has a drawing without paving.
set -e

printf 'lawn 0,0 13,0 13,3.5 9,9 0,7\ngate 0,2\npaving 4,-1 8,-1 8,10 4,10\ntree 10,2 0.4\n' > a.lawn
"$PROGRAM" a.lawn --width 0.53 --out a.svg > report
test "$(cksum < report)" = '3816984288 948'
test "$(cksum < a.svg)" = '1815300456 26933'
