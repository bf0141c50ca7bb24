#!/bin/sh
# Plans a lawn that's exactly at the size limit, which takes up to a minute and 3 GB. Run it in an
# empty folder, with the path of a program from `stet build` in $PROGRAM.
set -e

printf 'lawn 0,0 1000,0 1000,1000 0,1000\ngate 0,500\n' > square.lawn
"$PROGRAM" square.lawn --width 0.5 --out square.svg > report
grep -q '^Lawn  *1000000.00 m²  400,000,000 patches' report
grep -q '^To trim  *0.08 m²  *32 patches' report
grep -q '</svg>' square.svg
