#!/bin/sh
# A lawn that's too large for its mower is refused at once, and one with a wide mower isn't.
set -e

expect_too_large() {
  printf "$1" > a.lawn
  code=0
  timeout 10 "$PROGRAM" a.lawn --width 0.5 --out a.svg > report 2> errors || code=$?
  test "$code" = 1 || { echo "exited with $code for $1" >&2; exit 1; }
  echo "mow: a.lawn: the lawn is too large for this width, so check that it's drawn in meters" |
    cmp - errors
  test ! -s report
  test ! -e a.svg
}

# A park in centimeters, and a thin verge whose rectangle is a millimeter over the limit.
expect_too_large 'lawn 0,0 20000,0 20000,10000 0,10000\ngate 0,5000\n'
expect_too_large 'lawn 3,0 1000,997.001 997,1000.001 0,3\ngate 1.5,1.5\n'

printf 'lawn 0,0 2000,0 2000,1000 0,1000\ngate 0,500\n' > a.lawn
"$PROGRAM" a.lawn --width 5 --out a.svg --angle 0 > report
cmp - report <<END
direction  pieces  turns  twice m²     cost
       0°       1    203   29516.5  59845.0  <- chosen
Cost = 4 × turns + 2 × m² crossed twice

Mow at 0°: 406,922 m from the gate and back, with 203 turns.
Lawn     2000000.00 m²  8,000,000 patches
Cut      1999992.00 m²  7,999,968 patches
To trim        8.00 m²         32 patches
END
