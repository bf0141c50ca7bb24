#!/bin/sh
# Runs the built program, $PROGRAM, in an empty folder.
set -e

printf 'lawn 0,0 12,0 12,3 0,3\ngate 0,1\n' > strip.lawn
"$PROGRAM" strip.lawn --width 0.5 --out plan.svg > report
grep -q '^Mow at 0°' report
grep -q "</svg>" plan.svg

code=0
"$PROGRAM" missing.lawn --width 0.5 --out plan.svg 2> errors || code=$?
test "$code" = 2
grep -q 'no such file or folder' errors
