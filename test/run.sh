#!/bin/sh
# Runs the built program, $PROGRAM, in an empty folder.
set -e

printf 'lawn 0,0 12,0 12,3 0,3\ngate 0,1\n' > strip.lawn
"$PROGRAM" strip.lawn --width 0.5 > report
grep -q '^Mow at 0°' report

code=0
"$PROGRAM" missing.lawn --width 0.5 2> errors || code=$?
test "$code" = 2
grep -q 'no such file or folder' errors
