#!/bin/sh
# Wherever the picture and standard output go, the picture and the report each arrive whole.
set -e

printf 'lawn 0,0 12,0 12,3 0,3\ngate 0,1\n' > strip.lawn
mow() { "$PROGRAM" strip.lawn --width 0.5 --out "$1" 2> errors; }

mow picture > report
grep -q '^Mow at 0°' report
test ! -s errors

ln -s /dev/stdout link
for out in /dev/stdout /dev/fd/1 link; do
  mow "$out" | cmp - picture
  cmp errors report

  mow "$out" > redirected
  cmp redirected picture
  cmp errors report
done

mow same > same
cmp same picture
cmp errors report

mow /dev/stderr > printed
cmp errors picture
cmp printed report
