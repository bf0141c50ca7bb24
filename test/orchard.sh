#!/bin/sh
# Plans an orchard of 2,500 trees on four hectares in one direction, which takes a few seconds.
set -e

awk 'BEGIN {
  print "lawn 0,0 204,0 204,204 0,204\ngate 0,2"
  for (x = 4; x <= 200; x += 4) for (y = 4; y <= 200; y += 4) print "tree " x "," y " 0.15"
}' > orchard.lawn

timeout 60 "$PROGRAM" orchard.lawn --width 0.53 --angle 165 --out orchard.svg > report
grep -q '</svg>' orchard.svg
