#!/bin/sh
# Guards every byte of two reports and their pictures, so that no change to the route, a figure or
# the SVG goes unnoticed. Other tests check only parts of a picture. If a change is meant, look at
# the new output, and then write its sums here.
set -e

# Takes the shapes on the lawn, and the sums of the report and the picture.
expect_sums() {
  printf 'lawn 0,0 13,0 13,3.5 9,9 0,7\ngate 0,2\n%s\ntree 10,2 0.4\n' "$1" > a.lawn
  "$PROGRAM" a.lawn --width 0.53 --out a.svg > report
  test "$(cksum < report)" = "$2" || { echo "with $1, the report changed" >&2; exit 1; }
  test "$(cksum < a.svg)" = "$3" || { echo "with $1, the picture changed" >&2; exit 1; }
}

# Without paving, nothing about paving is shown. With one gate, neither drawing has a gate named.
expect_sums 'bed curve 4,3 6,2.2 7,5' '53916404 776' '4113401261 25953'
expect_sums 'paving 4,-1 8,-1 8,10 4,10' '3816984288 948' '1815300456 26933'
