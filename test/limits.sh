#!/bin/sh
# Plans the longest lawn that can be drawn, past the largest bed, with the widest mower.
set -e

cat > strip.lawn <<END
lawn -100000,99930 100000,99935 100000,100000 -100000,100000
gate 100000,99970
bed circle 0,-50 100000
tree -99000,99965 3
END

"$PROGRAM" strip.lawn --width 20 --angle 0 --angle 37 --out strip.svg > report
grep -q '^Mow at 0°' report
grep -q '</svg>' strip.svg

# The strip has 13.5 km², of which the bed takes about 0.04. Under 2% is left to trim.
tr -d , < report | awk '
  /^Lawn/ { area = $2; lawn = $4 }
  /^Cut/ { cut = $4 }
  /^To trim/ { trim = $5 }
  END { exit !(area > 13400000 && area < 13500000 && cut + trim == lawn && trim * 50 < lawn) }'
