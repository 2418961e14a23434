#!/bin/sh
# Runs large requests through the built program.
set -e

inks="a:45lpi:15 b:45lpi:75 c:45lpi:0 d:45lpi:45 e:45lpi:30 f:45lpi:60 g:45lpi:7.5 h:45lpi:52.5"

# Eight inks at 1200 dpi make some 10^11 sets, and the search gets through them all.
"$PROGRAM" --dpi 1200 $inks > out
grep -q '^SET 3' out
if grep -q 'The search stopped' out; then exit 1; fi

# At 5760 dpi it has to stop early. Whether it has found a set by then depends on the machine.
code=0
"$PROGRAM" --dpi 5760 --search-time 1s $inks > out || code=$?
grep -q 'The search stopped after 1s' out
if grep -q '^SET 1' out; then [ $code = 0 ]; else [ $code = 1 ]; fi

# The widest spacing and tolerances, which also make the largest image.
"$PROGRAM" --dpi 10000 --spacing-tolerance 49.9 --angle-tolerance 44.9 --sets 6 a:1lpi:15 b:1lpi:75 > out
grep -q '^SET 6' out
[ "$(wc -c < halftone-proof.png)" -lt 1000000 ]

# These dots are exactly 10,000 pixels apart too.
"$PROGRAM" --dpi 169 --sets 1 --beats 1 a:0.0169lpi:0 b:0.0169lpi:30 > out
grep -q 'at most 7514.793 mm apart' out
grep -q '^  a    (10000, 0) ' out
grep -q '^  b    (8660, 5000) ' out
