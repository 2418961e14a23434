#!/bin/sh
# Screens the largest separation into the largest picture, on ordinary dots and on the widest.
# That takes half a minute and a gigabyte.
# Run it in an empty folder, with the built program's path in PROGRAM.
set -e

{ echo "P5 10000 10000 65535"; head -c 200000000 /dev/urandom; } > noise.pgm

"$PROGRAM" --dpi 600 --width 1270 --separation a:noise.pgm a:45lpi:15 b:45lpi:45 > out
grep -q ': 30600 by 30600 px' out

"$PROGRAM" --replace --dpi 10000 --width 76.2 --separation a:noise.pgm a:1lpi:15 b:1lpi:45 > out
grep -q ': 40000 by 40000 px' out
