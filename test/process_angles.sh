#!/bin/sh
# With coarse dots on a fine printer, each of the four usual inks has 2,000 grids, and hardly any of
# their sets pass. The search still has to finish.
set -e

"$PROGRAM" --dpi 2880 --search-time 5s \
  cyan:10lpi:15 magenta:10lpi:75 yellow:10lpi:0 black:10lpi:45 > out
diff - out <<'END'
At 2880 dpi, with bands at most 12.700 mm apart, testing sums of up to 3 frequencies.
A step is (right, up) in printer pixels. In a sum, ink(m,n) is m times that ink's frequency
along its step, plus n times the one across it.

SET 1: recommended, 1.7% from what you asked for
  ink      step           tile    lpi   spacing          angle
  cyan     (272, 68)   1156 px  10.27  2.473 mm  -2.6%  14.04°  -1.0°
  magenta  (84, 276)   6936 px   9.98  2.544 mm  +0.2%  73.07°  -1.9°
  yellow   (288, 0)     288 px  10.00  2.540 mm   0.0%   0.00°   0.0°
  black    (204, 204)   408 px   9.98  2.544 mm  +0.2%  45.00°   0.0°
  Common cell: a square on the step (19584, 4896), 178.036 mm wide
  Common tile: an upright square of 83232 px, 734.060 mm wide
  Nearly cancel: the slowest 3 of 183 beats, 0 over the limit
    10.194 mm apart   at 1°  magenta(1,0) + yellow(-1,0) + black(0,-1)
    10.194 mm apart   at 1°  cyan(1,0) + yellow(-1,0)
     8.636 mm apart  at 81°  magenta(1,0) + yellow(0,-1)
  Cancel exactly: no bands in register, but a slip shifts the color and a twist makes bands
    cyan(1,0) + magenta(-1,0) + black(0,1)

SET 2: recommended, 1.7% from what you asked for
  ink      step           tile    lpi   spacing          angle
  cyan     (276, 84)   6936 px   9.98  2.544 mm  +0.2%  16.93°  +1.9°
  magenta  (68, 272)   1156 px  10.27  2.473 mm  -2.6%  75.96°  +1.0°
  yellow   (288, 0)     288 px  10.00  2.540 mm   0.0%   0.00°   0.0°
  black    (204, 204)   408 px   9.98  2.544 mm  +0.2%  45.00°   0.0°
  Common cell: a square on the step (4896, 19584), 178.036 mm wide
  Common tile: an upright square of 83232 px, 734.060 mm wide
  Nearly cancel: the slowest 3 of 183 beats, 0 over the limit
    10.194 mm apart  at 89°  magenta(1,0) + yellow(0,-1)
    10.194 mm apart  at 89°  cyan(1,0) + yellow(0,-1) + black(0,1)
     8.636 mm apart   at 9°  magenta(1,0) + yellow(-1,0) + black(0,-1)
  Cancel exactly: no bands in register, but a slip shifts the color and a twist makes bands
    cyan(1,0) + magenta(-1,0) + black(0,1)

SET 3: recommended, 1.8% from what you asked for
  ink      step           tile    lpi   spacing          angle
  cyan     (272, 68)   1156 px  10.27  2.473 mm  -2.6%  14.04°  -1.0°
  magenta  (84, 276)   6936 px   9.98  2.544 mm  +0.2%  73.07°  -1.9°
  yellow   (287, 0)     287 px  10.03  2.531 mm  -0.3%   0.00°   0.0°
  black    (204, 204)   408 px   9.98  2.544 mm  +0.2%  45.00°   0.0°
  Common cell: a square on the step (175644, 292740), 3.01 m wide
  Common tile: an upright square of 1990632 px, 17.56 m wide
  Nearly cancel: the slowest 3 of 183 beats, 0 over the limit
    10.191 mm apart   at 2°  magenta(1,0) + yellow(-1,0) + black(0,-1)
    10.191 mm apart   at 2°  cyan(1,0) + yellow(-1,0)
     8.620 mm apart  at 81°  magenta(1,0) + yellow(0,-1)
  Cancel exactly: no bands in register, but a slip shifts the color and a twist makes bands
    cyan(1,0) + magenta(-1,0) + black(0,1)

REJECTED: the nearest grids make bands that are too coarse
  ink      step            tile    lpi   spacing          angle
  cyan     (278, 75)   82909 px  10.00  2.539 mm   0.0%  15.10°  +0.1°
  magenta  (75, 278)   82909 px  10.00  2.539 mm   0.0%  74.90°  -0.1°
  yellow   (288, 0)      288 px  10.00  2.540 mm   0.0%   0.00°   0.0°
  black    (204, 204)    408 px   9.98  2.544 mm  +0.2%  45.00°   0.0°
  Common cell: a square on the step (23877792, 0), 210.59 m wide
  Common tile: an upright square of 23877792 px, 210.59 m wide
  Nearly cancel: the slowest 3 of 184 beats, 1 over the limit
      2.48 m apart  at 45°  cyan(1,0) + magenta(-1,0) + black(0,1)     TOO COARSE
    9.696 mm apart   at 7°  magenta(1,0) + yellow(-1,0) + black(0,-1)
    9.696 mm apart  at 83°  cyan(1,0) + yellow(0,-1) + black(0,1)
  Cancel exactly: none

Only each ink's nearest 2,000 grids were tried. To try more, raise --grids.

The proof image is in halftone-proof.png.
END

finishes() {
  if ! "$PROGRAM" "$@" > out || grep -q 'The search stopped' out; then
    echo "This found no set, or didn't finish: $*"
    exit 1
  fi
}

for dpi in 2400 2880 4800 5760; do
  for spacing in 10lpi 15lpi 20lpi 30lpi; do
    finishes --dpi $dpi c:$spacing:15 m:$spacing:75 y:$spacing:0 k:$spacing:45
  done
done

# Yellow has no part in the beat that's hard to avoid, so its place mustn't matter.
finishes --dpi 4800 y:10lpi:0 c:10lpi:15 m:10lpi:75 k:10lpi:45
finishes --dpi 4800 k:10lpi:45 y:10lpi:0 m:10lpi:75 c:10lpi:15
finishes --dpi 4800 m:10lpi:75 k:10lpi:45 c:10lpi:15 y:10lpi:0
