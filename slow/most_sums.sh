#!/bin/sh
# Tests nearly as many sums as are allowed, which takes half a minute and most of a gigabyte.
# Run it in an empty folder, with the built program's path in PROGRAM.
set -e

"$PROGRAM" --dpi 600 --order 6 --limit 100000 --search-time 1h \
  a:45lpi:15 b:45lpi:75 c:45lpi:0 d:45lpi:45 e:45lpi:30 f:45lpi:60 g:45lpi:7.5 h:45lpi:52.5 > out
grep -q '^SET 3' out
