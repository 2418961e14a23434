#!/bin/sh
# A report that couldn't be written mustn't look like a finished one.
set -e

if [ ! -w /dev/full ]; then
  echo "there's no /dev/full here" > "$SKIP_FILE"
  exit 0
fi

code=0
"$PROGRAM" --dpi 600 a:45lpi:15 b:45lpi:45 > /dev/full 2> errors || code=$?
[ $code = 3 ]
grep -q 'the report is incomplete' errors
