#!/bin/sh
# Runs the built program, $PROGRAM, on the example. It starts in an empty folder.
set -eu

cp "$(dirname "$0")"/../example/* .

"$PROGRAM" site.json restrictions.json wind.csv pavement.csv --at 2027-01-07T08:30:00+03:00 > out
diff advice.txt out

"$PROGRAM" site.json restrictions.json wind.csv pavement.csv \
  --since 2027-01-07T08:21:00+03:00 --at 2027-01-07T08:30:00+03:00 > out
diff replay.txt out

"$PROGRAM" site.json all_open.json wind.csv pavement.csv \
  --since 2027-01-07T08:21:00+03:00 --at 2027-01-07T08:30:00+03:00 > out
diff replay_all_open.txt out

code=0
"$PROGRAM" site.json restrictions.json missing.csv pavement.csv 2> err || code=$?
[ "$code" = 2 ]
grep -F 'no such file or folder' err
