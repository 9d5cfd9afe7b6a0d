#!/bin/sh
# Runs the built program on a month of readings, with the longest calm that a site may ask for.
set -eu

sed 's/"calm_minutes": 10,/"calm_minutes": 10080,/' "$(dirname "$0")/../example/site.json" > site.json
echo '{"to_asia": ["motorcycle"], "to_europe": ["motorcycle"]}' > restrictions.json

# It's always calm. Each midspan sensor misses one minute: to_asia's just before the last week, and
# to_europe's as that week begins.
awk 'BEGIN {
  print "time,sensor,speed,gust,from" > "wind.csv"
  print "time,direction,pavement" > "pavement.csv"
  last = 31 * 1440 - 1
  for (minute = 0; minute <= last; minute++) {
    time = sprintf("2027-01-%02dT%02d:%02d:00Z", minute / 1440 + 1, minute / 60 % 24, minute % 60)
    print time ",west_tower,5,7,80\n" time ",east_tower,5,7,80" > "wind.csv"
    if (minute != last - 10080) print time ",midspan_south,5,7,80" > "wind.csv"
    if (minute != last - 10079) print time ",midspan_north,5,7,80" > "wind.csv"
    print time ",to_asia,dry\n" time ",to_europe,dry" > "pavement.csv"
  }
}'

"$PROGRAM" site.json restrictions.json wind.csv pavement.csv --at 2027-01-31T23:59:00Z > out
grep -A1 '^to_asia' out | grep -F 'motorcycle: REOPEN'
grep -A2 '^to_europe' out | grep -F 'needs 1 more calm minute (has 10079)'
