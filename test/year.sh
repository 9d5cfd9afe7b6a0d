#!/bin/sh
# Runs the longest replay, on a full year of readings, with the longest calm that a site may ask for.
set -eu

sed 's/"calm_minutes": 10,/"calm_minutes": 10080,/' "$(dirname "$0")/../example/site.json" > site.json
echo '{"to_asia": [], "to_europe": []}' > restrictions.json

# It's calm, apart from one minute of gale at noon on the first of each month.
awk 'BEGIN {
  print "time,sensor,speed,gust,from" > "wind.csv"
  print "time,direction,pavement" > "pavement.csv"
  split("31 29 31 30 31 30 31 31 30 31 30 31", days)
  split("west_tower east_tower midspan_north midspan_south", sensors)
  for (month = 1; month <= 12; month++) {
    for (minute = 0; minute < days[month] * 1440; minute++) {
      time = sprintf("2024-%02d-%02dT%02d:%02d:00Z", month, minute / 1440 + 1, minute / 60 % 24, minute % 60)
      wind = minute == 720 ? "50,60,90" : "5,7,90"
      for (sensor = 1; sensor <= 4; sensor++) print time "," sensors[sensor] "," wind > "wind.csv"
      print time ",to_asia,dry\n" time ",to_europe,dry" > "pavement.csv"
    }
  }
}'

"$PROGRAM" site.json restrictions.json wind.csv pavement.csv \
  --since 2024-01-01T00:00:00Z --at 2024-12-31T23:59:00Z > out
grep -F '(527,040 minutes)' out
totals='12 closures, barred 120,960 minutes (wind 12, gap 0, waiting 120,948), longest 10,080, unconfirmed 720'
[ "$(grep -cF "$totals" out)" = 6 ]

# Hourly pavement reports, which carry over the furthest, give the same replay.
sed 's/"quorum"/"pavement_minutes": 60, "quorum"/' site.json > hourly.json
grep -e '^time' -e ':00:00Z' pavement.csv > hourly.csv
"$PROGRAM" hourly.json restrictions.json wind.csv hourly.csv \
  --since 2024-01-01T00:00:00Z --at 2024-12-31T23:59:00Z > hourly
diff out hourly
