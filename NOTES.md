# Notes

## Rules that must always hold
1. Losing a sensor never relaxes a restriction, also when it freezes at 0. If it hides the wind that would have closed an open class, that class is called unconfirmed. The one exception is the loss of a pavement report between the due times, which nothing can show.
2. A barred class reopens only after the full number of consecutive calm minutes, and a gap in the readings restarts the count.
3. A more vulnerable class is never allowed where a less vulnerable one is barred.
4. One minute of trusted wind at a class's closing limit bars that class.
5. Worse pavement never relaxes a restriction.
6. A barred class is told what it still needs, and reopens once it has had that.
7. Nothing reopens over an unsheltered crosswind at its limit for reopening in the last `calm_minutes` minutes, outvoted or not.
8. In every minute, a replay does just what ordinary advice for that minute would, had the earlier advice been followed.
9. Every CLOSE has a true cause, which is enough to bar that class.
10. A replay counts each barred minute exactly once, as wind, gap or waiting.
11. A pavement report counts from its own minute until its direction's next report or the next due time, whichever is first, and for no other minute.
12. A finished row that has a measurement is never dropped in reading a file: it's read, or there's no advice. The lines inside a quoted cell aren't rows.

## Other rules
### Wind and sensors
- A wind that equals a limit has reached it, so a class never reopens under a limit of 0. Crosswinds are rounded up to 0.01 m/s.
- A lost gust is taken to equal the mean, and a lost mean to equal the gust.
- A sector includes both its ends, and shelter goes by the sensor's own vane.
- Only sustained crosswinds are compared between sensors. The majority is of all the direction's sensors, even silent ones, except those that give a whole reading from a sheltered sector.
- A sensor that's in the site but on no direction's list has no part in any decision.

### Advice and replays
- Calm from before a restriction counts toward lifting it.
- If an outvoted reading of the latest minute is at a barred class's limit for reopening, a need names its sensor (`lower_wind_at` in JSON). If that reading is partial, the need is for a reading from that sensor, as for any gap.
- A reading that's frozen or has neither speed is shown as no reading. A partial reading that's a cause is given as the crosswind that it's taken as, and isn't marked as partial.
- In a replay, the minute of a CLOSE is barred, and the minute of a REOPEN isn't.
- A replay's text writes counts with commas, as in 527,040. If nothing closed or reopened, the totals follow the heading. The classes that are barred at the end are separated by commas.

### Times and files
- The advice is for the last whole minute. If that minute's readings haven't arrived yet, that's a gap. Times are printed in UTC.
- The check of the clock and the count of later readings take in every reading, even if it's partial or frozen, or its sensor is on no direction's list.
- Readings may be in any order, and may be repeated. One row may supply measurements that another for the same minute left blank.
- An empty CSV file has no readings. Any other needs a header with every column, and may have more. A line ending is LF or CR LF, so a lone CR finishes no row.
- **Blanks and marks:** a blank, a number or a mark for no value may be padded with spaces, but a time or a pavement that's there can't be. A cell that holds only a tab isn't blank. Marks are only for a wind's measurements, and `-9999.` is one too.
- **Bad rows:** any row is bad if its time is there but can't be read, it has the wrong number of cells, or it leaves a quote open in a file that ends in a line ending. Otherwise a row with no measurement is skipped, whatever its time or name. One with a measurement, frozen or not, is bad for a time that's not on a whole minute, a value that can't be read or is out of range, a gust below its mean, or a different reading for the same minute.
- A sensor, direction or class that the site doesn't have means no advice.
