# Notes

## Open questions
- **Should a note that holds whole rows be refused?** Two stray quotes in an extra column, one that opens a cell and a later one that ends a cell, make valid CSV. The lines between them are then one note, so a gale in them goes unseen, with no warning. They're taken as a note and not as finished rows under rule 12, since a note may have any lines, and only a guess could tell the two apart.

## Rules that must always hold
1. Losing a sensor never relaxes a restriction, also when it freezes at 0. If it hides the wind that would have closed an open class, that class is called unconfirmed. The one exception is the loss of a pavement report between the due times, which nothing can show.
2. A barred class reopens only after the full number of consecutive calm minutes, and a gap in the readings restarts the count.
3. A more vulnerable class is never allowed where a less vulnerable one is barred.
4. One minute of trusted wind at a class's closing limit bars that class.
5. Worse pavement never relaxes a restriction.
6. A barred class is told what it still needs, and reopens once it has had that.
7. Nothing reopens over an unsheltered crosswind at its limit for reopening in the last `calm_minutes` minutes, outvoted or not.
8. In every minute, a replay does just what ordinary advice for that minute would, had the earlier advice been followed.
9. Every CLOSE has a true cause, which is enough to bar that class.
10. A replay counts each barred minute exactly once, as wind, gap or waiting.
11. A pavement report counts from its own minute until its direction's next report or the next due time, whichever is first, and for no other minute.
12. A finished row that has a measurement is never dropped in reading a file: it's read, or there's no advice.

## Other rules
- Sensors that disagree make a quorum unless they're outvoted.
- A dead sensor blocks reopening until it's taken off its direction's list. That also drops any wind that it saw in the last `calm_minutes` minutes.
- A gap alone doesn't close an open class.
- A speed with no bearing is taken as square to the deck, and is a gap.
- Calm from before a restriction counts toward lifting it.
- The operator says which class is the more vulnerable, by the order of the classes.
- A restriction on one class also holds every more vulnerable class, even if it isn't listed. Those are advised to close unless they've had their calm minutes.
- A wind that equals a limit has reached it, so a class never reopens under a limit of 0. Crosswinds are rounded up to 0.01 m/s.
- A gust is taken to come from the same bearing as its minute's mean wind.
- A lost gust is taken to equal the mean, and a lost mean to equal the gust. A partial reading that's outvoted or has neither speed is shown as no reading.
- A frozen reading is shown as no reading. It's still checked as any other is, and counts among the later readings.
- A sector includes both its ends, and shelter goes by the sensor's own vane.
- Only sustained crosswinds are compared between sensors. The majority is of all the direction's sensors, even silent ones, except those that give a whole reading from a sheltered sector.
- An open class is called unconfirmed if any of the last `calm_minutes` minutes lacks a sensor, the pavement or a quorum, or has an outvoted reading at its closing limit.
- If an outvoted reading of the latest minute is at a barred class's limit for reopening, a need names its sensor (`lower_wind_at` in JSON). If that reading is partial, the need is for a reading from that sensor, as for any gap.
- The advice is for the last whole minute. If that minute's readings haven't arrived yet, that's a gap. Later readings are ignored, with a warning. Times are printed in UTC.
- Without `--at`, a reading that's more than two minutes later stops all advice, even if it's partial or frozen, or its sensor is on no direction's list.
- Readings may be in any order, and may be repeated. One row may supply measurements that another for the same minute left blank.
- One bad row, however old, means no advice: a time that's not on a whole minute, a number out of range, a gust below its mean, or two different readings for one minute. So does a sensor, direction or class that the site doesn't have.
- A mark for no value may have spaces around it, as a number may, and `-9999.` is one too.
- A blank may be padded with spaces, but not with tabs. A time or a pavement that's there can't be padded.
- A row whose measurements are all blank is skipped as if it were missing, even if its time is blank or off the minute, or it names something that the site doesn't have. It's still a bad row if its time can't be read, or it has the wrong number of cells.
- Marks for no value are only for a wind's measurements. One in a time or a pavement makes a bad row.
- A line ending is LF or CR LF, so a lone CR finishes no row. A quote that's left open is a bad row if the file ends in a line ending.
- An empty CSV file has no readings. Any other needs a header with every column, and may have more.
- The limit that a barred class is told is for the latest minute's pavement. If the pavement gets worse, the wind has to be lower still.
- A sensor that's in the site but on no direction's list is ignored.
- A cause is chosen only among the readings that reached the closing limit, so another reading in its minute may have a higher gust. A partial one is given as the crosswind that it's taken as, and isn't marked as partial.
- A class that stays closed or reopens is given no cause. One that's held and told to close over an outvoted wind alone is given the class that holds it.
- In a replay, the minute of a CLOSE is barred, and the minute of a REOPEN isn't.
- A sheltered reading makes a barred minute *wind* only if fewer than a quorum are out of shelter in that minute. A partial one that's outvoted never does.
- A replay's text writes counts with commas, as in 527,040. If nothing closed or reopened, the totals follow the heading. The classes that are barred at the end are separated by commas.
