# Reviews
The five bugs below have since been fixed, and the first review's questions 1 and 2 are settled.
README.md says what holds today.

## 2027-01-08, of 873d571
Two small bugs, both in reading CSV. Nothing was found in the decisions that departs from README.md,
but the first question for the owner, below, matters more than either bug.

The cases use the example's site, with times in UTC on 2027-01-06, and the answers are for to_asia.
Unless a case says otherwise, nothing is listed, the road is dry, every sensor reads `16,20,90`
(8.00 gusting 10.00 across the deck) in each minute from 00:00, and the advice is for 00:39.

### What was tried
- 1,200 random histories against a separate model, with every `pavement_minutes`, lost and extra
  reports, partial and frozen readings, ties, shuffled and repeated rows, an offset of +05:45, and
  times before 1970. Actions, replays, their causes and totals, and the counts in the warnings all
  agreed.
- Odd numbers, times, names, line endings, encodings, columns and JSON. Files cut at each byte of
  their last rows, swapped, linked and piped. The edge of the clock check, a replay's restrictions
  piped into the next run, and the library from another project.
- Replays of 366 days: 3.5 s with a million reports set aside, 12 s with 16 sensors, and 5 s and
  1.5 GB with every class closing or reopening in every minute.

### Bugs
**1. A quote that's left open can drop finished rows, and the gale in them.** It takes a damaged
file, whose later rows have an empty quoted cell. This wind file has no line ending at its end:

    time,sensor,speed,gust,from,note
    2027-01-06T00:38:00Z,west_tower,5,7,90,"
    2027-01-06T00:39:00Z,west_tower,50,60,90,""
    2027-01-06T00:39:00Z,east_tower,5

- Right: exit code 2, since NOTES.md says that an open quote is a bad row "if it takes in a line
  that looks like a row". Without line 3's `""`, that's what happens.
- Seen: exit code 0, "wind unknown", and every class stays open, unconfirmed. The warning says only
  that the last row, at line 2, is lost. With line 2's quote closed, line 3 gives CLOSE.

**2. A blank measurement that's padded with spaces stops all advice.** A logger with fixed-width
columns could write this:

    time,sensor,speed,gust,from
    2027-01-06T00:00:00Z,west_tower,  5.0,     , 90
    2027-01-06T00:39:00Z,west_tower, 50.0, 60.0, 90

- Right: CLOSE. README.md says that a row with a blank measurement is partial, and NOTES.md allows
  spaces around numbers and marks. With that cell empty, or `  NaN`, the answer is CLOSE.
- Seen: exit code 2 and no advice: "gust: must be a number with at most 2 decimal places, on line 2".

### For the owner to decide
Each of these follows from README.md or NOTES.md, and could hurt someone. The worst is first.

1. **Should motorcycles reopen on a road that's reported icy?** This is the open question in
   NOTES.md, but it goes beyond closing late. With `pavement_minutes` 60 and motorcycles listed:
   - The station reports dry at 00:00, then icy every five minutes. At 00:35, after seven icy
     reports, the advice is "pavement dry" and REOPEN. With the field at 5, they stay closed.
   - It reports icy in every minute, *including the due one*, but for one dry at 00:01. At 00:39
     it's "pavement dry" and REOPEN.
2. **If so, should the advice itself say that ice was set aside?** Neither the text nor the JSON
   does, and an open class gets a plain "stay open". The warning on standard error describes only
   the latest report. With the field at 10, icy for to_asia at 00:13 and wet for to_europe at 00:14,
   to_asia's listed motorcycles REOPEN at 00:15, and nothing mentions the ice.
3. **Should a lost gale be forgotten after `calm_minutes`?** Every sensor reads `24,28,90`, and
   `30,36,90` at 00:12. Motorcycles close, and are still barred at 00:39. With the rows for 00:12
   lost, they're unconfirmed for ten minutes, then plainly open, without one calm minute.
4. **Should a mean or a vane that's stuck at 0 count as frozen?** Only a gust does. With every sensor
   at `28,30,90`, listed motorcycles stay closed, but at `0,30,90` they REOPEN. On a deck with a
   bearing of 0, `30,36,0` reopens everything. A gust alone at 0, as in `16,0,90`, is a bad row, and
   stops all advice for as long as it's in the file.
5. **Should a feed that's a minute out keep the bridge closed?** With the field at 10, reports at
   00:01, 00:11 and so on keep every listed class barred all day in a wind of `2,3,90`, with no
   warning. So do reports at 00:09, 00:19 and so on. Wind rows that always arrive a minute late
   leave a barred class with 0 calm minutes whenever it's asked about.
6. **Should a sensor that shows a gale be printed as "no reading"?** If midspan_south has lost its
   vane and reads `50,60,`, while the rest read `5,7,90`, the classes are unconfirmed, but its speed
   is shown nowhere.

## 2027-01-08, of 7beebda
A second look at the same code, where the review above didn't go. Three more small bugs, all in
reading valid CSV, and none in the decisions. The cases have the same defaults as above.

### What was tried
- 1,500 random *sites* against a separate model, with 1 to 7 sensors, 1 to 3 directions, 1 to 4
  classes, any deck bearing and sectors through north. The printed advice and replays agreed line
  for line, with the needs and their order, the sensors, the longest run and the restrictions at the
  end. Causes weren't compared.
- The crosswind at every 0.01 degree, on three decks, against 50-digit arithmetic. All agreed.
- 2,966 cut files from an ordinary CSV writer, with quotes, commas and line breaks in an extra column
  and in its name. 42 went wrong, in the ways of bugs 1 and 3.
- The largest speeds, and the first and last times that the command and the library take. No panic.
  Advice, a replay and a site each come back the same from their JSON.
- Replays of 366 days: 3 s newest first, or with a mark for no value in every row, and 9 s with
  those marks and 40 extra columns. Advice with a week's `calm_minutes` took 2 s with 30 sensors in
  each direction, and 27 s with 100.

### Bugs
**1. A line break at the end of a column's name can drop a finished row, and the gale in it.** Unlike
in bug 1 above, every quote is closed. This wind file has no line ending at its end:

    time,sensor,speed,gust,from,"note
    "
    2027-01-06T00:39:00Z,west_tower,50,60,90,
    2027-01-06T00:39:00Z,east_tower,5,7,90,"ok"

- Right: every class is told CLOSE, with a warning of line 4, since README.md takes only the last row
  as lost. With the header on one line, or with a line ending at the end, the answer is CLOSE.
- Seen: exit code 0, "wind unknown", and every class stays open, unconfirmed. The warning calls
  line 3 the last row. If every note is `""`, it's exit code 2: "a quote isn't closed, on line 1".

**2. A row of empty cells stops all advice.** A spreadsheet writes one for a row that's been cleared,
as an operator might do to get rid of a bad row:

    time,sensor,speed,gust,from
    2027-01-06T00:39:00Z,west_tower,50,60,90
    ,,,,

- Right: CLOSE. NOTES.md says that a row whose measurements are all blank "is skipped as if it were
  missing". It's skipped if it has a time, even one that's off the minute, and so is an empty line.
- Seen: exit code 2 and no advice: "time: is empty, but must be a date and time". A row of `,,` in
  the pavement file does the same.

**3. A last row with a note of several lines can stop all advice, though its quote is closed.** This
wind file has no line ending at its end:

    time,sensor,speed,gust,from,note
    2027-01-06T00:39:00Z,west_tower,50,60,90,
    2027-01-06T00:39:00Z,east_tower,50,60,90,"Checked:
    cups, vane, mast, cable, heater, box
    All fine"

- Right: CLOSE, with a warning of line 3. README.md takes the last row as lost "whatever it holds",
  and NOTES.md lets it span lines. Its exception is only for a quote that's left open. Without
  `, box`, that's what happens.
- Seen: exit code 2 and no advice: "a quote isn't closed, on line 3".

### For the owner to decide
These look deliberate or follow from README.md or NOTES.md, but could hurt someone. The worst is first.

1. **Should a gale at a sheltered sensor get an all clear?** With west_tower at `40,50,30` and the
   rest at `5,7,30`, every listed class is told REOPEN, and open ones get a plain "stay open", above
   "sheltered by a tower (40.00 gusting 50.00)". It's the same if the other vanes say 240, so one
   vane that sticks in its sector hides that sensor for good. An outvoted gale would delay reopening.
2. **Should taking a dead sensor off the list reopen the bridge at once?** midspan_south reads
   `24,60,90`, a gust of 30 across the deck, up to 00:38, and then dies. All three listed classes need
   10 more calm minutes. Take it off the list, and all REOPEN at 00:39, with no warning.
3. **Should a gale along the deck count as dead calm?** At `30,45,120`, the advice is "0.00 gusting
   0.00", and motorcycles REOPEN. A gust is taken to come from the mean's bearing, but one that's
   30 degrees off it is 22.50 across, and their closing limit is 19.
4. **Should a faulty feed that the advice could do without stop all advice?** `NaN` or `-9999` in a
   *pavement* cell gives exit code 2, though a blank doesn't, and NOTES.md's line on skipped rows
   doesn't say that marks are for the wind alone. So does a speed of `-5` from a sensor that's on no
   direction's list, which NOTES.md says is ignored.
5. **Should "the present" be when the command starts?** A run on a year's files that starts at second
   59.5 advises on the next minute, which began while it was reading them. It says "wind unknown", and
   that a barred class has 0 calm minutes. Earlier in that minute, the same files give REOPEN.
