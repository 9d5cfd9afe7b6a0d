# Reviews

## 2027-01-08, of 873d571
Two small bugs, both in reading CSV. Nothing was found in the decisions that departs from README.md,
but the first question for the owner, below, matters more than either bug.

The cases use the example's site, with times in UTC on 2027-01-06, and the answers are for to_asia.
Unless a case says otherwise, nothing is listed, the road is dry, every sensor reads `16,20,90`
(8.00 gusting 10.00 across the deck) in each minute from 00:00, and the advice is for 00:39.

### What was tried
- 1,200 random histories against a separate model, with every `pavement_minutes`, lost and extra
  reports, partial and frozen readings, ties, shuffled and repeated rows, an offset of +05:45, and
  times before 1970. Actions, replays, their causes and totals, and the counts in the warnings all
  agreed.
- Odd numbers, times, names, line endings, encodings, columns and JSON. Files cut at each byte of
  their last rows, swapped, linked and piped. The edge of the clock check, a replay's restrictions
  piped into the next run, and the library from another project.
- Replays of 366 days: 3.5 s with a million reports set aside, 12 s with 16 sensors, and 5 s and
  1.5 GB with every class closing or reopening in every minute.

### Bugs
**1. A quote that's left open can drop finished rows, and the gale in them.** It takes a damaged
file, whose later rows have an empty quoted cell. This wind file has no line ending at its end:

    time,sensor,speed,gust,from,note
    2027-01-06T00:38:00Z,west_tower,5,7,90,"
    2027-01-06T00:39:00Z,west_tower,50,60,90,""
    2027-01-06T00:39:00Z,east_tower,5

- Right: exit code 2, since NOTES.md says that an open quote is a bad row "if it takes in a line
  that looks like a row". Without line 3's `""`, that's what happens.
- Seen: exit code 0, "wind unknown", and every class stays open, unconfirmed. The warning says only
  that the last row, at line 2, is lost. With line 2's quote closed, line 3 gives CLOSE.

**2. A blank measurement that's padded with spaces stops all advice.** A logger with fixed-width
columns could write this:

    time,sensor,speed,gust,from
    2027-01-06T00:00:00Z,west_tower,  5.0,     , 90
    2027-01-06T00:39:00Z,west_tower, 50.0, 60.0, 90

- Right: CLOSE. README.md says that a row with a blank measurement is partial, and NOTES.md allows
  spaces around numbers and marks. With that cell empty, or `  NaN`, the answer is CLOSE.
- Seen: exit code 2 and no advice: "gust: must be a number with at most 2 decimal places, on line 2".

### For the owner to decide
Each of these follows from README.md or NOTES.md, and could hurt someone. The worst is first.

1. **Should motorcycles reopen on a road that's reported icy?** This is the open question in
   NOTES.md, but it goes beyond closing late. With `pavement_minutes` 60 and motorcycles listed:
   - The station reports dry at 00:00, then icy every five minutes. At 00:35, after seven icy
     reports, the advice is "pavement dry" and REOPEN. With the field at 5, they stay closed.
   - It reports icy in every minute, *including the due one*, but for one dry at 00:01. At 00:39
     it's "pavement dry" and REOPEN.
2. **If so, should the advice itself say that ice was set aside?** Neither the text nor the JSON
   does, and an open class gets a plain "stay open". The warning on standard error describes only
   the latest report. With the field at 10, icy for to_asia at 00:13 and wet for to_europe at 00:14,
   to_asia's listed motorcycles REOPEN at 00:15, and nothing mentions the ice.
3. **Should a lost gale be forgotten after `calm_minutes`?** Every sensor reads `24,28,90`, and
   `30,36,90` at 00:12. Motorcycles close, and are still barred at 00:39. With the rows for 00:12
   lost, they're unconfirmed for ten minutes, then plainly open, without one calm minute.
4. **Should a mean or a vane that's stuck at 0 count as frozen?** Only a gust does. With every sensor
   at `28,30,90`, listed motorcycles stay closed, but at `0,30,90` they REOPEN. On a deck with a
   bearing of 0, `30,36,0` reopens everything. A gust alone at 0, as in `16,0,90`, is a bad row, and
   stops all advice for as long as it's in the file.
5. **Should a feed that's a minute out keep the bridge closed?** With the field at 10, reports at
   00:01, 00:11 and so on keep every listed class barred all day in a wind of `2,3,90`, with no
   warning. So do reports at 00:09, 00:19 and so on. Wind rows that always arrive a minute late
   leave a barred class with 0 calm minutes whenever it's asked about.
6. **Should a sensor that shows a gale be printed as "no reading"?** If midspan_south has lost its
   vane and reads `50,60,`, while the rest read `5,7,90`, the classes are unconfirmed, but its speed
   is shown nowhere.
