# Bridge crosswind restrictions

A library, with a small command, that recommends which classes of vehicle may cross a suspension
bridge in each direction, and says what a barred class still needs before it can reopen. It also
says why a class closes, and can replay a storm under your limits.

    stet build
    cd example
    ../tmp/main site.json restrictions.json wind.csv pavement.csv --at 2027-01-07T08:30:00+03:00

That prints [example/advice.txt](example/advice.txt), which has lines such as these:

    to_asia: 11.72 gusting 15.66, pavement wet
      truck: stay closed
        needs 6 more calm minutes (has 4), below 13.00 gusting 18.00
      bus: REOPEN
      sensor west_tower: sheltered by a tower (4.79 gusting 8.27)

Without `--at` the advice is for the present, and `--json` prints it for a program. The exit code is
0 with advice, 2 for bad input and 3 if the output was lost. Nothing is saved, so keep the
restrictions file up to date, and ask every minute. Wind that's `calm_minutes` old by the time that
it's in the file and you ask closes nothing.

Without `--at`, a reading from more than two minutes after the present minute is bad input, since a
clock or an offset must be wrong. Other later readings are ignored with a warning. The library only
counts them, in `later_readings`.

## Replaying a storm
`--since` replays every minute from that time to the one otherwise advised on, both included. In
example/:

    ../tmp/main site.json restrictions.json wind.csv pavement.csv \
      --since 2027-01-07T08:21:00+03:00 --at 2027-01-07T08:30:00+03:00

That prints [example/replay.txt](example/replay.txt), which has lines such as these:

    2027-01-07T05:30:00Z to_asia bus: REOPEN

    to_europe:
      truck: 0 closures, barred 10 minutes (wind 6, gap 2, waiting 2), longest 10, unconfirmed 0
      barred at the end: motorcycle, truck

The restrictions that you give are in force going into the first minute, and each minute's advice is
followed in the next. Earlier readings count as usual. In place of the advice you get every CLOSE,
with its cause, and every REOPEN, then totals for each direction and class, and the restrictions at
the end. With `--json`, its `restrictions` can be the next run's restrictions file.

The totals are how often a class was told to close, its minutes barred, its longest unbroken run of
those, and its minutes open but unconfirmed. Each barred minute goes under the first of these that
fits its own readings:
- **wind**: a reading that can close a class, or a whole one that's outvoted, reached the class's
  limit for reopening. For this count alone, unknown pavement is taken as dry.
- **gap**: it lacked a whole reading, the pavement or a quorum.
- **waiting**: it was calm, but there hadn't yet been enough calm minutes.

The usual refusals and warnings apply. A replay is also refused, with exit code 2, if its first
minute is after its last, or if it has more than 527,040 minutes (366 days). A year takes seconds.

## Inputs
[example/](example) has one of each. **Its limits are made up: use your own.** Speeds are in m/s and
bearings in degrees from north, with at most two decimal places.

- **The site** has these fields:
  - `deck_bearing`: the bearing along the deck.
  - `calm_minutes`: how many consecutive calm minutes reopening takes, up to a week's.
  - `pavement_minutes`, which is optional: how often the pavement stations report, in every
    direction. It's a whole number from 1 to 60 that divides 60, and is 1 if it's left out.
  - `quorum`: how many trusted sensors it takes to call a minute calm.
  - `peer_tolerance`: how far two sensors' sustained crosswinds may differ and still agree.
  - `sensors`: each one's name, and the wind sectors, clockwise, in which a tower shelters it.
  - `directions`: each one's name, and the sensors that it relies on.
  - `classes`: the most vulnerable first, with limits for closing and reopening on each pavement.
- **The restrictions** list the classes that are barred now, for every direction.
- **The wind** has a row for each sensor and minute, with the mean `speed`, the highest `gust` and
  the bearing that it came `from`. The `time` is the end of that minute, with its offset. A row
  that's missing is a lost reading, and one with a blank measurement is *partial*. `NaN` in any
  letter case counts as a blank, and so does `-9999`, with or without zeros after a decimal point.
- **The pavement** has a row for each direction's report: `dry`, `wet` or `icy`. One is *due* on the
  hour in UTC, and every `pavement_minutes` after it.

A time, a wind measurement or a pavement that holds only spaces is blank. In either file, a row with
a blank time and no measurement is skipped, so a bad row can be cleared in a spreadsheet. A
measurement with a blank time is a bad row.

**End every CSV row with a line ending.** The command takes a last row without one as half written,
and so as lost, whatever it holds. It warns on standard error, and gives its advice. A file's only
line is still checked as its header.

Only what follows the last line ending can be lost. **If a last row has no line ending and began on
an earlier line, there's no advice, even if its quotes are all closed.** The exit code is 2, and the
message gives the line where it begins. That's because a half-written note can't always be told from
a stray quote that takes in finished rows. The library's `add_winds` and `add_pavements` believe a
last row with no line ending, so pass them only rows that are finished.

A quoted cell may have any number of lines. So two stray quotes that happen to make valid CSV turn
the rows between them into one cell, and those rows aren't read.

## How it decides
For each direction, it looks at each of the last `calm_minutes` minutes.
- Each reading is resolved across the deck. A sensor is set aside if a tower shelters it, or if it's
  *outvoted*: a majority of sensors agree with each other and disagree with it. The rest are
  trusted.
- **A pavement report carries over** until its direction's next report or the next due time,
  whichever is first. It counts and is shown as each of those minutes' own. If a due report is lost,
  the pavement is unknown until another comes. Wind is still needed every minute.
- **A report between the due times** counts in the same way, whether it's worse or milder. **Nothing
  can show that one was lost, so losing it can relax a restriction:** if a station reports dry at
  00:10, and its icy report at 00:13 never arrives, the road is taken as dry until the next report.
- **An open class closes** if, in any of those minutes, one trusted sensor's sustained crosswind or
  gust reached the closing limit for that minute's pavement. Unknown pavement is taken as icy. If
  fewer than a quorum are out of the towers' shelter, a sheltered sensor can close it too.
- **A partial reading** is a gap, and has no vote. But it can close a class by what it does have,
  unless it's set aside as a whole one would be. A lost bearing is taken as square to the deck, and
  a reading with no mean can't be outvoted.
- **A frozen reading**, one whose gust is exactly 0, is judged as if its row were missing. So dead
  still air counts as a gap. A sensor that's stuck at any other value isn't recognized.
- **A barred class reopens** only if all of those minutes were calm: every sensor and the pavement
  reported in full, a quorum was trusted, and every trusted or outvoted reading was below the
  reopening limits for that minute's pavement.
- **An outvoted reading** may be a real local wind, so it can delay reopening. It counts toward no
  quorum and closes no open class, but one whose closing limit it reached is called unconfirmed.
- **The cause of a CLOSE** is a reading in those minutes that would close the class if it were open.
  It's from the latest minute that has one, then has the highest gust across the deck, then is first
  on the direction's list. If there's none, the cause is the least vulnerable class that's listed as
  barred. An unconfirmed class is given an outvoted reading at its closing limit, if there is one,
  chosen the same way. In JSON, `cause` holds `reading`, `held_by` or `outvoted`.

## The library
Add it to your project with `stet add DIR bridge/crosswind`, and start at `advise` in
crosswind.stet. It reads no files and no clock. For a replay, call
`replay(site, history, restrictions, since, at)`.

```stet
import bridge/crosswind { History, Reading, Restrictions, Site, advise }

const site_json: Str = embed "site.json"

fn main() {
  site = Site.from_json(site_json)
  now = Clock.now().round_down(1m)

  var history = History()
  gale = Reading { sustained: 19, gust: 24, from: 30 }
  history.add_wind("midspan_south", now, gale)
  history.add_pavement("to_asia", now, :wet)

  barred: Restrictions = Map.of_pairs([("to_asia", ["motorcycle"]), ("to_europe", [])])
  for class in advise(site, history, barred, now).directions[0].classes {
    Console.print("{class.name}: {class.action.name}")  // stay_closed, close, stay_open_unconfirmed
  }
}
```

## What's proved, and what's only tested
It's **proved** that `advise` refuses only a name that the site doesn't have, or restrictions that
leave out a direction.

The rules below share two gaps:
- They go by the pavement reports that arrive. **If one between the due times is lost, a class can
  be told REOPEN, or a plain "stay open", over the ice that it reported.**
- A reading is frozen, and counts as none, only if its gust is 0. A mean or a vane that's stuck,
  even at 0, is taken as real, and can let a class reopen.

A class is *held* if it, or a less vulnerable one, is listed as barred. A held class needs its calm
minutes, even if it isn't listed itself. Of the advice, it's proved that:
- A more vulnerable class is never allowed where a less vulnerable one is barred.
- Classes close and reopen exactly as "How it decides" says, in terms of the crosswinds and the
  operator's limits. So one trusted crosswind or gust at the closing limit, in the last
  `calm_minutes` minutes, bars the class. A held class stays barred if one of those minutes has an
  unsheltered crosswind or gust at the limit for reopening, outvoted or not, or lacks a quorum or a
  reading.
- A minute is judged on its direction's latest pavement report, from the last due time up to that
  minute, and no other report counts for it. With no such report, its pavement is unknown.
- From an icy report until the direction's next report, no minute with an unsheltered crosswind or
  gust at a class's limit on ice counts toward a REOPEN or a plain "stay open".
- Nothing reopens or gets a plain "stay open" unless each of the last `calm_minutes` minutes has a
  pavement report that was then less than `pavement_minutes` old.
- A sensor is sheltered in each of its sectors and nowhere else. Out of them, a whole reading is
  set aside exactly when a majority agree with each other and disagree with it.
- A class is barred if, in one of the last `calm_minutes` minutes, most of the whole, unsheltered
  readings reach its sustained closing limit for dry pavement.
- A partial reading that's neither sheltered nor outvoted bars a class as a trusted one does.
- Losing wind readings or due pavement reports never frees a held class or shortens its wait,
  whatever extra reports there are. The wind may be missing, partly blank or frozen.
- If such losses hide the wind that would have closed a class that isn't held, it's called
  unconfirmed. That lasts only while the loss is in the last `calm_minutes` minutes. After that it
  can get a plain "stay open", in a wind that would have kept it barred had it closed.
- Worse pavement never frees a class, shortens its wait or raises the limit that it's told. That
  covers reports that are made worse, due ones that are lost, and added ones that are no milder than
  their minute's pavement was. Unknown pavement counts as worse than ice.
- A barred class is told the limit for reopening on the latest pavement, the calm minutes that it
  has and lacks, and just the needs that the latest minute leaves unmet.
- It's allowed once it has had the minutes that it lacked, each with every reading, a quorum,
  pavement that's no worse and every unsheltered crosswind below that limit. While it's held, it's
  never allowed sooner. Both assume that no earlier reading is changed or arrives late.
- The action is `stay_closed` or `reopen` just for a listed class. One that stays open is
  unconfirmed exactly when one of the last `calm_minutes` minutes lacks a reading or a quorum, or
  has an outvoted crosswind or gust at its closing limit.
- Every CLOSE has a cause, chosen as "How it decides" says. If the cause is a reading, it's in the
  history, reached the limit that's shown, and bars the class whatever is listed. If it's another
  class, that one is listed, and listing it alone would bar this one on the same readings.
- An unconfirmed class has a cause exactly when a whole, outvoted reading reached its closing limit.
  Only CLOSE and unconfirmed ever have a cause.

It's **proved** that `replay` refuses just what `advise` does, and a span that's backward or over
527,040 minutes. Of a replay, it's proved that:
- In every minute, each class is told what ordinary advice would tell it, had the earlier advice
  been followed. The changes have every such CLOSE and REOPEN, with the same cause, and no other.
- Every direction and class has totals, with the right counts of closures, barred minutes and
  unconfirmed minutes. Wind, gap and waiting add up to the barred minutes.
- The function that chooses among those three for one minute follows the rule above. That each of
  the three totals counts its own minutes is only tested.

It's also **proved** that a reading that's added to a history is filed under its own sensor or
direction and its own minute, and changes no other. Two for one minute are merged, and lose no
measurement. A reading is refused, and changes nothing, exactly when it's off the minute,
contradicts an earlier one or would leave that minute with a gust below its mean.

It's **proved** that the function which finds a half-written last row only ever picks what follows
the file's last line ending. That the rest is then read, or refused, is only tested.

The claims on the advice are in src/advice.stet, src/guarantees.stet and src/harms.stet, and
src/rules.stet and src/cause.stet define their terms. Those on a replay are in src/replaying.stet,
src/faithfulness.stet and src/totals.stet. They cover calls that return, and don't rule out a panic.

**Only tested:**
- Resolving the wind across the deck. The proofs take the crosswind that `Wind.across` gives.
- Reading the files into a site, restrictions and a history, the default time, the check of the
  clock, and printing.
- The order of the needs, and that none is listed twice.
- What's shown beside the classes: the time, the count of later readings, and each direction's
  pavement, crosswind and sensors.
- In a replay: the order of the changes and totals, that none is listed twice, the longest run, the
  restrictions at the end, the times in the heading and the count of later readings.

All of the advice is also compared with a separate model on generated weather, with two directions
and any deck bearing. Its winds come from four angles to the deck, and reopening takes three
minutes. Whole replays are compared with asking for advice every minute, on 40 minutes of that
weather, with reopening taking from one to six. With a generated `pavement_minutes`, both are
compared with copying the rows into the minutes between reports.

**Checked at run time:** a site's limits have to be in order, by class and by pavement, and a limit
for reopening can't be above the one for closing. The proofs rely on that. `Site.from_json` refuses
any other site, and building one in code panics.
