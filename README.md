# Bridge crosswind restrictions

This library and its small command are for the operators of a suspension bridge in high winds. You
give it your sensors' readings, the restrictions in force and your own wind limits. It recommends
which classes of vehicle may cross in each direction, says why a class should close, and says what a
barred class still needs before it can reopen. It can also replay a past storm under your limits.

Read [its known limits](#known-limits) before you rely on it.

## Getting advice
From the top of this project, build the command and run it on the example:

    stet build
    cd example
    ../tmp/main site.json restrictions.json wind.csv pavement.csv --at 2027-01-07T08:30:00+03:00

That prints [example/advice.txt](example/advice.txt), which has lines such as these:

    to_asia: 11.72 gusting 15.66, pavement wet
      truck: stay closed
        needs 6 more calm minutes (has 4), below 13.00 gusting 18.00
      bus: REOPEN
      sensor west_tower: sheltered by a tower (4.79 gusting 8.27)

The speeds that it prints are crosswinds: the part of the wind that blows across the deck, in m/s.
Each class gets one of five answers.

| Answer | What it means | What to do |
|-|-|-|
| `stay open` | The class isn't listed as barred, and complete readings show no reason to close it. | Nothing needs to change. |
| `stay open (UNCONFIRMED: too little evidence)` | Nothing closes the class, but recent readings are incomplete, or one that's outvoted by the other sensors is too high. | Don't take it as an all clear. Check the sensors and the weather. |
| `CLOSE` | The class isn't listed as barred, but it should be. The next line says why. | Bar it, and add it to the restrictions file. |
| `stay closed` | The class is listed, and hasn't had enough calm minutes. The next lines say what it needs. | Keep it barred. |
| `REOPEN` | The class is listed, and has had all its calm minutes. | Let it cross, and take it out of the restrictions file. |

Nothing is saved between runs, so keep the restrictions file up to date, and ask every minute.
Without `--at` the advice is for the present, and `--json` prints it for a program. The exit code is
0 with advice, 2 for bad input and 3 if the output was lost.

Without `--at`, a reading from more than two minutes after the present minute is bad input, since a
clock or an offset must be wrong. Other later readings are ignored with a warning. The library only
counts them, in `later_readings`.

## Inputs
The command reads four files, and [example/](example) has a sample of each. **Its wind limits are
made up: use your own.** Speeds are in m/s and bearings in degrees from north, with at most two
decimal places.

- **The site** describes the bridge, with these fields:
  - `deck_bearing` is the bearing along the deck.
  - `calm_minutes` is how many consecutive calm minutes reopening takes.
  - `pavement_minutes` is how often the pavement stations report, in every direction. It's a whole
    number from 1 to 60 that divides 60, and is 1 if it's left out.
  - `quorum` is how many of a direction's sensors have to be trusted to call a minute calm.
  - `peer_tolerance` is how far two sensors' sustained crosswinds may differ and still agree.
  - `sensors` has each one's name, and the wind sectors, clockwise, in which a tower shelters it.
  - `directions` has each one's name, and the list of sensors that it relies on.
  - `classes` has the most vulnerable first, with limits for closing and reopening on each pavement.
- **The restrictions** list the classes that are barred now, for every direction.
- **The wind** has a row for each sensor and minute, with the mean or sustained `speed`, the highest
  `gust` and the bearing that it came `from`. The `time` is the end of that minute, with its offset.
  A reading with all three measurements is *whole*, one with a blank among them is *partial*, and a
  row that's missing is a lost reading. `NaN` in any letter case counts as a blank, and so does
  `-9999`, with or without zeros after a decimal point.
- **The pavement** has a row for each direction's report: `dry`, `wet` or `icy`. One is *due* on the
  hour in UTC, and every `pavement_minutes` after it.

A time, a wind measurement or a pavement that holds only spaces is blank. In either file, a row with
a blank time and no measurement is skipped, so a bad row can be cleared in a spreadsheet. A
measurement with a blank time is a bad row.

**End every CSV row with a line ending.** The command takes a last row without one as half written,
and so as lost, whatever it holds. It warns on standard error, and gives its advice. A file's only
line is still checked as its header.

Only what follows the last line ending can be lost. **If a last row has no line ending and began on
an earlier line, there's no advice, even if its quotes are all closed.** The exit code is 2, and the
message gives the line where it begins. That's because a half-written note can't always be told from
a stray quote that takes in finished rows.

## How it decides
For each direction, it looks at each of the last `calm_minutes` minutes.
- **Each reading is resolved across the deck.** It's set aside if a tower shelters its sensor, or if
  it's *outvoted*: a majority of sensors agree with each other and disagree with it. The other whole
  readings are *trusted*, and a minute *has a quorum* if at least `quorum` of its readings are.
- **A pavement report carries over** until its direction's next report or the next due time,
  whichever is first. It counts and is shown as each of those minutes' own. That includes a report
  between the due times, whether it's worse or milder. If a due report is lost, the pavement is
  unknown until another comes. Wind is still needed every minute.
- **An open class closes** if, in any of those minutes, one trusted sensor's sustained crosswind or
  gust reached the closing limit for that minute's pavement. Unknown pavement is taken as icy. If
  fewer than a quorum are out of the towers' shelter, a sheltered sensor can close it too.
- **A barred class reopens** only if all of those minutes were *calm*: every sensor and the pavement
  reported in full, a quorum was trusted, and every trusted or outvoted reading was below the
  reopening limits for that minute's pavement.
- **A class is *held*** if it, or a less vulnerable one, is listed as barred. A held class needs its
  calm minutes even if it isn't listed itself, and is told to close if it hasn't had them.
- **A minute is a *gap*** if it lacks a whole reading from one of the direction's sensors, the
  pavement or a quorum. A gap restarts the count of calm minutes, but alone it closes nothing.
- **A partial reading** makes a gap, and has no vote. But it can close a class by what it does have,
  unless it's set aside as a whole one would be. A lost bearing is taken as square to the deck, and
  a reading with no mean can't be outvoted.
- **A frozen reading**, one whose gust is exactly 0, is judged as if its row were missing.
- **An outvoted reading** may be a real local wind, so it can delay reopening. It counts toward no
  quorum and closes no open class.
- **An open class is *unconfirmed*** if one of those minutes is a gap, or has an outvoted reading
  that reached its closing limit.
- **The cause of a CLOSE** is a reading in those minutes that would close the class if it were open.
  It's from the latest minute that has one, then has the highest gust across the deck, then is first
  on the direction's list. If there's none, the cause is the least vulnerable class that's listed as
  barred. An unconfirmed class is given an outvoted reading at its closing limit, if there is one,
  chosen the same way. In JSON, `cause` holds `reading`, `held_by` or `outvoted`.

## Replaying a storm
`--since` replays every minute from that time to the one otherwise advised on, both included. This
replays the example's ten minutes, starting with nothing barred. Run it in example/:

    ../tmp/main site.json all_open.json wind.csv pavement.csv \
      --since 2027-01-07T08:21:00+03:00 --at 2027-01-07T08:30:00+03:00

That prints [example/replay_all_open.txt](example/replay_all_open.txt), with lines such as these:

    2027-01-07T05:21:00Z to_asia truck: CLOSE
      because midspan_south read 16.55 gusting 20.49 at 2027-01-07T05:21:00Z, pavement wet, limit 16.00 gusting 21.00

    to_asia:
      truck: 1 closure, barred 10 minutes (wind 6, gap 0, waiting 4), longest 10, unconfirmed 0
      barred at the end: motorcycle, truck

With restrictions.json in place of all_open.json, it prints [example/replay.txt](example/replay.txt),
which has a REOPEN.

The restrictions that you give are in force going into the first minute, and each minute's advice is
followed in the next. Earlier readings count as usual. In place of the advice you get every CLOSE,
with its cause, and every REOPEN, then totals for each direction and class, and the restrictions at
the end. With `--json`, its `restrictions` can be the next run's restrictions file.

The totals are how often a class was told to close, its minutes barred, its longest unbroken run of
those, and its minutes open but unconfirmed. Each barred minute goes under the first of these that
fits its own readings:
- It's **wind** if a reading that can close a class, or a whole one that's outvoted, reached the
  class's limit for reopening. For this count alone, unknown pavement is taken as dry.
- It's **gap** if it lacked a whole reading, the pavement or a quorum.
- It's **waiting** if it was calm, but there hadn't yet been enough calm minutes.

The usual refusals and warnings apply. A replay is also refused, with exit code 2, if its first
minute is after its last.

## The library
In your own Stet project, run `stet add DIR bridge/crosswind`, where `DIR` is the path of your copy
of this project, the folder that has crosswind.stet. That file lists all that you can import. The
library reads no files and no clock.

The program below embeds its site when it's built, so it needs a site.json beside it. Save it as
your src/main.stet, copy example/site.json into your src/, and run it with `stet run`.

```stet
import bridge/crosswind { History, Reading, Restrictions, Site, advise }

const site_json: Str = embed "site.json"

fn main() {
  site = Site.from_json(site_json)
  now = Clock.now().round_down(1m)

  var history = History()
  gale = Reading { sustained: 19, gust: 24, from: 30 }
  history.add_wind("midspan_south", now, gale)
  history.add_pavement("to_asia", now, :wet)

  barred: Restrictions = Map.of_pairs([("to_asia", ["motorcycle"]), ("to_europe", [])])
  for class in advise(site, history, barred, now).directions[0].classes {
    Console.print("{class.name}: {class.action.name}")  // stay_closed, close, stay_open_unconfirmed
  }
}
```

For a replay, call `replay(site, history, restrictions, since, at)`. To read CSV into a history,
call `add_winds` and `add_pavements`.

## Known limits
**It can miss a danger.**
- A gale at a sheltered sensor can get an all clear, which is a REOPEN or a plain "stay open". Its
  reading is ignored so long as a quorum of sensors are out of shelter.
- A gale along the deck can get an all clear too. Only the crosswind counts, and a gust is taken to
  come from the same bearing as its minute's mean wind.
- Nothing can show that a pavement report between the due times was lost, so losing one can relax a
  restriction. If a station reports dry at 00:10, and its icy report at 00:13 never arrives, the
  road is taken as dry until the next report comes or is due.
- A sensor is only recognized as frozen if its gust is 0. One that's stuck at any other value, or
  whose mean or vane alone is stuck at 0, is taken as real, and can let a class reopen.
- If lost readings hide the wind that would have closed a class, it's unconfirmed only while the
  loss is in the last `calm_minutes` minutes. After that it can get a plain "stay open", in a wind
  that would have kept it barred had it closed.
- Wind that's `calm_minutes` old by the time that it's in the file and you ask closes nothing.
- An outvoted partial reading is shown as "no reading", even in a gale.
- A quoted CSV cell, such as a note, may have any number of lines. So two stray quotes that happen
  to make valid CSV turn the rows between them into one cell. Those rows aren't read, and there's no
  warning.
- The library's `add_winds` and `add_pavements` believe a last row with no line ending, so pass them
  only rows that are finished.

**It can keep a class barred in a calm.**
- A dead sensor blocks reopening until you take it off its direction's list. Doing so also drops the
  wind that it saw, so a class may reopen at once.
- A wind or pavement feed that's a minute late can keep a class barred for as long as it's late.
  Rows that arrive after you ask leave a gap in the latest minute, and pavement reports that are
  timed a minute after they're due leave one at each due time.
- Without `--at`, the present is taken after the files are read. If a new minute begins while
  they're being read, the advice is for that minute, which may have no readings and so be a gap.
- Dead still air can't be told from a frozen sensor, so it counts as a gap.

**It can refuse to advise.**
- One bad row stops all advice, with exit code 2, however old it is, and even if it's from a sensor
  that's on no direction's list. That includes `NaN` for a pavement, and a gust of 0 below its mean.
- `calm_minutes` can be at most a week's. A replay can have at most 527,040 minutes (366 days),
  which takes seconds.

## What's proved, and what's only tested
The three rules in [SPEC.md](SPEC.md) are **proved** of the advice:
1. **Losing a sensor never relaxes a restriction.** Losing wind readings or due pavement reports
   never frees a held class or shortens its wait, whatever extra reports there are. The wind may be
   missing, partly blank or frozen. If such losses hide the wind that would have closed a class that
   isn't held, it's called unconfirmed. Losing a report between the due times isn't covered.
2. **Reopening takes the full number of consecutive calm minutes, and a gap restarts the count.** A
   held class is allowed exactly when each of the last `calm_minutes` minutes was calm. So it stays
   barred if one of them lacks a quorum or a reading, or has an unsheltered crosswind or gust at the
   limit for reopening, outvoted or not.
3. **A more vulnerable class is never allowed where a less vulnerable one is barred.**

Every proof goes by the readings that arrive, so the known limits above still apply. The proofs
cover calls that return, and don't rule out a panic.

### Also proved of the advice
- `advise` refuses only a name that the site doesn't have, or restrictions that leave out a
  direction.
- Classes close and reopen exactly as "How it decides" says, in terms of the crosswinds and the
  operator's limits. So one trusted crosswind or gust at the closing limit, in the last
  `calm_minutes` minutes, bars the class.
- A minute is judged on its direction's latest pavement report, from the last due time up to that
  minute, and no other report counts for it. With no such report, its pavement is unknown.
- From an icy report until the direction's next report, no minute with an unsheltered crosswind or
  gust at a class's limit on ice counts toward a REOPEN or a plain "stay open".
- Nothing reopens or gets a plain "stay open" unless each of the last `calm_minutes` minutes has a
  pavement report that was then less than `pavement_minutes` old.
- A sensor is sheltered in each of its sectors and nowhere else. Out of them, a whole reading is
  set aside exactly when a majority agree with each other and disagree with it.
- A class is barred if, in one of the last `calm_minutes` minutes, most of the whole, unsheltered
  readings reach its sustained closing limit for dry pavement.
- A partial reading that's neither sheltered nor outvoted bars a class as a trusted one does.
- Worse pavement never frees a class, shortens its wait or raises the limit that it's told. That
  covers reports that are made worse, due ones that are lost, and added ones that are no milder than
  their minute's pavement was. Unknown pavement counts as worse than ice.
- A barred class is told the limit for reopening on the latest pavement, the calm minutes that it
  has and lacks, and just the needs that the latest minute leaves unmet.
- It's allowed once it has had the minutes that it lacked, each with every reading, a quorum,
  pavement that's no worse and every unsheltered crosswind below that limit. While it's held, it's
  never allowed sooner. Both assume that no earlier reading is changed or arrives late.
- The action is `stay_closed` or `reopen` just for a listed class. One that stays open is
  unconfirmed exactly when one of the last `calm_minutes` minutes lacks a reading or a quorum, or
  has an outvoted crosswind or gust at its closing limit.
- Every CLOSE has a cause, chosen as "How it decides" says. If the cause is a reading, it's in the
  history, reached the limit that's shown, and bars the class whatever is listed. If it's another
  class, that one is listed, and listing it alone would bar this one on the same readings.
- An unconfirmed class has a cause exactly when a whole, outvoted reading reached its closing limit.
  Only CLOSE and unconfirmed ever have a cause.

### Proved of replays and of reading
It's **proved** that `replay` refuses just what `advise` does, and a span that's backward or over
527,040 minutes. Of a replay, it's proved that:
- In every minute, each class is told what ordinary advice would tell it, had the earlier advice
  been followed. The changes have every such CLOSE and REOPEN, with the same cause, and no other.
- Every direction and class has totals, with the right counts of closures, barred minutes and
  unconfirmed minutes. Wind, gap and waiting add up to the barred minutes.
- The function that chooses among those three for one minute follows the rule above. That each of
  the three totals counts its own minutes is only tested.

It's also **proved** that a reading that's added to a history is filed under its own sensor or
direction and its own minute, and changes no other. Two for one minute are merged, and lose no
measurement. A reading is refused, and changes nothing, exactly when it's off the minute,
contradicts an earlier one or would leave that minute with a gust below its mean.

It's **proved** that the function which finds a half-written last row only ever picks what follows
the file's last line ending. That the rest is then read, or refused, is only tested.

### Only tested
These are tested, and not proved:
- Resolving the wind across the deck. The proofs take the crosswind that `Wind.across` gives.
- Reading the files into a site, restrictions and a history, the default time, the check of the
  clock, and printing.
- The order of the needs, and that none is listed twice.
- What's shown beside the classes: the time, the count of later readings, and each direction's
  pavement, crosswind and sensors.
- In a replay: the order of the changes and totals, that none is listed twice, the longest run, the
  restrictions at the end, the times in the heading and the count of later readings.

All of the advice is also compared with a separate model on generated weather, with two directions
and any deck bearing. Its winds come from four angles to the deck, and reopening takes three
minutes. Whole replays are compared with asking for advice every minute, on 40 minutes of that
weather, with reopening taking from one to six. With a generated `pavement_minutes`, both are
compared with copying the rows into the minutes between reports.

### Checked at run time
A site's limits have to be in order, by class and by pavement, and a limit for reopening can't be
above the one for closing. The proofs rely on that. `Site.from_json` refuses any other site, and
building one in code panics.

### Where the checks are
`stet prove --thorough` proves the claims. Those on the advice are in src/advice.stet,
src/guarantees.stet and src/harms.stet, and src/rules.stet and src/cause.stet define their terms.
Those on a replay are in src/replaying.stet, src/faithfulness.stet and src/totals.stet, and
src/replay_terms.stet and src/following.stet define theirs.

`stet test --thorough --scripts` runs the tests. Each module's are beside it, the command's are in
src/main.tests and src/command/, and the model and its weather are in src/model/. The scripts in
test/ run the built command.
