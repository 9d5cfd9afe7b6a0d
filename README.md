# Bridge crosswind restrictions

A library, with a small command, that recommends which classes of vehicle may cross a suspension
bridge in each direction, and says what a barred class still needs before it can reopen.

    stet build
    cd example
    ../tmp/main site.json restrictions.json wind.csv pavement.csv --at 2027-01-07T08:30:00+03:00

That prints [example/advice.txt](example/advice.txt), which has lines such as these:

    to_asia: 11.72 gusting 15.66, pavement wet
      truck: stay closed
        needs 6 more calm minutes (has 4), below 13.00 gusting 18.00
      bus: REOPEN
      sensor west_tower: sheltered by a tower (4.79 gusting 8.27)

Without `--at` the advice is for the present, and `--json` prints it for a program. The exit code is
0 with advice, 2 for bad input and 3 if the output was lost. Nothing is saved, so keep the
restrictions file up to date, and ask at least once every `calm_minutes`.

## Inputs
[example/](example) has one of each. **Its limits are made up: use your own.** Speeds are in m/s and
bearings in degrees from north, with at most two decimal places.

- **The site** has these fields:
  - `deck_bearing`: the bearing along the deck.
  - `calm_minutes`: how many consecutive calm minutes reopening takes, up to a week's.
  - `quorum`: how many trusted sensors it takes to call a minute calm.
  - `peer_tolerance`: how far two sensors' sustained crosswinds may differ and still agree.
  - `sensors`: each one's name, and the wind sectors, clockwise, in which a tower shelters it.
  - `directions`: each one's name, and the sensors that it relies on.
  - `classes`: the most vulnerable first, with limits for closing and reopening on each pavement.
- **The restrictions** list the classes that are barred now, for every direction.
- **The wind** has a row for each sensor and minute, with the mean `speed`, the highest `gust` and
  the bearing that it came `from`. The `time` is the end of that minute, with its offset. A row that's
  missing or has a blank measurement is a lost reading.
- **The pavement** has a row for each direction and minute: `dry`, `wet` or `icy`.

## How it decides
For each direction, it looks at each of the last `calm_minutes` minutes.
- Each reading is resolved across the deck. A sensor is set aside if a tower shelters it, or if a
  majority of sensors agree with each other and disagree with it. The rest are trusted.
- **An open class closes** if, in any of those minutes, one trusted sensor's sustained crosswind or
  gust reached the closing limit for that minute's pavement. Unknown pavement is taken as icy. If
  fewer than a quorum are out of the towers' shelter, a sheltered sensor can close it too.
- **A barred class reopens** only if all of those minutes were calm: every sensor and the pavement
  reported, a quorum was trusted, and every trusted reading was below the limits for reopening.

## The library
Start at `advise` in src/advice.stet. It reads no files and no clock. In a module in src/:

```stet
import ./advice { Restrictions, advise }
import ./history { History }
import ./site { Site }
import ./wind { Reading, Wind }

const site_json: Str = embed "../example/site.json"

fn main() {
  site = Site.from_json(site_json)
  now = Clock.now().round_down(1m)

  var history = History()
  gale = Reading { wind: Wind { sustained: 19, gust: 24 }, from: 30 }
  history.add_wind("midspan_south", now, gale)
  history.add_pavement("to_asia", now, :wet)

  barred: Restrictions = Map.of_pairs([("to_asia", ["motorcycle"]), ("to_europe", [])])
  for class in advise(site, history, barred, now).directions[0].classes {
    Console.print("{class.name}: {class.action.name}")  // stay_closed, close, stay_open_unconfirmed
  }
}
```

## What's proved, and what's only tested
Whenever `advise` gives advice, it's **proved** that:
- A more vulnerable class is never allowed where a less vulnerable one is barred.
- A restriction is lifted exactly when each of the last `calm_minutes` minutes is judged calm, and
  never if one wind or pavement reading for that direction is missing from them.
- If a history keeps a restriction in force, so does that history with any of its readings lost.
- A class that no restriction covers is barred exactly when one of those minutes is judged to reach
  its closing limit.

Of a single minute, it's **proved** that it can't both be calm and close a class, that worse or
unknown pavement never makes it calm or stops it from closing one, and that losing a sensor never
gets another outvoted.

**Only tested:** resolving the wind across the deck, which sensors are set aside, how a minute is
judged against the limits, the conditions that are listed for reopening, reading the inputs and
filing them under the right minute, accepting those that are valid, and printing the advice. The
decisions and the minutes to go are compared with a separate model on generated weather.

**Checked at run time:** a site's limits have to be in order, by class and by pavement, and a limit
for reopening can't be above the one for closing. The proofs rely on that.
