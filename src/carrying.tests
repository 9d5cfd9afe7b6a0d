import ./advice { advise }
import ./fixtures { example_site, noon }
import ./history { minute_number }
import ./model/weather { Minute, Scene }
import ./replaying { replay }
import ./site { PavementMinutes }

const intervals: List<PavementMinutes> = [1, 2, 3, 4, 5, 6, 10, 12, 15, 20, 30, 60]

fn site_with(pavement_minutes: PavementMinutes) -> Site {
  Site { ..example_site(), pavement_minutes }
}

// Each report is to_asia's, so many minutes after `hour`.
fn history_of(reports: [(Int, Pavement)], hour: Moment = noon()) -> History {
  var history = History()
  for (past, pavement) in reports { history.add_pavement("to_asia", hour + 1m * past, pavement) }
  history
}

// The pavement's initial in each of the 15 minutes from noon, with a report due every five.
fn initials(reports: [(Int, Pavement)], direction: Size = 0) -> Text {
  site = site_with(5)
  history = history_of(reports)
  List
    .filled_by(15, past => {
      pavement =
        pavement_at(site, site.directions[direction], history, minute_number(noon()) + past)
      "{(pavement?.name else "?").first_bytes(1)}"
    })
    .join("")
}

test "a report carries over until the next is due, whether or not that one comes" {
  expect initials([(0, :dry), (5, :icy), (10, :wet)]) == "dddddiiiiiwwwww"
  expect initials([(0, :dry), (10, :wet)]) == "ddddd?????wwwww"
}

test "a report counts for no earlier minute, and no other direction" {
  expect initials([(5, :dry)]) == "?????ddddd?????"
  expect initials([(5, :dry)], direction: 1) == "???????????????"
}

test "a report between the due times doesn't stand in for the next" {
  expect initials([(-1, :dry), (7, :wet)]) == "???????www?????"
  expect initials([(0, :icy), (2, :wet), (4, :dry)]) == "iiwwd??????????"
}

test "a report between the due times counts until the next, whether it's worse or milder" {
  expect initials([(0, :dry), (3, :icy), (5, :icy)]) == "dddiiiiiii?????"
  expect initials([(0, :icy), (1, :dry), (2, :icy), (4, :wet), (5, :dry)]) == "idiiwddddd?????"
}

test "reports are due from the hour, at every interval, before 1970 too" {
  site = site_with(intervals[each(0..intervals.size)])
  hour = each(noon(), noon() + 1h, Moment.epoch() - 1h, noon() + 24h * 365_000)
  history = history_of([(0, :wet)], hour)
  for past in -61..=61 {
    pavement = pavement_at(site, site.directions[0], history, minute_number(hour) + past)
    expect pavement == if 0 <= past < site.pavement_minutes { some(Pavement.wet) } else { none }
  }
}

type IntervalIndex = Int where 0 <= it < 12
type Age = Int where 0 <= it < 65

// There are 65 minutes up to noon. The stations report when they're due, and in a few other
// minutes.
data Morning { scenes: [Scene; 13], interval: IntervalIndex, extras: [Age?; 8] }

fn Morning.site(self) -> Site {
  Site { ..@scenes[0].site(), pavement_minutes: intervals[@interval] }
}

fn Morning.is_due(self, age: Int) -> Bool { age % intervals[@interval] == 0 }

// The latest minute is first.
fn Morning.reported(self) -> List<Minute> {
  var minutes = @scenes.flat_map(scene => scene.minutes())
  for age, edit minute in minutes {
    if not @is_due(age) and not @extras.has(Age.of(age)) { minute.pavements = [none; 2] }
  }

  minutes
}

// Lives through the minutes in order, and copies each one's pavement into the next, unless that has
// a report or is due one.
fn Morning.filled_in(self) -> List<Minute> {
  var minutes = @reported()
  for age in reverse 0..minutes.size - 1 {
    if @is_due(age) { continue }
    for way in 0..2 {
      minutes[age].pavements[way] = minutes[age].pavements[way] else minutes[age + 1].pavements[way]
    }
  }

  minutes
}

test "advice and replays are as if the rows had been copied into the minutes between" (
  morning: Morning,
  age: Age,
) {
  scene = morning.scenes[0]
  reported = scene.history(morning.reported())
  filled_in = scene.history(morning.filled_in())
  at = noon() - 1m * age
  expect advise(morning.site(), reported, scene.restrictions(), at).directions
    == advise(scene.site(), filled_in, scene.restrictions(), at).directions
  expect replay(morning.site(), reported, scene.restrictions(), at, noon())
    == replay(scene.site(), filled_in, scene.restrictions(), at, noon())
}
