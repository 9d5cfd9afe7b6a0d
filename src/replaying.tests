// Compares `replay` with asking for ordinary advice every minute, and following it.
import ./fixtures { noon }
import ./model/model { model_reason }
import ./model/weather { Scene }

// `reason` says why a class, by its direction's index and its rank, would be barred at some time.
fn slow_replay(
  site: Site,
  history: History,
  given: Restrictions,
  since: Moment,
  at: Moment,
  reason: fn(Moment, Size, Size) -> Text,
) -> Replay {
  var restrictions = copy given, changes = List<Change>(), now = since
  var diaries = Map<(Text, Text), List<(Action, Text)>>()
  while now <= at {
    for index, direction in advise(site, history, restrictions, now).directions {
      barred = direction.classes.filter(class => class.action is :close | :stay_closed)
      restrictions[direction.name] = barred.map(class => class.name)
      for rank, class in direction.classes {
        edit diary = diaries.get_or_insert((direction.name, class.name), [])
        diary.push((class.action, reason(now, index, rank)))
        if class.action is not :close | :reopen { continue }
        changes.push(Change {
          at: now,
          direction: direction.name,
          class: class.name,
          action: class.action,
          cause: class.cause,
        })
      }
    }

    now += 1m
  }

  later_readings = advise(site, history, given, at).later_readings
  totals = diaries.map((names, diary) => slow_totals(names.0, names.1, diary))
  Replay { since, at, later_readings, changes, totals, restrictions }
}

fn slow_totals(direction: Str, class: Str, diary: [(Action, Text)]) -> Totals {
  barred = diary.filter(((action, _)) => action is :close | :stay_closed)
  runs = diary.split_where(((action, _)) => action is not :close | :stay_closed)
  Totals {
    direction,
    class,
    closures: diary.count(((action, _)) => action is :close),
    barred: barred.size,
    wind: barred.count(((_, reason)) => reason == "wind"),
    gap: barred.count(((_, reason)) => reason == "gap"),
    waiting: barred.count(((_, reason)) => reason == "waiting"),
    longest: runs.map(run => run.size).max() else panic("a split has a part"),
    unconfirmed: diary.count(((action, _)) => action is :stay_open_unconfirmed),
  }
}

type ShortCalm = Int where 1 <= it <= 6
type Offset = Int where 0 <= it <= 50

// There are 40 minutes of weather, and the replay may start before them and end after them.
test "a replay does just what ordinary advice would, had it been followed" (
  scenes: [Scene; 8],
  calm_minutes: ShortCalm,
  spans: [(Offset, Offset); 3],
) {
  site = Site { ..scenes[0].site(), calm_minutes }
  weather = scenes.flat_map(scene => scene.minutes())
  history = scenes[0].history(weather)
  for index, (age, length) in [(45, 50), spans[0], spans[1], spans[2]] {
    given = scenes[index].restrictions()
    since = noon() - 1m * age
    at = since + 1m * length
    expected = slow_replay(site, history, given, since, at, (now, direction, rank) => {
      minute = weather.get((noon() - now).seconds() / 60) else return "gap"
      model_reason(scenes[0], minute, direction, rank)
    })

    expect replay(site, history, given, since + 59s, at + 1s) == expected
  }
}
