// Compares `replay` with asking for ordinary advice every minute, and following it.
import ./fixtures { noon }
import ./model { Scene }

fn slow_replay(
  site: Site,
  history: History,
  given: Restrictions,
  since: Moment,
  at: Moment,
) -> Replay {
  var restrictions = copy given, changes = List<Change>(), now = since
  while now <= at {
    for direction in advise(site, history, restrictions, now).directions {
      barred = direction.classes.filter(class => class.action is :close | :stay_closed)
      restrictions[direction.name] = barred.map(class => class.name)
      for class in direction.classes {
        if class.action is not :close | :reopen { continue }
        changes.push(Change {
          at: now,
          direction: direction.name,
          class: class.name,
          action: class.action,
          cause: class.cause,
        })
      }
    }

    now += 1m
  }

  later_readings = advise(site, history, given, at).later_readings
  Replay { since, at, later_readings, changes, restrictions }
}

type ShortCalm = Int where 1 <= it <= 6
type Offset = Int where 0 <= it <= 50

// There are 40 minutes of weather, and the replay may start before them and end after them.
test "a replay does just what ordinary advice would, had it been followed" (
  scenes: [Scene; 8],
  calm_minutes: ShortCalm,
  spans: [(Offset, Offset); 3],
) {
  site = Site { ..scenes[0].site(), calm_minutes }
  history = scenes[0].history(scenes.flat_map(scene => scene.minutes()))
  for index, (age, length) in [(45, 50), spans[0], spans[1], spans[2]] {
    given = scenes[index].restrictions()
    since = noon() - 1m * age
    at = since + 1m * length
    expect replay(site, history, given, since + 59s, at + 1s)
      == slow_replay(site, history, given, since, at)
  }
}
