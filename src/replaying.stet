// Replays a stretch of readings, with each minute's advice followed in the next.
import json { Json }
import ./advice { Action, ClassAdvice, DirectionAdvice, Restrictions, advise }
import ./cause { Cause, cite }
import ./evidence { Evidence }
import ./following { follow }
import ./history { History, MinuteNumber, minute_number, minute_time }
import ./observing { evidence_at, observe }
import ./site { Direction, Site }
import ./totals { Totals, add_up }
import ./vehicles { Class }

const max_minutes = 366 * 24 * 60

pub table BadSpan | message: LogLine {
  backward        | "the replay's first minute is after its last"
  too_long        | "the replay has more than 527,040 minutes (366 days)"
}

pub BadSpan is Shown {
  fn text(self) -> LogLine { @message }
}

// The first minute is `since`, and the last is `at`.
pub data Replay {
  since: Moment,
  at: Moment,
  // Readings from after `at` are ignored.
  later_readings: Int,
  // In order of time, and then in the site's order of directions and classes.
  changes: List<Change>,
  // For every direction and class, in the site's order.
  totals: List<Totals>,
  // What's barred after the last minute's advice.
  restrictions: Restrictions,
}

pub Replay is Json

// The action is `close`, with a cause, or `reopen`, with none.
pub data Change { at: Moment, direction: Text, class: Text, action: Action, cause: Cause? }

// Replays the minutes from the last whole one at or before `since` to the last at or before `at`.
// The restrictions are those in force going into the first.
pub fn replay(
  site: Site,
  history: History,
  restrictions: Restrictions,
  since: Moment,
  at: Moment,
) -> Replay {
  first = minute_number(since)
  last = minute_number(at)
  if first > last { fail BadSpan.backward }
  if last - first >= max_minutes { fail BadSpan.too_long }

  opening = advise(site, history, restrictions, since)
  var changes = List<Change>(), totals = List<Totals>(), at_the_end: Restrictions = Map()
  for index, direction in site.directions {
    classes = replay_direction(site, direction, history, opening.directions[index], first, last)
    at_the_end[direction.name] =
      classes.filter_map(class => if class.ends_barred { class.name } else { none })
    changes += classes.flat_map(class => class.changes)
    totals += classes.map(class => class.totals)
  }

  Replay {
    since: opening.at,
    at: at.round_down(1m),
    later_readings: history.count_after(last),
    changes: changes.sorted_by(change => change.at),  // The sort is stable.
    totals,
    restrictions: at_the_end,
  }
}

data ClassReplay { name: Text, changes: List<Change>, totals: Totals, ends_barred: Bool }

// `opening` is the ordinary advice for the first minute.
fn replay_direction(
  site: Site,
  direction: Direction,
  history: History,
  opening: DirectionAdvice,
  first: MinuteNumber,
  last: MinuteNumber,
) -> List<ClassReplay> {
  window = observe(site, direction, history, first)
  minutes = List.filled_by(
    last - first + 1,
    offset => evidence_at(site, direction, history, first + offset),
  )
  List.filled_by(site.classes.size, rank => {
    class = site.classes[rank]
    actions = follow(class, opening.classes[rank].action, window, minutes)
    ClassReplay {
      name: class.name,
      changes: list_changes(site, direction, class, opening.classes[rank], actions, minutes, first),
      totals: add_up(direction.name, class, site.quorum, actions, minutes),
      ends_barred: actions[last - first].is_barred,
    }
  })
}

// `actions` and `minutes` both start at `first`.
fn list_changes(
  site: Site,
  direction: Direction,
  class: Class,
  opening: ClassAdvice,
  actions: [Action],
  minutes: [Evidence],
  first: MinuteNumber,
) -> List<Change> {
  var changes = List<Change>()
  for offset, action in actions {
    if action is not :close | :reopen { continue }

    // After the first minute, a class only closes on a reading from that very minute.
    now = first + offset
    cause = if offset == 0 {
      opening.cause
    } else {
      cite(:heeded, class, minutes[offset], site.quorum, direction.sensors, now)
        .map(cited => Cause.reading(cited))
    }

    changes.push(Change {
      at: minute_time(now),
      direction: direction.name,
      class: class.name,
      action,
      cause,
    })
  }

  changes
}
