// Replays a stretch of readings, with each minute's advice followed in the next.
import json { Json }
import ./advice {
  Action, Advice, DirectionAdvice, Restrictions, advise, advise_direction, names_are_known,
}
import ./cause { Cause, cite }
import ./evidence { Evidence }
import ./following { Course, follow, later_change_is_of_its_minute }
import ./history { History, MinuteNumber, minute_number, minute_time }
import ./observing { evidence_at, observe, reflects }
import ./site { Direction, Site }
import ./totals { Totals, add_up }
import ./window { Window }

part replay_terms, proofs/replaying

const max_minutes = 366 * 24 * 60

pub table BadSpan | message: LogLine {
  backward        | "the replay's first minute is after its last"
  too_long        | "the replay has more than 527,040 minutes (366 days)"
}

pub BadSpan is Shown {
  fn text(self) -> LogLine { @message }
}

// The first minute is `since`, and the last is `at`.
pub data Replay {
  since: Moment,
  at: Moment,
  // Readings from after `at` are ignored.
  later_readings: Int,
  // In order of time, and then in the site's order of directions and classes.
  changes: List<Change>,
  // For every direction and class, in the site's order.
  totals: List<Totals>,
  // What's barred after the last minute's advice.
  restrictions: Restrictions,
}

pub Replay is Json

// The action is `close`, with a cause, or `reopen`, with none.
pub data Change { at: Moment, direction: Text, class: Text, action: Action, cause: Cause? }

// Replays the minutes from the last whole one at or before `since` to the last at or before `at`.
// The restrictions are those in force going into the first.
pub fn replay(
  site: Site,
  history: History,
  restrictions: Restrictions,
  since: Moment,
  at: Moment,
) -> Replay {
  // It's refused just for a bad span, or when ordinary advice would be.
  claim succeeds
    == (0 <= minute_number(at) - minute_number(since) < 527_040
      and names_are_known(site, history, restrictions)
      and every direction in site.directions { restrictions.has(direction.name) })

  // Every class of every direction has all its changes and its totals, and there's no other change.
  claim if succeeds {
    if advise(site, history, restrictions, since) returns advice {
      every index in 0..site.directions.size {
        every rank in 0..site.classes.size {
          covers(
            result.changes,
            result.totals,
            course_of(site, history, advice, since, index, rank),
            minute_number(at),
          )
        }
      }
    }
  }

  claim if succeeds {
    if advise(site, history, restrictions, since) returns advice {
      every change in result.changes {
        change.is_advised(site, history, advice, since, minute_number(at))
      }
    }
  }

  claim if succeeds {
    every sum in result.totals { sum.wind + sum.gap + sum.waiting == sum.barred }
  }

  first = minute_number(since)
  last = minute_number(at)
  if first > last { fail BadSpan.backward }
  if last - first >= max_minutes { fail BadSpan.too_long }

  advice = advise(site, history, restrictions, since)
  var changes = List<Change>(), totals = List<Totals>(), at_the_end: Restrictions = Map()
  for index, direction in site.directions {
    invariant every done in 0..index {
      every rank in 0..site.classes.size {
        covers(changes, totals, course_of(site, history, advice, since, done, rank), last)
      }
    }

    proof advice_starts_safely(
      site,
      direction,
      history,
      restrictions.get(direction.name) else [],
      first,
    )
    classes = replay_direction(site, direction, history, advice.directions[index], first, last)
    at_the_end[direction.name] =
      classes.filter_map(class => if class.ends_barred { class.name } else { none })
    proof one_more_direction(site, history, advice, since, last, index, changes, totals, classes)
    changes += classes.flat_map(class => class.changes)
    totals += classes.map(class => class.totals)
  }

  spec unsorted = changes
  changes.sort_by(change => change.at)  // It's stable, so each minute keeps the site's order.
  proof more_still_covers(unsorted, totals, changes, totals, last)
  Replay {
    since: advice.at,
    at: at.round_down(1m),
    later_readings: history.count_after(last),
    changes,
    totals,
    restrictions: at_the_end,
  }
}

data ClassReplay { name: Text, changes: List<Change>, totals: Totals, ends_barred: Bool }

// `advice` is the ordinary advice for the first minute.
fn replay_direction(
  site: Site,
  direction: Direction,
  history: History,
  advice: DirectionAdvice,
  first: MinuteNumber,
  last: MinuteNumber,
) -> List<ClassReplay> {
  proved require first <= last and advice.classes.size == site.classes.size
  proved require every rank in 0..site.classes.size {
    class_course(site, direction, history, advice, first, rank).starts_safely()
  }

  claim result.size == site.classes.size
  claim every rank, replayed in result {
    replayed.follows(class_course(site, direction, history, advice, first, rank), last)
  }

  window = observe(site, direction, history, first)
  minutes = List.filled_by(
    last - first + 1,
    offset => evidence_at(site, direction, history, first + offset),
  )
  List.filled_by(site.classes.size, rank => {
    class = site.classes[rank]
    course = Course { site, direction, history, class, first, first_advice: advice.classes[rank] }
    replay_class(course, window, minutes)
  })
}

// `window` ends at the course's first minute, and `minutes` start there.
fn replay_class(course: Course, window: Window, minutes: [Evidence]) -> ClassReplay {
  spec last = course.first + minutes.size - 1
  proved require course.starts_safely() and minutes.size > 0
  proved require course.starts_with(window) and is_evidence_for(minutes, course)

  claim result.follows(course, last)

  actions = follow(course, window, minutes)
  ClassReplay {
    name: course.class.name,
    changes: list_changes(course, actions, minutes),
    totals: add_up(course.direction.name, course.class, course.site.quorum, actions, minutes),
    ends_barred: actions[actions.size - 1].is_barred,
  }
}

// `actions` and `minutes` both start at the course's first minute.
fn list_changes(course: Course, actions: [Action], minutes: [Evidence]) -> List<Change> {
  spec last = course.first + actions.size - 1
  proved require course.starts_safely() and is_evidence_for(minutes, course)
  proved require actions.size == minutes.size
  proved require every offset, action in actions { action == course.action(course.first + offset) }

  claim lists_every_change(result, course, last)
  claim every change in result { change.is_on(course, last) }

  var changes = List<Change>()
  for offset, action in actions {
    invariant lists_every_change(changes, course, course.first + offset - 1)
    invariant every change in changes { change.is_on(course, last) }

    if action is not :close | :reopen { continue }

    // After the first minute, a class only closes on a reading from that very minute.
    now = course.first + offset
    cause = if offset == 0 {
      course.first_advice.cause
    } else {
      cite(
        :heeded,
        course.class,
        minutes[offset],
        course.site.quorum,
        course.direction.sensors,
        now,
      ).map(cited => Cause.reading(cited))
    }

    change = Change {
      at: minute_time(now),
      direction: course.direction.name,
      class: course.class.name,
      action,
      cause,
    }

    prove change.is_at(course, now) by {
      if offset > 0 { later_change_is_of_its_minute(course, now) }
    }

    prove change.is_on(course, last)
    proof one_more_change(changes, change, course, now)
    changes.push(change)
  }

  changes
}
