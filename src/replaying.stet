// Replays a stretch of readings, with each minute's advice followed in the next.
import json { Json }
import ./advice {
  Action, Advice, ClassAdvice, DirectionAdvice, Restrictions, advise, advise_direction,
  names_are_known,
}
import ./cause { Cause, cite }
import ./evidence { Evidence }
import ./following { Course, follow, later_change_is_of_its_minute }
import ./history { History, MinuteNumber, minute_number, minute_time }
import ./observing { evidence_at, observe, reflects }
import ./site { Direction, Site }
import ./totals { Totals, add_up }
import ./vehicles { Class }

part replay_terms, proofs/replaying

const max_minutes = 366 * 24 * 60

pub table BadSpan | message: LogLine {
  backward        | "the replay's first minute is after its last"
  too_long        | "the replay has more than 527,040 minutes (366 days)"
}

pub BadSpan is Shown {
  fn text(self) -> LogLine { @message }
}

// The first minute is `since`, and the last is `at`.
pub data Replay {
  since: Moment,
  at: Moment,
  // Readings from after `at` are ignored.
  later_readings: Int,
  // In order of time, and then in the site's order of directions and classes.
  changes: List<Change>,
  // For every direction and class, in the site's order.
  totals: List<Totals>,
  // What's barred after the last minute's advice.
  restrictions: Restrictions,
}

pub Replay is Json

// The action is `close`, with a cause, or `reopen`, with none.
pub data Change { at: Moment, direction: Text, class: Text, action: Action, cause: Cause? }

// Replays the minutes from the last whole one at or before `since` to the last at or before `at`.
// The restrictions are those in force going into the first.
pub fn replay(
  site: Site,
  history: History,
  restrictions: Restrictions,
  since: Moment,
  at: Moment,
) -> Replay {
  // It's refused just for a bad span, or when ordinary advice would be.
  spec end = minute_number(at)
  claim succeeds
    == (0 <= end - minute_number(since) < 527_040
      and names_are_known(site, history, restrictions)
      and every direction in site.directions { restrictions.has(direction.name) })

  // Every class of every direction has all its changes and its totals, and there's no other change.
  claim if succeeds {
    if advise(site, history, restrictions, since) returns advice {
      every index in 0..site.directions.size {
        every rank in 0..site.classes.size {
          covers(
            result.changes,
            result.totals,
            course_of(site, history, advice, since, index, rank),
            end,
          )
        }
      }
    }
  }

  claim if succeeds {
    if advise(site, history, restrictions, since) returns advice {
      every change in result.changes { change.is_advised(site, history, advice, since, end) }
    }
  }

  claim if succeeds {
    every sum in result.totals { sum.wind + sum.gap + sum.waiting == sum.barred }
  }

  first = minute_number(since)
  last = minute_number(at)
  if first > last { fail BadSpan.backward }
  if last - first >= max_minutes { fail BadSpan.too_long }

  opening = advise(site, history, restrictions, since)
  var changes = List<Change>(), totals = List<Totals>(), at_the_end: Restrictions = Map()
  for index, direction in site.directions {
    invariant every done in 0..index {
      every rank in 0..site.classes.size {
        covers(changes, totals, course_of(site, history, opening, since, done, rank), last)
      }
    }

    proof advice_starts_safely(
      site,
      direction,
      history,
      restrictions.get(direction.name) else [],
      first,
    )
    classes = replay_direction(site, direction, history, opening.directions[index], first, last)
    at_the_end[direction.name] =
      classes.filter_map(class => if class.ends_barred { class.name } else { none })
    proof one_more_direction(site, history, opening, since, last, index, changes, totals, classes)
    changes += classes.flat_map(class => class.changes)
    totals += classes.map(class => class.totals)
  }

  spec unsorted = changes
  changes.sort_by(change => change.at)  // It's stable, so each minute keeps the site's order.
  proof more_still_covers(unsorted, totals, changes, totals, last)
  Replay {
    since: opening.at,
    at: at.round_down(1m),
    later_readings: history.count_after(last),
    changes,
    totals,
    restrictions: at_the_end,
  }
}

data ClassReplay { name: Text, changes: List<Change>, totals: Totals, ends_barred: Bool }

// `opening` is the ordinary advice for the first minute.
fn replay_direction(
  site: Site,
  direction: Direction,
  history: History,
  opening: DirectionAdvice,
  first: MinuteNumber,
  last: MinuteNumber,
) -> List<ClassReplay> {
  proved require first <= last and opening.classes.size == site.classes.size
  proved require every rank, class in site.classes {
    Course {
      site,
      direction,
      history,
      class,
      first,
      opening: opening.classes[rank],
    }.starts_safely()
  }

  claim result.size == site.classes.size
  claim every rank, class in site.classes {
    result[rank].follows(
      Course { site, direction, history, class, first, opening: opening.classes[rank] },
      last,
    )
  }

  window = observe(site, direction, history, first)
  minutes = List.filled_by(
    last - first + 1,
    offset => evidence_at(site, direction, history, first + offset),
  )
  var classes = List<ClassReplay>()
  for rank, class in site.classes {
    invariant classes.size == rank
    invariant every done, replayed in classes {
      replayed.follows(
        Course {
          site,
          direction,
          history,
          class: site.classes[done],
          first,
          opening: opening.classes[done],
        },
        last,
      )
    }

    advised = opening.classes[rank]
    course: ProofOnly<Course> =
      proof_only(Course { site, direction, history, class, first, opening: advised })
    actions = follow(class, advised.action, window, minutes, course)
    prove actions == course.actions(last)
    classes.push(ClassReplay {
      name: class.name,
      changes: list_changes(site, direction, class, advised, actions, minutes, first, course),
      totals: add_up(direction.name, class, site.quorum, actions, minutes),
      ends_barred: actions[last - first].is_barred,
    })
  }

  classes
}

// `actions` and `minutes` both start at `first`.
fn list_changes(
  site: Site,
  direction: Direction,
  class: Class,
  opening: ClassAdvice,
  actions: [Action],
  minutes: [Evidence],
  first: MinuteNumber,
  course: ProofOnly<Course>,
) -> List<Change> {
  proved require identical(course, Course {
    site,
    direction,
    history: course.history,
    class,
    first,
    opening,
  })

  proved require course.starts_safely() and first - (site.calm_minutes - 1) >= Int.min_value()
  proved require first + actions.size - 1 <= Int.max_value() and actions.size == minutes.size
  proved require every offset, action in actions { action == course.action(first + offset) }
  proved require every offset, minute in minutes {
    reflects(minute, site, course.readings(first + offset))
  }

  claim lists_every_change(result, course, first + actions.size - 1)
  claim every change in result { change.is_on(course, first + actions.size - 1) }

  var changes = List<Change>()
  for offset, action in actions {
    invariant lists_every_change(changes, course, first + offset - 1)
    invariant every change in changes { change.is_on(course, first + actions.size - 1) }

    if action is not :close | :reopen { continue }

    // After the first minute, a class only closes on a reading from that very minute.
    now = first + offset
    cause = if offset == 0 {
      opening.cause
    } else {
      cite(:heeded, class, minutes[offset], site.quorum, direction.sensors, now)
        .map(cited => Cause.reading(cited))
    }

    change = Change {
      at: minute_time(now),
      direction: direction.name,
      class: class.name,
      action,
      cause,
    }

    prove change.is_at(course, now) by {
      if offset > 0 { later_change_is_of_its_minute(course, now) }
    }

    prove change.is_on(course, first + actions.size - 1)
    proof one_more_change(changes, change, course, now)
    changes.push(change)
  }

  changes
}
