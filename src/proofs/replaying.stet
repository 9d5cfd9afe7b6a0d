// Lemmas for the claims in replaying.stet.
part of replaying

proof fn one_more_change(changes: [Change], change: Change, course: Course, now: MinuteNumber) {
  require lists_every_change(changes, course, now - 1) and change.is_at(course, now)

  claim lists_every_change(changes + [change], course, now)
}

proof fn advice_starts_safely(
  site: Site,
  direction: Direction,
  history: History,
  in_force: [Text],
  first: MinuteNumber,
) {
  claim if advise_direction(site, direction, history, in_force, first) returns advice {
    every rank in 0..site.classes.size {
      class_course(site, direction, history, advice, first, rank).starts_safely()
    }
  }
}

proof fn more_still_covers(
  changes: [Change],
  totals: [Totals],
  more_changes: [Change],
  more_totals: [Totals],
  last: MinuteNumber,
) {
  require every change in changes { more_changes.has(change) }
  require every sum in totals { more_totals.has(sum) }

  claim every course: Course? {
    if covers(changes, totals, course, last) { covers(more_changes, more_totals, course, last) }
  }
}

proof fn one_more_direction(
  site: Site,
  history: History,
  advice: Advice,
  since: Moment,
  last: MinuteNumber,
  index: Size,
  changes: [Change],
  totals: [Totals],
  classes: [ClassReplay],
) {
  require classes.size == site.classes.size and index < site.directions.size
  require every rank, class in classes {
    course_of(site, history, advice, since, index, rank) is some(course)
      and class.follows(course, last)
  }

  spec new_changes = classes.flat_map(class => class.changes)
  spec new_totals = classes.map(class => class.totals)
  claim every course: Course? {
    if covers(changes, totals, course, last) {
      covers(changes + new_changes, totals + new_totals, course, last)
    }
  }

  claim every rank in 0..classes.size {
    covers(
      changes + new_changes,
      totals + new_totals,
      course_of(site, history, advice, since, index, rank),
      last,
    )
  } by {
    more_still_covers(
      classes[rank].changes,
      [classes[rank].totals],
      changes + new_changes,
      totals + new_totals,
      last,
    )
  }

  claim every change in new_changes { change.is_advised(site, history, advice, since, last) }
  claim every sum in new_totals { sum.wind + sum.gap + sum.waiting == sum.barred }
}
