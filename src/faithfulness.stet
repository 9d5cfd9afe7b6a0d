// In every minute, a replay does just what ordinary advice would, had the earlier advice been
// followed. `replay` claims to report each class's `Course`, and this ties that to the advice.
import ./advice { DirectionAdvice, advise_direction }
import ./cause { CitedReading, only_one_is_latest }
import ./following { Course }
import ./history { History, MinuteNumber, minute_number }
import ./replaying { Change, class_course }
import ./rules { Readings, is_held, readings_at }
import ./site { Direction, Site }
import ./vehicles { Class }

// A course's first minute is the ordinary advice itself. In a later one, if just the classes that
// were barred a minute ago are listed, ordinary advice gives the same action and the same cause.
pub proof fn replay_matches_advice(
  site: Site,
  direction: Direction,
  history: History,
  given: [Text],
  direction_advice: DirectionAdvice,
  listed: [Text],
  since: Moment,
  at: Moment,
  rank: Size,
) {
  spec first = minute_number(since)
  spec now = minute_number(at)

  require rank < site.classes.size
    and first < now
    and direction_advice.classes.size == site.classes.size

  spec all = courses(site, direction, history, direction_advice, first)

  require every course in all {
    listed.has(course.class.name) == (course.action(now - 1) is :close | :stay_closed)
  }

  claim if advise_direction(site, direction, history, given, first) returns earliest {
    if advise_direction(site, direction, history, listed, now) returns advice {
      if earliest == direction_advice { advice.classes[rank].action == all[rank].action(now) }
    }
  }

  claim if advise_direction(site, direction, history, listed, now) returns advice {
    every change: Change {
      if change.is_at(all[rank], now) and change.action == advice.classes[rank].action {
        change.cause == advice.classes[rank].cause
      }
    }
  } by {
    only_one_is_latest(:heeded, site, direction, history, now, site.classes[rank])
  }

  // The barred classes stay in order, so a class is held just if it's listed itself.
  prove every sturdy in rank..site.classes.size {
    if direction_advice.classes[rank].action.is_barred
        or not direction_advice.classes[sturdy].action.is_barred {
      all[rank].action(now - 1).is_barred or not all[sturdy].action(now - 1).is_barred
    }
  } by {
    courses_stay_in_order(all[rank], all[sturdy], now - 1)
  }

  step_matches_advice(all[rank], listed, at, rank)
}

spec fn courses(
  site: Site,
  direction: Direction,
  history: History,
  direction_advice: DirectionAdvice,
  first: MinuteNumber,
) -> List<Course> {
  require direction_advice.classes.size == site.classes.size

  range_list(0, site.classes.size)
    .map(rank => class_course(site, direction, history, direction_advice, first, rank))
}

proof fn step_matches_advice(course: Course, listed: [Text], at: Moment, rank: Size) {
  spec now = minute_number(at)
  spec site = course.site

  require rank < site.classes.size and course.class == site.classes[rank] and course.first < now

  spec was_barred = course.action(now - 1).is_barred
  claim if advise_direction(site, course.direction, course.history, listed, now) returns advice {
    if listed.has(course.class.name) == was_barred
        and is_held(site.classes, rank, listed) == was_barred {
      advice.classes[rank].action == course.action(now)
    }
  }

  prove every age in 0..site.calm_minutes {
    course.readings(now - age) == readings_at(site, course.direction, course.history, now - age)
  }
}

proof fn courses_stay_in_order(vulnerable: Course, sturdy: Course, now: MinuteNumber) {
  require identical(sturdy, Course {
    ..vulnerable,
    class: sturdy.class,
    first_advice: sturdy.first_advice,
  })

  require vulnerable.class.is_as_vulnerable_as(sturdy.class)
  require vulnerable.first_advice.action.is_barred or not sturdy.first_advice.action.is_barred
  decreases now - vulnerable.first

  claim vulnerable.action(now).is_barred or not sturdy.action(now).is_barred

  if now <= vulnerable.first { return }
  courses_stay_in_order(vulnerable, sturdy, now - 1)

  spec site = sturdy.site
  prove every minute in now - site.calm_minutes + 1..=now {
    (vulnerable.readings(minute).are_windy(site, vulnerable.class)
        or not sturdy.readings(minute).are_windy(site, sturdy.class))
      and (sturdy.readings(minute).are_calm(site, sturdy.class)
        or not vulnerable.readings(minute).are_calm(site, vulnerable.class))
      and not (sturdy.readings(minute).are_calm(site, sturdy.class)
        and sturdy.readings(minute).are_windy(site, sturdy.class))
  } by {
    minute_keeps_order(site, sturdy.readings(minute), vulnerable.class, sturdy.class)
  }
}

proof fn minute_keeps_order(site: Site, readings: Readings, vulnerable: Class, sturdy: Class) {
  require vulnerable.is_as_vulnerable_as(sturdy)

  claim if readings.are_windy(site, sturdy) { readings.are_windy(site, vulnerable) }
  claim if readings.are_calm(site, vulnerable) { readings.are_calm(site, sturdy) }
  claim not (readings.are_calm(site, sturdy) and readings.are_windy(site, sturdy))
}
