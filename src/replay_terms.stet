// The terms in which replaying.stet makes its claims. Nothing here is built.
part of replaying

// The course of a class, which starts from its direction's ordinary advice for the minute `first`.
internal spec fn class_course(
  site: Site,
  direction: Direction,
  history: History,
  advice: DirectionAdvice,
  first: MinuteNumber,
  rank: Size,
) -> Course {
  require rank < site.classes.size and rank < advice.classes.size

  class = site.classes[rank]
  Course { site, direction, history, class, first, first_advice: advice.classes[rank] }
}

// The same for the site's direction at `index`, from the whole advice for `since`.
spec fn course_of(
  site: Site,
  history: History,
  advice: Advice,
  since: Moment,
  index: Int,
  rank: Int,
) -> Course? {
  Course {
    site,
    direction: try site.directions.get(index),
    history,
    class: try site.classes.get(rank),
    first: minute_number(since),
    first_advice: try (try advice.directions.get(index)).classes.get(rank),
  }
}

// Whether these are the course's minutes, from its first on. `Change.is_at` explains the bounds.
spec fn is_evidence_for(minutes: [Evidence], course: Course) -> Bool {
  course.first - (course.site.calm_minutes - 1) >= Int.min_value()
    and course.first + minutes.size - 1 <= Int.max_value()
    and (every offset, minute in minutes { course.shows(minute, course.first + offset) })
    and every offset, minute in minutes {
      reflects(minute, course.site, course.readings(course.first + offset))
    }
}

// Whether this is what the course's class is told at `now`, with the cause for it.
internal spec fn Change.is_at(self, course: Course, now: MinuteNumber) -> Bool {
  opaque

  // A claim's numbers have no limit, but `minute_time` and `is_latest` are only defined for minutes
  // that fit in 64 bits. Every real minute does.
  if now - (course.site.calm_minutes - 1) < Int.min_value() or now > Int.max_value() {
    return false
  }

  @at == minute_time(now)
    and @direction == course.direction.name
    and @class == course.class.name
    and @action is :close | :reopen
    and @action == course.action(now)
    and if now == course.first {
      @cause == course.first_advice.cause
    } else if @action is :close {
      @cause is some(:reading(cited))
        and cited.is_latest(
          :heeded, course.site, course.direction, course.history, now, course.class,
        )
    } else {
      @cause is none
    }
}

spec fn Change.is_on(self, course: Course, last: MinuteNumber) -> Bool {
  opaque

  any now in course.first..=last { @is_at(course, now) }
}

spec fn Change.is_advised(
  self,
  site: Site,
  history: History,
  advice: Advice,
  since: Moment,
  last: MinuteNumber,
) -> Bool {
  opaque

  any index in 0..site.directions.size {
    any rank in 0..site.classes.size {
      course_of(site, history, advice, since, index, rank) is some(course) and @is_on(course, last)
    }
  }
}

spec fn lists_every_change(changes: [Change], course: Course, last: MinuteNumber) -> Bool {
  every now in course.first..=last {
    if course.action(now) is :close | :reopen {
      any change in changes { change.is_at(course, now) }
    }
  }
}

spec fn ClassReplay.follows(self, course: Course, last: MinuteNumber) -> Bool {
  @name == course.class.name
    and lists_every_change(@changes, course, last)
    and (every change in @changes { change.is_on(course, last) })
    and @totals.describe(course, last)
    and @ends_barred == course.action(last).is_barred
}

spec fn covers(changes: [Change], totals: [Totals], course: Course?, last: MinuteNumber) -> Bool {
  opaque

  course is some(known)
    and lists_every_change(changes, known, last)
    and any sum in totals { sum.describe(known, last) }
}
