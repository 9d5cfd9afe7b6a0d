// Lemmas for the claims in following.stet.
part of following

// Whether that many minutes up to `now` were calm, and no more unless they already fill a window.
spec fn Course.counts_calm(self, count: Int, now: MinuteNumber) -> Bool {
  count >= 0
    and (every minute in now - count + 1..=now { @readings(minute).are_calm(@site, @class) })
    and (count >= @site.calm_minutes or not @readings(now - count).are_calm(@site, @class))
}

spec fn Course.counts_clear(self, count: Int, now: MinuteNumber) -> Bool {
  count >= 0
    and (every minute in now - count + 1..=now { @readings(minute).are_clear(@site, @class) })
    and (count >= @site.calm_minutes or not @readings(now - count).are_clear(@site, @class))
}

proof fn open_class_had_no_wind(course: Course, now: MinuteNumber) {
  require course.starts_safely() and now >= course.first

  claim course.action(now) is :close | :stay_closed or not course.is_windy(now)
}

pub proof fn later_change_is_of_its_minute(course: Course, now: MinuteNumber) {
  require course.starts_safely() and now > course.first and course.action(now) is :close | :reopen

  claim (course.action(now) is :close) == course.readings(now).are_windy(course.site, course.class)

  open_class_had_no_wind(course, now - 1)
}
