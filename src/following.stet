// What one class is told in each minute, if the advice is always followed.
import ./advice { Action, ClassAdvice, choose_action }
import ./evidence { Evidence }
import ./history { History, MinuteNumber }
import ./rules { Readings, readings_at }
import ./site { Direction, Site }
import ./vehicles { Class }
import ./window { Window }

part proofs/following

// One class's part of a replay, in one direction. It starts from `first_advice`, which is the
// class's ordinary advice for the minute `first`.
pub data Course {
  site: read Site,
  direction: read Direction,
  history: read History,
  class: read Class,
  first: MinuteNumber,
  first_advice: read ClassAdvice,
}

pub spec fn Course.readings(self, minute: MinuteNumber) -> Readings {
  // A claim's numbers have no limit, but a history can only be asked about a minute that fits in
  // 64 bits. Every real minute does.
  if not (Int.min_value() <= minute <= Int.max_value()) {
    return Readings { samples: [], pavement: none }
  }

  readings_at(@site, @direction, @history, minute)
}

// What the class is told at `now`. faithfulness.stet proves that ordinary advice says the same.
pub spec fn Course.action(self, now: MinuteNumber) -> Action {
  decreases now - @first

  if now <= @first { return @first_advice.action }
  @action_after(@action(now - 1), now)
}

pub spec fn Course.actions(self, last: MinuteNumber) -> List<Action> {
  range_list(@first, last + 1).map(now => @action(now))
}

spec fn Course.action_after(self, previous: Action, now: MinuteNumber) -> Action {
  oldest = now - @site.calm_minutes + 1
  if previous is :close | :stay_closed {
    is_calm = every minute in oldest..=now { @readings(minute).are_calm(@site, @class) }
    return if is_calm { :reopen } else { :stay_closed }
  }

  if @is_windy(now) { return :close }
  is_clear = every minute in oldest..=now { @readings(minute).are_clear(@site, @class) }
  if is_clear { :stay_open } else { :stay_open_unconfirmed }
}

// Whether one of the `calm_minutes` minutes up to `now` would close the class.
pub spec fn Course.is_windy(self, now: MinuteNumber) -> Bool {
  any minute in now - @site.calm_minutes + 1..=now { @readings(minute).are_windy(@site, @class) }
}

pub spec fn Course.starts_safely(self) -> Bool {
  @first_advice.action is :close | :stay_closed or not @is_windy(@first)
}

// Whether the evidence gives the verdicts that the minute's readings call for.
pub spec fn Course.shows(self, evidence: Evidence, minute: MinuteNumber) -> Bool {
  readings = @readings(minute)
  evidence.closes(@class, @site.quorum) == readings.are_windy(@site, @class)
    and evidence.is_calm(@class, @site.quorum) == readings.are_calm(@site, @class)
    and evidence.is_clear(@class, @site.quorum) == readings.are_clear(@site, @class)
}

// Whether this is the window that ends at the first minute.
pub spec fn Course.starts_with(self, window: Window) -> Bool {
  window.quorum == @site.quorum
    and window.minutes.size == @site.calm_minutes
    and every age, minute in window.minutes { @shows(minute, @first - age) }
}

// Returns an action for each of `minutes`, which are oldest first. The first of them is the latest
// in `window`, and is the course's first.
//
// This keeps two counts in place of a window, so that a minute's work doesn't grow with
// `calm_minutes`. It needn't look at the other classes, since advice that's followed lists every
// class that's held.
pub fn follow(course: Course, window: Window, minutes: [Evidence]) -> List<Action> {
  spec first = course.first
  proved require course.starts_safely() and course.starts_with(window)
  proved require every offset, minute in minutes { course.shows(minute, first + offset) }

  claim result.size == max(minutes.size, 1)
  claim every offset, action in result { action == course.action(first + offset) }

  class = course.class
  var actions: List<Action> = [course.first_advice.action]
  var calm = window.calm_run(class), clear = window.clear_run(class)
  for offset in 1..minutes.size {
    // The actions so far are the course's.
    invariant every done, action in actions { action == course.action(first + done) }

    // `calm` is the run of calm minutes so far, or enough of it to fill a window.
    invariant course.counts_calm(calm, first + offset - 1)

    // `clear` is the same for minutes that leave no doubt.
    invariant course.counts_clear(clear, first + offset - 1)

    proof open_class_had_no_wind(course, first + offset - 1)
    minute = minutes[offset]
    calm = if minute.is_calm(class, window.quorum) { calm + 1 } else { 0 }
    clear = if minute.is_clear(class, window.quorum) { clear + 1 } else { 0 }

    // If the class was open a minute ago, none of the window's earlier minutes closes it.
    was_barred = actions[offset - 1].is_barred
    is_barred = if was_barred {
      calm < window.minutes.size
    } else {
      minute.closes(class, window.quorum)
    }

    actions.push(choose_action(was_barred, is_barred, is_confirmed: clear >= window.minutes.size))
  }

  actions
}
