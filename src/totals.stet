// Adds up a class's minutes in a replay, and says whether the weather or the equipment barred it.
import ./advice { Action }
import ./evidence { Evidence, Quorum }
import ./following { Course }
import ./observing { reflects, verdict_follows_readings }
import ./rules { Readings, limits_on, reaches }
import ./site { Site }
import ./vehicles { Class }

// All but `closures` are counts of minutes.
pub data Totals {
  direction: Text,
  class: Text,
  closures: Int,
  barred: Int,
  // Each barred minute is counted in one of these three.
  wind: Int,
  gap: Int,
  waiting: Int,
  // The longest unbroken run of barred minutes.
  longest: Int,
  unconfirmed: Int,
}

// Whether these count the course's actions up to `last`, and each barred minute exactly once.
internal spec fn Totals.describe(self, course: Course, last: Int) -> Bool {
  opaque

  actions = course.actions(last)
  @direction == course.direction.name
    and @class == course.class.name
    and @closures == actions.count(action => action is :close)
    and @barred == actions.count(action => action is :close | :stay_closed)
    and @unconfirmed == actions.count(action => action is :stay_open_unconfirmed)
    and @wind + @gap + @waiting == @barred
}

// `actions` has what the class was told in each of `minutes`.
pub fn add_up(
  direction: Str,
  class: Class,
  quorum: Quorum,
  actions: [Action],
  minutes: [Evidence],
) -> Totals {
  // Each barred minute is counted exactly once.
  claim result.wind + result.gap + result.waiting == result.barred
  claim result.barred == actions.count(action => action is :close | :stay_closed)

  reasons = List.filled_by(actions.size, offset => {
    if actions[offset].is_barred { some(why_barred(minutes[offset], class, quorum)) } else { none }
  })

  Totals {
    direction,
    class: class.name,
    closures: actions.count(action => action is :close),
    barred: actions.count(action => action.is_barred),
    wind: reasons.count(reason => reason == :wind),
    gap: reasons.count(reason => reason == :gap),
    waiting: reasons.count(reason => reason == :waiting),
    longest: longest_barred(actions),
    unconfirmed: actions.count(action => action is :stay_open_unconfirmed),
  }
}

type Reason = wind | gap | waiting

spec fn first_that_fits(site: Site, class: Class, readings: Readings) -> Reason {
  limits = if readings.pavement is none { class.dry } else { limits_on(class, readings.pavement) }
  is_windy = any sample in readings.samples {
    (readings.heeds(site, sample) or sample is :exposed(_)) and reaches(sample, limits.reopen)
  }

  if is_windy { :wind } else if not readings.are_calm(site, class) { :gap } else { :waiting }
}

fn why_barred(minute: Evidence, class: Class, quorum: Quorum) -> Reason {
  claim every site: Site, readings: Readings {
    if site.quorum == quorum and reflects(minute, site, readings) {
      result == first_that_fits(site, class, readings)
    }
  } by {
    verdict_follows_readings(minute, site, readings, class)
  }

  // Here alone unknown pavement is taken as dry, so that a lost report isn't blamed on the wind.
  limit = class.limits(minute.pavement else :dry).reopen
  is_windy = minute.sensors.any(sensor => {
    counted = if sensor is :outvoted(wind) { some(wind) } else { minute.heeded(sensor, quorum) }
    counted is some(wind) and not wind.is_below(limit)
  })

  if is_windy { :wind } else if minute.is_complete(quorum) { :waiting } else { :gap }
}

fn longest_barred(actions: [Action]) -> Int {
  var longest = 0, run = 0
  for action in actions {
    run = if action.is_barred { run + 1 } else { 0 }
    longest = max(longest, run)
  }

  longest
}
