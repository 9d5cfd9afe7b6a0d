// Adds up a class's minutes in a replay, and says whether the weather or the equipment barred it.
import ./advice { Action }
import ./evidence { Evidence, Quorum }
import ./vehicles { Class }

// All but `closures` are counts of minutes.
pub data Totals {
  direction: Text,
  class: Text,
  closures: Int,
  barred: Int,
  // Each barred minute is counted in one of these three.
  wind: Int,
  gap: Int,
  waiting: Int,
  // The longest unbroken run of barred minutes.
  longest: Int,
  unconfirmed: Int,
}

// `actions` has what the class was told in each of `minutes`.
pub fn add_up(
  direction: Str,
  class: Class,
  quorum: Quorum,
  actions: [Action],
  minutes: [Evidence],
) -> Totals {
  reasons = List.filled_by(actions.size, offset => {
    if actions[offset].is_barred { some(why_barred(minutes[offset], class, quorum)) } else { none }
  })

  Totals {
    direction,
    class: class.name,
    closures: actions.count(action => action is :close),
    barred: actions.count(action => action.is_barred),
    wind: reasons.count(reason => reason == :wind),
    gap: reasons.count(reason => reason == :gap),
    waiting: reasons.count(reason => reason == :waiting),
    longest: longest_barred(actions),
    unconfirmed: actions.count(action => action is :stay_open_unconfirmed),
  }
}

type Reason = wind | gap | waiting

fn why_barred(minute: Evidence, class: Class, quorum: Quorum) -> Reason {
  // Here alone unknown pavement is taken as dry, so that a lost report isn't blamed on the wind.
  limit = class.limits(minute.pavement else :dry).reopen
  is_windy = minute.sensors.any(sensor => {
    counted = if sensor is :outvoted(wind) { some(wind) } else { minute.heeded(sensor, quorum) }
    counted is some(wind) and not wind.is_below(limit)
  })

  if is_windy { :wind } else if minute.is_complete(quorum) { :waiting } else { :gap }
}

fn longest_barred(actions: [Action]) -> Int {
  var longest = 0, run = 0
  for action in actions {
    run = if action.is_barred { run + 1 } else { 0 }
    longest = max(longest, run)
  }

  longest
}
