// Why a class is told to close.
import ./evidence { Evidence, Quorum }
import ./history { MinuteNumber, minute_time }
import ./vehicles { Class, Pavement }
import ./wind { Wind }
import ./window { Window }

pub type Cause =
  | reading(CitedReading)
  // No reading would close the class if it weren't held. This is the least vulnerable listed class.
  | held_by(class: Text)

// A reading that reached a class's closing limit for its minute's pavement.
pub data CitedReading {
  at: Moment,
  sensor: Text,
  crosswind: Wind,
  pavement: Pavement?,
  limit: Wind,
}

// Returns the cause for a class that's told to close. The window ends at `now`, and `sensors` has
// the names of its sensors.
pub fn cause_of_closing(
  classes: [Class],
  rank: Size,
  in_force: [Text],
  window: Window,
  sensors: [Text],
  now: MinuteNumber,
) -> Cause? {
  if cite_latest(classes[rank], window, sensors, now) is some(cited) { return :reading(cited) }
  holder = try classes.find_last_where(class => in_force.has(class.name))
  :held_by(classes[holder].name)
}

fn cite_latest(class: Class, window: Window, sensors: [Text], now: MinuteNumber) -> CitedReading? {
  for age, minute in window.minutes {
    if cite(class, minute, window.quorum, sensors, now - age) is some(cited) { return cited }
  }

  none
}

// Chooses among the readings of one minute that reached the class's closing limit.
pub fn cite(
  class: Class,
  evidence: Evidence,
  quorum: Quorum,
  sensors: [Text],
  minute: MinuteNumber,
) -> CitedReading? {
  limit = class.limits(evidence.pavement).close
  winds = evidence.sensors.map(sensor => evidence.heeded(sensor, quorum))
  (index, crosswind) = try gustiest_at_limit(winds, limit)
  CitedReading {
    at: minute_time(minute),
    sensor: sensors[index],
    crosswind,
    pavement: evidence.pavement,
    limit,
  }
}

// Of the winds that reached the limit, returns the first with the highest gust, and its position.
fn gustiest_at_limit(winds: [Wind?], limit: Wind) -> (Size, Wind)? {
  var best: (Size, Wind)? = none
  for index, candidate in winds {
    wind = candidate else continue
    if wind.is_below(limit) { continue }
    if best is some((_, top)) and top.gust >= wind.gust { continue }
    best = (index, wind)
  }

  best
}
