// Why a class is told to close, or is left unconfirmed by a wind.
import ./evidence { Evidence, Quorum }
import ./history { MinuteNumber, minute_time }
import ./vehicles { Class, Pavement }
import ./wind { Wind }
import ./window { Window }

pub type Cause =
  | reading(CitedReading)
  // No reading would close the class if it weren't held. This is the least vulnerable listed class.
  | held_by(class: Text)
  // The class stays open, but is unconfirmed.
  | outvoted(CitedReading)

// A reading that reached a class's closing limit for its minute's pavement.
pub data CitedReading {
  at: Moment,
  sensor: Text,
  crosswind: Wind,
  pavement: Pavement?,
  limit: Wind,
}

// The readings to choose from: those that can close a class, or the whole ones that are outvoted.
pub type Candidates = heeded | outvoted

// Returns the cause for a class that's told to close. The window ends at `now`, and `sensors` has
// the names of its sensors.
pub fn cause_of_closing(
  classes: [Class],
  rank: Size,
  in_force: [Text],
  window: Window,
  sensors: [Text],
  now: MinuteNumber,
) -> Cause? {
  if cite_latest(:heeded, classes[rank], window, sensors, now) is some(cited) {
    return :reading(cited)
  }

  holder = try classes.find_last_where(class => in_force.has(class.name))
  :held_by(classes[holder].name)
}

// Returns the cause for a class that's unconfirmed, unless that's only for lack of evidence.
pub fn cause_of_doubt(class: Class, window: Window, sensors: [Text], now: MinuteNumber) -> Cause? {
  :outvoted(try cite_latest(:outvoted, class, window, sensors, now))
}

fn cite_latest(
  among: Candidates,
  class: Class,
  window: Window,
  sensors: [Text],
  now: MinuteNumber,
) -> CitedReading? {
  for age, minute in window.minutes {
    if cite(among, class, minute, window.quorum, sensors, now - age) is some(cited) { return cited }
  }

  none
}

// Chooses among the readings of one minute that reached the class's closing limit.
pub fn cite(
  among: Candidates,
  class: Class,
  evidence: Evidence,
  quorum: Quorum,
  sensors: [Text],
  minute: MinuteNumber,
) -> CitedReading? {
  limit = class.limits(evidence.pavement).close
  winds = evidence.sensors.map(sensor => match among {
    :heeded => evidence.heeded(sensor, quorum)
    :outvoted => if sensor is :outvoted(wind) { wind } else { none }
  })

  (index, crosswind) = try gustiest_at_limit(winds, limit)
  CitedReading {
    at: minute_time(minute),
    sensor: sensors[index],
    crosswind,
    pavement: evidence.pavement,
    limit,
  }
}

// Of the winds that reached the limit, returns the first with the highest gust, and its position.
fn gustiest_at_limit(winds: [Wind?], limit: Wind) -> (Size, Wind)? {
  var best: (Size, Wind)? = none
  for index, candidate in winds {
    wind = candidate else continue
    if wind.is_below(limit) { continue }
    if best is some((_, top)) and top.gust >= wind.gust { continue }
    best = (index, wind)
  }

  best
}
