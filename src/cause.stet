// Why a class is told to close, or is left unconfirmed by a wind.
import ./evidence { Evidence, Quorum }
import ./history { History, MinuteNumber, minute_time }
import ./observing { observe, reflects }
import ./rules { Readings, limits_on, reaches, readings_at, wind_of }
import ./screening { Sample }
import ./site { Direction, Site }
import ./vehicles { Class, Pavement }
import ./wind { Wind }
import ./window { Window }

part proofs/cause

pub type Cause =
  | reading(CitedReading)
  // No reading would close the class if it weren't held. This is the least vulnerable listed class.
  | held_by(class: Text)
  // The class stays open, but is unconfirmed.
  | outvoted(CitedReading)

// A reading that reached a class's closing limit for its minute's pavement.
pub data CitedReading {
  at: Moment,
  sensor: Text,
  crosswind: Wind,
  pavement: Pavement?,
  limit: Wind,
}

// The readings to choose from: those that can close a class, or the whole ones that are outvoted.
pub type Candidates = heeded | outvoted

// Whether the sample is of this kind, and reached the class's closing limit.
spec fn Candidates.include(
  self,
  site: Site,
  class: Class,
  readings: Readings,
  sample: Sample,
) -> Bool {
  reaches(sample, limits_on(class, readings.pavement).close) and match self {
    :heeded => readings.heeds(site, sample)
    :outvoted => sample is :exposed(_) and not readings.trusts(site, sample)
  }
}

internal spec fn Candidates.are_in(self, site: Site, class: Class, readings: Readings) -> Bool {
  any sample in readings.samples { @include(site, class, readings, sample) }
}

// Whether this describes the first of one minute's candidates that has their highest gust.
internal spec fn CitedReading.is_gustiest(
  self,
  among: Candidates,
  site: Site,
  class: Class,
  readings: Readings,
  sensors: [Text],
) -> Bool {
  opaque

  @pavement == readings.pavement
    and @limit == limits_on(class, readings.pavement).close
    and any index, sample in readings.samples {
      among.include(site, class, readings, sample)
        and index < sensors.size
        and sensors[index] == @sensor
        and wind_of(sample) == @crosswind
        and every other, rival in readings.samples {
          if among.include(site, class, readings, rival) and wind_of(rival) is some(wind) {
            wind.gust < @crosswind.gust or (wind.gust == @crosswind.gust and index <= other)
          }
        }
    }
}

// Whether it's that, for the latest of the last `calm_minutes` minutes that has a candidate.
internal spec fn CitedReading.is_latest(
  self,
  among: Candidates,
  site: Site,
  direction: Direction,
  history: History,
  now: MinuteNumber,
  class: Class,
) -> Bool {
  opaque

  require now - (site.calm_minutes - 1) >= Int.min_value()

  any age in 0..site.calm_minutes {
    @at == minute_time(now - age)
      and @is_gustiest(
        among,
        site,
        class,
        readings_at(site, direction, history, now - age),
        direction.sensors,
      )
      and every younger in 0..age {
        not among.are_in(site, class, readings_at(site, direction, history, now - younger))
      }
  }
}

// Returns the cause for a class that's told to close. The window ends at `now`, and `sensors` has
// the names of its sensors.
pub fn cause_of_closing(
  classes: [Class],
  rank: Size,
  in_force: [Text],
  window: Window,
  sensors: [Text],
  now: MinuteNumber,
) -> Cause? {
  if cite_latest(:heeded, classes[rank], window, sensors, now) is some(cited) {
    return :reading(cited)
  }

  holder = try classes.find_last_where(class => in_force.has(class.name))
  :held_by(classes[holder].name)
}

// Returns the cause for a class that's unconfirmed, unless that's only for lack of evidence.
pub fn cause_of_doubt(class: Class, window: Window, sensors: [Text], now: MinuteNumber) -> Cause? {
  :outvoted(try cite_latest(:outvoted, class, window, sensors, now))
}

fn cite_latest(
  among: Candidates,
  class: Class,
  window: Window,
  sensors: [Text],
  now: MinuteNumber,
) -> CitedReading? {
  for age, minute in window.minutes {
    if cite(among, class, minute, window.quorum, sensors, now - age) is some(cited) { return cited }
  }

  none
}

// Chooses among the readings of one minute that reached the class's closing limit.
pub fn cite(
  among: Candidates,
  class: Class,
  evidence: Evidence,
  quorum: Quorum,
  sensors: [Text],
  minute: MinuteNumber,
) -> CitedReading? {
  claim every site: Site, readings: Readings {
    if site.quorum == quorum and reflects(evidence, site, readings) {
      (result is not none) == among.are_in(site, class, readings)
    }
  }

  claim every site: Site, readings: Readings {
    if site.quorum == quorum and reflects(evidence, site, readings) and result is some(cited) {
      cited.at == minute_time(minute) and cited.is_gustiest(among, site, class, readings, sensors)
    }
  }

  limit = class.limits(evidence.pavement).close
  winds = evidence.sensors.map(sensor => match among {
    :heeded => evidence.heeded(sensor, quorum)
    :outvoted => if sensor is :outvoted(wind) { wind } else { none }
  })

  (index, crosswind) = try gustiest_at_limit(winds, limit)
  CitedReading {
    at: minute_time(minute),
    sensor: sensors[index],
    crosswind,
    pavement: evidence.pavement,
    limit,
  }
}

// Of the winds that reached the limit, returns the first with the highest gust, and its position.
fn gustiest_at_limit(winds: [Wind?], limit: Wind) -> (Size, Wind)? {
  claim is_gustiest_at_limit(result, winds, winds.size, limit)

  var best: (Size, Wind)? = none
  for index, candidate in winds {
    // `best` is the answer for the winds so far.
    invariant is_gustiest_at_limit(best, winds, index, limit)

    wind = candidate else continue
    if wind.is_below(limit) { continue }
    if best is some((_, top)) and top.gust >= wind.gust { continue }
    best = (index, wind)
  }

  best
}

// Whether that's what `best` is, among the first `count` winds.
spec fn is_gustiest_at_limit(best: (Size, Wind)?, winds: [Wind?], count: Int, limit: Wind) -> Bool {
  (if best is some((index, top)) {
    index < count and index < winds.size and winds[index] == top and not top.is_below(limit)
  })
    and every other, rival in winds {
      if other < count and rival is some(wind) and not wind.is_below(limit) {
        best is some((index, top))
          and (wind.gust < top.gust or (wind.gust == top.gust and index <= other))
      }
    }
}
