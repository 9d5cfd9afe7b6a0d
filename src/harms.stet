// What must never happen to someone who crosses the bridge, in terms of the readings themselves.
// The claims don't use `are_windy` or `are_calm`, so they'd catch a slip made in both those and the
// code.
import ./advice { advise_direction }
import ./history { History, MinuteNumber, minute_number, minute_time }
import ./reading { Reading }
import ./rules {
  crosswind_of, has_no_report_since, is_held, limits_on, pavement_of, reaches, readings_at,
  sample_of, wind_of,
}
import ./screening { common_wind_is_trusted, has_majority_against, most_reach }
import ./site { Direction, Site }

// One reading that isn't frozen, sheltered or outvoted is enough, whatever else is missing, and
// even if it lacks a measurement itself.
pub proof fn trusted_wind_is_never_ignored(
  site: Site,
  direction: Direction,
  history: History,
  in_force: [Text],
  at: Moment,
  rank: Size,
  age: Size,
  sensor: Text,
  reading: Reading,
) {
  require rank < site.classes.size and age < site.calm_minutes and direction.sensors.has(sensor)
  require history.wind(sensor, minute_number(at) - age) == reading and reading.gust != some(0)
  require not (reading.from is some(from) and site.shelters(sensor, from))

  spec now = minute_number(at)
  spec peers = readings_at(site, direction, history, now - age).samples
  spec limits = limits_on(site.classes[rank], pavement_of(site, direction, history, now - age))

  // Nothing is allowed over a crosswind or a gust at its closing limit, and nothing reopens over
  // one at its limit for reopening.
  spec limit = if is_held(site.classes, rank, in_force) { limits.reopen } else { limits.close }
  claim if advise_direction(site, direction, history, in_force, now) returns advice {
    if crosswind_of(site, reading) is some(wind) {
      advice.bars(rank)
        or (reading.sustained is not none
          and has_majority_against(wind.sustained, peers, site.peer_tolerance))
        or (wind.sustained < limit.sustained and wind.gust < limit.gust)
    }
  }

  spec readings = readings_at(site, direction, history, now - age)
  spec sample = sample_of(site, sensor, history, now - age)
  prove peers.has(sample)

  // Unless it's outvoted, the reading is heeded, and so it decides its minute.
  prove if crosswind_of(site, reading) is some(wind) {
    wind_of(sample) == wind
      and (readings.heeds(site, sample)
        or (reading.sustained is not none
          and has_majority_against(wind.sustained, peers, site.peer_tolerance)))
  }

  // Without this step and the one above, `stet prove` may give up unless it's told to search for
  // longer, by `--thorough`.
  prove if readings.heeds(site, sample) {
    (readings.are_windy(site, site.classes[rank]) or not reaches(sample, limits.close))
      and not (readings.are_calm(site, site.classes[rank]) and reaches(sample, limits.reopen))
  }
}

// A lone high reading may be a real local wind. So whatever its peers show, nothing reopens over an
// unsheltered reading at its limit for reopening, and nothing gets a plain "stay open" over one at
// its closing limit.
pub proof fn unsheltered_wind_gives_no_all_clear(
  site: Site,
  direction: Direction,
  history: History,
  in_force: [Text],
  at: Moment,
  rank: Size,
  age: Size,
  sensor: Text,
  reading: Reading,
) {
  require rank < site.classes.size and age < site.calm_minutes and direction.sensors.has(sensor)
  require history.wind(sensor, minute_number(at) - age) == reading
  require not (reading.from is some(from) and site.shelters(sensor, from))

  spec now = minute_number(at)
  spec limits = limits_on(site.classes[rank], pavement_of(site, direction, history, now - age))
  claim if advise_direction(site, direction, history, in_force, now) returns advice {
    if is_held(site.classes, rank, in_force) and crosswind_of(site, reading) is some(wind) {
      advice.bars(rank)
        or (wind.sustained < limits.reopen.sustained and wind.gust < limits.reopen.gust)
    }
  }

  claim if advise_direction(site, direction, history, in_force, now) returns advice {
    if advice.classes[rank].action is :stay_open and crosswind_of(site, reading) is some(wind) {
      wind.sustained < limits.close.sustained and wind.gust < limits.close.gust
    }
  }

  prove readings_at(site, direction, history, now - age).samples
    .has(sample_of(site, sensor, history, now - age))
}

// Nothing reopens unless each of its calm minutes has a quorum of readings that are neither
// sheltered nor outvoted.
pub proof fn nothing_reopens_without_a_quorum(
  site: Site,
  direction: Direction,
  history: History,
  in_force: [Text],
  at: Moment,
  rank: Size,
  age: Size,
) {
  require rank < site.classes.size and age < site.calm_minutes
  require is_held(site.classes, rank, in_force)

  spec now = minute_number(at)
  spec peers = readings_at(site, direction, history, now - age).samples
  spec trusted = peers.count(peer => {
    peer is :exposed(wind) and not has_majority_against(wind.sustained, peers, site.peer_tolerance)
  })

  claim if advise_direction(site, direction, history, in_force, now) returns advice {
    advice.bars(rank) or trusted >= site.quorum
  }
}

// Nobody gets an all clear on a pavement report that's stale, still to come or for another
// direction. Each of the minutes has one of this direction's, that's under `pavement_minutes` old.
pub proof fn no_all_clear_without_a_fresh_report(
  site: Site,
  direction: Direction,
  history: History,
  in_force: [Text],
  at: Moment,
  rank: Size,
  age: Size,
) {
  require rank < site.classes.size and age < site.calm_minutes

  spec now = minute_number(at)
  claim if advise_direction(site, direction, history, in_force, now) returns advice {
    if advice.classes[rank].action is :stay_open | :reopen {
      any reported: MinuteNumber {
        0 <= now - age - reported < site.pavement_minutes
          and history.pavement(direction.name, reported) is not none
      }
    }
  }

  prove readings_at(site, direction, history, now - age).pavement
    == pavement_of(site, direction, history, now - age)
}

// Once ice is reported, on time or not, its limits hold until a later report says otherwise.
// Nothing reopens or gets a plain "stay open" over an unsheltered reading that reaches them.
pub proof fn reported_ice_is_never_ignored(
  site: Site,
  direction: Direction,
  history: History,
  in_force: [Text],
  at: Moment,
  rank: Size,
  age: Size,
  sensor: Text,
  reading: Reading,
  reported: MinuteNumber,
) {
  require rank < site.classes.size and age < site.calm_minutes and direction.sensors.has(sensor)
  require history.wind(sensor, minute_number(at) - age) == reading
  require not (reading.from is some(from) and site.shelters(sensor, from))
  require reported <= minute_number(at) - age and history.pavement(direction.name, reported) == :icy
  require has_no_report_since(direction, history, reported, minute_number(at) - age)

  spec now = minute_number(at)
  spec icy = site.classes[rank].icy
  claim if advise_direction(site, direction, history, in_force, now) returns advice {
    action = advice.classes[rank].action
    if action is :reopen | :stay_open and crosswind_of(site, reading) is some(wind) {
      limit = if action is :reopen { icy.reopen } else { icy.close }
      wind.sustained < limit.sustained and wind.gust < limit.gust
    }
  }

  unsheltered_wind_gives_no_all_clear(
    site, direction, history, in_force, at, rank, age, sensor, reading,
  )
}

// If most of the exposed sensors show a wind that's too much for a class even on dry pavement, it's
// barred, whatever the pavement, the quorum, the tolerance and the restrictions are.
pub proof fn common_gale_always_bars(
  site: Site,
  direction: Direction,
  history: History,
  in_force: [Text],
  at: Moment,
  rank: Size,
  age: Size,
) {
  require rank < site.classes.size and age < site.calm_minutes

  spec now = minute_number(at)
  spec samples = readings_at(site, direction, history, now - age).samples
  spec gale = site.classes[rank].dry.close.sustained
  claim if advise_direction(site, direction, history, in_force, now) returns advice {
    if most_reach(samples, gale) { advice.bars(rank) }
  }

  if most_reach(samples, gale) { common_wind_is_trusted(samples, site.peer_tolerance, gale) }
}

// Nobody is turned back without a reason that's true. A reading that's blamed is in the history,
// and reached the limit. A class that's blamed is listed.
pub proof fn every_closure_has_a_true_cause(
  site: Site,
  direction: Direction,
  history: History,
  in_force: [Text],
  at: Moment,
  rank: Size,
) {
  require rank < site.classes.size

  spec now = minute_number(at)
  claim if advise_direction(site, direction, history, in_force, now) returns advice {
    if advice.classes[rank].action is :close {
      match advice.classes[rank].cause {
        some(:reading(cited)) => any age in 0..site.calm_minutes {
          cited.at == minute_time(now - age)
            and direction.sensors.has(cited.sensor)
            and history.wind(cited.sensor, now - age) is some(reading)
            and crosswind_of(site, reading) == cited.crosswind
            and pavement_of(site, direction, history, now - age) == cited.pavement
            and cited.limit == limits_on(site.classes[rank], cited.pavement).close
            and (cited.crosswind.sustained >= cited.limit.sustained
              or cited.crosswind.gust >= cited.limit.gust)
        }
        some(:held_by(name)) => in_force.has(name)
        some(:outvoted(_)) | none => false
      }
    }
  }
}

// A cause is enough. A reading bars the class whatever is listed, and a class that holds it does so
// whatever else is.
pub proof fn cause_is_enough(
  site: Site,
  direction: Direction,
  history: History,
  in_force: [Text],
  other_list: [Text],
  at: Moment,
  rank: Size,
) {
  require rank < site.classes.size

  spec now = minute_number(at)
  claim if advise_direction(site, direction, history, in_force, now) returns advice {
    if advise_direction(site, direction, history, other_list, now) returns other {
      cause = advice.classes[rank].cause
      if cause is some(:reading(_)) or (cause is some(:held_by(name)) and other_list.has(name)) {
        other.bars(rank)
      }
    }
  }
}
