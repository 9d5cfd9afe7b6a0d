// Lemmas for the claims on causes.
part of cause

internal proof fn latest_is_cited(
  among: Candidates,
  site: Site,
  direction: Direction,
  history: History,
  now: MinuteNumber,
  class: Class,
) {
  claim if observe(site, direction, history, now) returns window {
    if cite_latest(among, class, window, direction.sensors, now) returns found {
      (found is not none) == any age in 0..site.calm_minutes {
        among.are_in(site, class, readings_at(site, direction, history, now - age))
      }
    }
  }

  claim if observe(site, direction, history, now) returns window {
    if cite_latest(among, class, window, direction.sensors, now) returns some(cited) {
      cited.is_latest(among, site, direction, history, now, class)
    }
  }
}

// The rule leaves no choice.
internal proof fn only_one_is_latest(
  among: Candidates,
  site: Site,
  direction: Direction,
  history: History,
  now: MinuteNumber,
  class: Class,
) {
  require now - (site.calm_minutes - 1) >= Int.min_value()

  claim every one: CitedReading, other: CitedReading {
    if one.is_latest(among, site, direction, history, now, class)
        and other.is_latest(among, site, direction, history, now, class) {
      one == other
    }
  }
}
