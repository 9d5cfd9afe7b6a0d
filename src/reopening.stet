// What a barred class still needs before it can reopen.
import ./history { History, MinuteNumber }
import ./observing { crosswind_follows_readings, reflects }
import ./rules { Readings, limits_on, reaches, readings_at }
import ./site { Direction, Site }
import ./vehicles { Class }
import ./wind { Wind }
import ./window { Window }

pub data Reopening {
  // The limit on the latest minute's pavement, which the crosswind has to stay below.
  below: Wind,
  // The run so far, which has to reach the site's `calm_minutes`.
  calm_minutes: Int,
  minutes_to_go: Int,
  // Why the latest minute wasn't calm. If there's nothing here, it's only a matter of time.
  needs: List<Need>,
}

pub type Need =
  | reading_from(sensor: Text)
  | pavement_reading
  | more_trusted_sensors(count: Int)
  | lower_sustained_wind
  | lower_gusts
  // The sensor is outvoted, but its sustained crosswind or its gust is at the limit.
  | lower_wind_at(sensor: Text)

// Whether this is just what a barred class should be told at `now`.
internal spec fn Reopening.is_accurate(
  self,
  site: Site,
  direction: Direction,
  history: History,
  now: MinuteNumber,
  class: Class,
) -> Bool {
  opaque

  require now - (site.calm_minutes - 1) >= Int.min_value()

  latest = readings_at(site, direction, history, now)
  run = @calm_minutes
  @below == limits_on(class, latest.pavement).reopen
    and 0 <= run < site.calm_minutes
    and @minutes_to_go == site.calm_minutes - run
    and (every age in 0..run {
      readings_at(site, direction, history, now - age).are_calm(site, class)
    })
    and not readings_at(site, direction, history, now - run).are_calm(site, class)
    and every need: Need {
      @needs.has(need) == need.is_unmet(site, class, latest, direction.sensors)
    }
}

// Whether the latest minute's readings call for this need. `sensors` has their sensors' names.
internal spec fn Need.is_unmet(
  self,
  site: Site,
  class: Class,
  latest: Readings,
  sensors: [Text],
) -> Bool {
  limit = limits_on(class, latest.pavement).reopen
  match self {
    :reading_from(name) => any at, sample in latest.samples {
      sample.is_gap() and at < sensors.size and sensors[at] == name
    }
    :pavement_reading => latest.pavement is none
    :more_trusted_sensors(count) => count > 0 and latest.trusted_count(site) + count == site.quorum
    :lower_sustained_wind => latest.show_sustained(site, limit.sustained)
    :lower_gusts => latest.show_gust(site, limit.gust)
    :lower_wind_at(name) => any at, sample in latest.samples {
      sample is :exposed(_)
        and not latest.trusts(site, sample)
        and reaches(sample, limit)
        and at < sensors.size
        and sensors[at] == name
    }
  }
}

// `sensors` has the names of the window's sensors.
pub fn reopening(class: Class, window: Window, sensors: [Text]) -> Reopening {
  claim result.below == limits_on(class, window.minutes[0].pavement).reopen
  claim result.calm_minutes == window.calm_run(class)
  claim result.calm_minutes + result.minutes_to_go == window.minutes.size
  claim every site: Site, readings: Readings, need: Need {
    if site.quorum == window.quorum and reflects(window.minutes[0], site, readings) {
      result.needs.has(need) == need.is_unmet(site, class, readings, sensors)
    }
  } by {
    crosswind_follows_readings(window.minutes[0], site, readings, result.below.sustained)
    crosswind_follows_readings(window.minutes[0], site, readings, result.below.gust)
  }

  latest = window.minutes[0]
  below = class.limits(latest.pavement).reopen
  var needs = List<Need>()
  for at, standing in latest.sensors {
    invariant every need: Need {
      needs.has(need)
        == (need is :reading_from(name) and any earlier in 0..at {
          latest.sensors[earlier].is_gap() and earlier < sensors.size and sensors[earlier] == name
        })
    }

    if standing.is_gap() { needs.push(:reading_from(sensors[at])) }
  }

  if latest.pavement is none { needs.push(:pavement_reading) }

  shortfall = window.quorum - latest.trusted_count()
  if shortfall > 0 { needs.push(:more_trusted_sensors(shortfall)) }

  if latest.crosswind(window.quorum) is some(wind) {
    if wind.sustained >= below.sustained { needs.push(:lower_sustained_wind) }
    if wind.gust >= below.gust { needs.push(:lower_gusts) }
  }

  spec others = needs
  for at, standing in latest.sensors {
    invariant every need: Need {
      needs.has(need)
        == (others.has(need)
          or (need is :lower_wind_at(name) and any earlier in 0..at {
            latest.sensors[earlier] is :outvoted(wind)
              and not wind.is_below(below)
              and earlier < sensors.size
              and sensors[earlier] == name
          }))
    }

    if standing is :outvoted(wind) and not wind.is_below(below) {
      needs.push(:lower_wind_at(sensors[at]))
    }
  }

  run = window.calm_run(class)
  Reopening { below, calm_minutes: run, minutes_to_go: window.minutes.size - run, needs }
}
