// What a barred class still needs before it can reopen.
import ./vehicles { Class }
import ./wind { Wind }
import ./window { Window }

pub data Reopening {
  // The limit on the latest minute's pavement, which the crosswind has to stay below.
  below: Wind,
  calm_minutes: Int,
  minutes_to_go: Int,
  // Why the latest minute wasn't calm. If there's nothing here, it's only a matter of time.
  needs: List<Need>,
}

pub type Need =
  | reading_from(sensor: Text)
  | pavement_reading
  | more_trusted_sensors(count: Int)
  | lower_sustained_wind
  | lower_gusts

// `sensors` has the names of the window's sensors.
pub fn reopening(class: Class, window: Window, sensors: [Text]) -> Reopening {
  latest = window.minutes[0]
  below = class.limits(latest.pavement).reopen
  var needs = List<Need>()
  for at, standing in latest.sensors {
    if standing is :silent { needs.push(:reading_from(sensors[at])) }
  }

  if latest.pavement is none { needs.push(:pavement_reading) }

  shortfall = window.quorum - latest.trusted_count()
  if shortfall > 0 { needs.push(:more_trusted_sensors(shortfall)) }

  if latest.crosswind(window.quorum) is some(wind) {
    if wind.sustained >= below.sustained { needs.push(:lower_sustained_wind) }
    if wind.gust >= below.gust { needs.push(:lower_gusts) }
  }

  calm_minutes = window.calm_minutes(class)
  Reopening { below, calm_minutes, minutes_to_go: window.minutes.size - calm_minutes, needs }
}
