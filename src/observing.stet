// Turns the raw history into evidence about one direction.
import ./evidence { Evidence }
import ./history { History, MinuteNumber }
import ./screening { Sample, screen }
import ./site { Direction, Site }
import ./window { Window }

// The window goes by the clock and not by the readings, so a minute that has none is a gap in it.
pub fn observe(site: Site, direction: Direction, history: History, now: MinuteNumber) -> Window {
  claim result.minutes.size == site.calm_minutes and result.quorum == site.quorum
  claim every age, minute in result.minutes {
    minute == evidence_at(site, direction, history, now - age)
  }

  minutes =
    List.filled_by(site.calm_minutes, age => evidence_at(site, direction, history, now - age))
  Window { minutes, quorum: site.quorum }
}

pub fn evidence_at(
  site: Site,
  direction: Direction,
  history: History,
  minute: MinuteNumber,
) -> Evidence {
  claim result.pavement == history.pavement(direction.name, minute)
  claim result.sensors.size == direction.sensors.size
  claim every index, name in direction.sensors {
    (result.sensors[index] is :silent) == (history.wind(name, minute) is none)
  }

  samples = direction.sensors.map(sensor => sample_at(site, sensor, history, minute))
  Evidence {
    sensors: screen(samples, site.peer_tolerance),
    pavement: history.pavement(direction.name, minute),
  }
}

fn sample_at(site: Site, sensor: Str, history: History, minute: MinuteNumber) -> Sample {
  reading = history.wind(sensor, minute) else return :silent
  crosswind = reading.across(site.deck_bearing)
  if site.is_sheltered(sensor, reading.from) { :sheltered(crosswind) } else { :exposed(crosswind) }
}
