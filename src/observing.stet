// Turns the raw history into evidence about one direction.
import ./carrying { pavement_at }
import ./evidence { Evidence }
import ./history { History, MinuteNumber }
import ./rules { Readings, pavement_of, readings_at, sample_of }
import ./screening { Sample, screen }
import ./site { Direction, Site }
import ./vehicles { Class }
import ./wind { Speed }
import ./window { Window }

// The window goes by the clock and not by the readings, so a minute that has none is a gap in it.
pub fn observe(site: Site, direction: Direction, history: History, now: MinuteNumber) -> Window {
  claim result.minutes.size == site.calm_minutes and result.quorum == site.quorum
  claim now - (site.calm_minutes - 1) >= Int.min_value()
  claim every age, minute in result.minutes {
    minute == evidence_at(site, direction, history, now - age)
  }

  minutes =
    List.filled_by(site.calm_minutes, age => evidence_at(site, direction, history, now - age))
  Window { minutes, quorum: site.quorum }
}

pub fn evidence_at(
  site: Site,
  direction: Direction,
  history: History,
  minute: MinuteNumber,
) -> Evidence {
  claim result.pavement == pavement_of(site, direction, history, minute)
  claim result.sensors.size == direction.sensors.size
  claim every index, name in direction.sensors {
    result.sensors[index].is_gap()
      != (history.wind(name, minute) is some(reading)
        and reading.is_whole()
        and reading.gust != some(0))
  }

  // The minute's verdict is the one that its readings and the operator's limits call for.
  spec readings = readings_at(site, direction, history, minute)
  claim reflects(result, site, readings)
  claim result.is_complete(site.quorum) == readings.are_complete(site) by {
    verdict_follows_readings(result, site, readings, site.classes[0])
  }

  claim every class: Class {
    result.closes(class, site.quorum) == readings.are_windy(site, class)
      and result.is_calm(class, site.quorum) == readings.are_calm(site, class)
      and result.is_clear(class, site.quorum) == readings.are_clear(site, class)
  } by {
    verdict_follows_readings(result, site, readings, class)
  }

  samples = direction.sensors.map(sensor => sample_at(site, sensor, history, minute))
  prove samples == readings.samples
  Evidence {
    sensors: screen(samples, site.peer_tolerance),
    pavement: pavement_at(site, direction, history, minute),
  }
}

fn sample_at(site: Site, sensor: Str, history: History, minute: MinuteNumber) -> Sample {
  claim result == sample_of(site, sensor, history, minute)

  reading = history.wind(sensor, minute) else return :silent
  if reading.is_frozen() { return :silent }
  crosswind = reading.across(site.deck_bearing) else return :silent
  is_sheltered = reading.from is some(from) and site.is_sheltered(sensor, from)
  if reading.sustained is none or reading.gust is none or reading.from is none {
    if is_sheltered { return :sheltered_partial(crosswind) }
    return :partial(crosswind, has_mean: reading.sustained is not none)
  }

  if is_sheltered { :sheltered(crosswind) } else { :exposed(crosswind) }
}

// The evidence has each of the readings in its place, and trusts just those that the rules do.
pub spec fn reflects(evidence: Evidence, site: Site, readings: Readings) -> Bool {
  evidence.pavement == readings.pavement
    and evidence.sensors.size == readings.samples.size
    and every at, sample in readings.samples {
      match evidence.sensors[at] {
        :silent => sample is :silent | :partial(_, _) and not readings.heeds(site, sample)
        :partial(wind) =>
          sample is :partial(given, _) and given == wind and readings.heeds(site, sample)
        :sheltered(wind) => sample == :sheltered(wind)
        :sheltered_partial(wind) => sample == :sheltered_partial(wind)
        :outvoted(wind) => sample == :exposed(wind) and not readings.trusts(site, sample)
        :trusted(wind) => sample == :exposed(wind) and readings.trusts(site, sample)
      }
    }
}

pub proof fn verdict_follows_readings(
  evidence: Evidence,
  site: Site,
  readings: Readings,
  class: Class,
) {
  require reflects(evidence, site, readings)

  claim evidence.trusted_count() == readings.trusted_count(site)
  claim evidence.is_complete(site.quorum) == readings.are_complete(site)
  claim evidence.is_calm(class, site.quorum) == readings.are_calm(site, class)
  claim evidence.is_clear(class, site.quorum) == readings.are_clear(site, class)
  claim evidence.closes(class, site.quorum) == readings.are_windy(site, class)
}

// The crosswind is the highest mean and the highest gust among the readings that the rules heed.
pub proof fn crosswind_follows_readings(
  evidence: Evidence,
  site: Site,
  readings: Readings,
  speed: Speed,
) {
  require reflects(evidence, site, readings)

  claim if evidence.crosswind(site.quorum) returns crosswind {
    readings.show_sustained(site, speed) == (crosswind is some(wind) and wind.sustained >= speed)
  }

  claim if evidence.crosswind(site.quorum) returns crosswind {
    readings.show_gust(site, speed) == (crosswind is some(wind) and wind.gust >= speed)
  }

  prove evidence.sensors.count(sensor => sensor is :trusted(_) | :outvoted(_))
    == readings.samples.count(sample => sample is :exposed(_))
}
