// What readings and restrictions mean under the operator's limits, in the terms that claims use.
// Nothing here is built. Apart from looking a reading up and resolving it across the deck, it must
// call none of the code that it judges, or one slip would change both.
import ./history { History, MinuteNumber }
import ./reading { Reading }
import ./screening { Sample, has_majority_against, stands_in_part }
import ./site { Direction, Site }
import ./vehicles { Class, Limits, Pavement }
import ./wind { Speed, Wind }

// All that one direction reported in one minute, with a sample for each of its sensors.
pub spec data Readings { samples: List<Sample>, pavement: Pavement? }

pub spec fn readings_at(
  site: Site,
  direction: Direction,
  history: History,
  minute: MinuteNumber,
) -> Readings {
  Readings {
    samples: direction.sensors.map(sensor => sample_of(site, sensor, history, minute)),
    pavement: pavement_of(site, direction, history, minute),
  }
}

// A minute's pavement is its direction's latest report, from the last due time up to that minute.
pub spec fn pavement_of(
  site: Site,
  direction: Direction,
  history: History,
  minute: MinuteNumber,
) -> Pavement? {
  opaque

  if was_last_reported(:dry, site, direction, history, minute) { return :dry }
  if was_last_reported(:wet, site, direction, history, minute) { return :wet }
  if was_last_reported(:icy, site, direction, history, minute) { return :icy }
  none
}

// Whether this is what the direction last reported, from the last due time up to `minute`.
pub spec fn was_last_reported(
  pavement: Pavement,
  site: Site,
  direction: Direction,
  history: History,
  minute: MinuteNumber,
) -> Bool {
  any reported: MinuteNumber {
    due_time(site, minute) <= reported <= minute
      and history.pavement(direction.name, reported) == pavement
      and has_no_report_since(direction, history, reported, minute)
  }
}

// Whether the direction has no report after `reported`, up to `minute`.
pub spec fn has_no_report_since(
  direction: Direction,
  history: History,
  reported: MinuteNumber,
  minute: MinuteNumber,
) -> Bool {
  every later: MinuteNumber {
    if reported < later <= minute { history.pavement(direction.name, later) is none }
  }
}

// The last minute, up to this one, at which a pavement report was due.
pub spec fn due_time(site: Site, minute: MinuteNumber) -> MinuteNumber {
  opaque

  claim minute - site.pavement_minutes < result <= minute

  past_the_hour = minute.floor_mod(60)
  minute - past_the_hour % site.pavement_minutes
}

pub spec fn is_due(site: Site, minute: MinuteNumber) -> Bool { due_time(site, minute) == minute }

pub spec fn sample_of(site: Site, sensor: Str, history: History, minute: MinuteNumber) -> Sample {
  reading = history.wind(sensor, minute) else return :silent
  if reading.gust == some(0) { return :silent }
  wind = crosswind_of(site, reading) else return :silent
  if reading.from is some(from) and site.shelters(sensor, from) {
    if reading.is_whole() { :sheltered(wind) } else { :sheltered_partial(wind) }
  } else {
    if reading.is_whole() { :exposed(wind) } else { :partial(wind, reading.sustained is not none) }
  }
}

// The crosswind that a reading shows, if it has either speed. A gust is at least its mean, a mean
// may be as high as its gust, and a wind with no bearing may be square to the deck.
pub spec fn crosswind_of(site: Site, reading: Reading) -> Wind? {
  gust = try (reading.gust else reading.sustained)
  measured = Wind { sustained: reading.sustained else gust, gust }
  from = reading.from else return measured

  // The prover can't follow the trigonometry. If that didn't return, there would be no advice.
  if not (measured.across(from, site.deck_bearing) returns _) { return none }
  measured.across(from, site.deck_bearing)
}

pub spec fn Readings.trusts(self, site: Site, sample: Sample) -> Bool {
  sample is :exposed(wind)
    and not has_majority_against(wind.sustained, @samples, site.peer_tolerance)
}

pub spec fn Readings.trusted_count(self, site: Site) -> Int {
  @samples.count(sample => @trusts(site, sample))
}

// A trusted reading is heeded. So is a partial one that isn't outvoted, and a sheltered one if
// fewer than a quorum are exposed.
pub spec fn Readings.heeds(self, site: Site, sample: Sample) -> Bool {
  @trusts(site, sample)
    or stands_in_part(sample, @samples, site.peer_tolerance)
    or (sample is :sheltered(_) | :sheltered_partial(_)
      and @samples.count(peer => peer is :exposed(_)) < site.quorum)
}

pub spec fn wind_of(sample: Sample) -> Wind? {
  match sample {
    :exposed(wind) | :sheltered(wind) | :partial(wind, _) | :sheltered_partial(wind) => wind
    :silent => none
  }
}

pub spec fn Readings.show_sustained(self, site: Site, speed: Speed) -> Bool {
  any sample in @samples {
    @heeds(site, sample) and wind_of(sample) is some(wind) and wind.sustained >= speed
  }
}

pub spec fn Readings.show_gust(self, site: Site, speed: Speed) -> Bool {
  any sample in @samples {
    @heeds(site, sample) and wind_of(sample) is some(wind) and wind.gust >= speed
  }
}

pub spec fn limits_on(class: Class, pavement: Pavement?) -> Limits {
  if pavement == :dry { class.dry } else if pavement == :wet { class.wet } else { class.icy }
}

pub spec fn reaches(sample: Sample, limit: Wind) -> Bool {
  wind_of(sample) is some(wind) and (wind.sustained >= limit.sustained or wind.gust >= limit.gust)
}

pub spec fn Readings.are_windy(self, site: Site, class: Class) -> Bool {
  any sample in @samples {
    @heeds(site, sample) and reaches(sample, limits_on(class, @pavement).close)
  }
}

// The pavement and every sensor reported in full, and a quorum is trusted.
pub spec fn Readings.are_complete(self, site: Site) -> Bool {
  @pavement is not none
    and @trusted_count(site) >= site.quorum
    and every sample in @samples { not sample.is_gap() }
}

// They're complete, and no unsheltered reading, outvoted or not, is at the limit for reopening.
pub spec fn Readings.are_calm(self, site: Site, class: Class) -> Bool {
  @are_complete(site) and @are_below(limits_on(class, @pavement).reopen)
}

// The same, at the limit for closing.
pub spec fn Readings.are_clear(self, site: Site, class: Class) -> Bool {
  @are_complete(site) and @are_below(limits_on(class, @pavement).close)
}

pub spec fn Readings.are_below(self, limit: Wind) -> Bool {
  every sample in @samples { not (sample is :exposed(_) and reaches(sample, limit)) }
}

// A class is held by a restriction on itself, or on any class that's less vulnerable.
pub spec fn is_held(classes: [Class], rank: Int, in_force: [Text]) -> Bool {
  any other, class in classes { other >= rank and in_force.has(class.name) }
}
