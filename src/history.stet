// The readings that sensors gave, by minute. They may be added in any order.
import ./reading { Reading }
import ./vehicles { Pavement }

// Minutes since the start of 1970.
pub type MinuteNumber = Int

// Returns the last whole minute at or before `time`.
pub fn minute_number(time: Moment) -> MinuteNumber {
  claim 0 <= micros_past(time, result) < 60_000_000

  time.seconds().floor_div(60)
}

pub fn minute_time(minute: MinuteNumber) -> Moment {
  claim every time: Moment {
    if micros_past(time, minute) == 0 { result == time }
  }

  Moment.epoch() + 1m * minute
}

spec fn micros_past(time: Moment, minute: MinuteNumber) -> Int {
  time.micros() - minute * 60_000_000
}

spec fn is_on_minute(time: Moment) -> Bool { time.micros().floor_mod(60_000_000) == 0 }

pub table Refusal | message: LogLine {
  // Readings a few seconds apart could otherwise pass for two minutes of calm.
  not_on_minute   | "the time isn't on a whole minute"
  gust_below_mean | "the gust is below the mean speed"
  // Keeping either of the two would make the advice depend on their order.
  conflicting     | "there's already a different reading for this minute"
}

pub type History {
  pub readonly winds: Map<Text, Map<MinuteNumber, Reading>> = Map(),       // by sensor
  pub readonly pavements: Map<Text, Map<MinuteNumber, Pavement>> = Map(),  // by direction
}

pub fn History.new() -> History {
  claim every name: Text, minute: MinuteNumber {
    result.wind(name, minute) is none and result.pavement(name, minute) is none
  }

  History {}
}

// Records a sensor's reading of the minute that ends at `time`. It may supply measurements that an
// earlier one lacked.
pub fn History.add_wind(edit self, sensor: Str, time: Moment, reading: Reading) fails Refusal {
  // A reading is accepted unless it's off the minute, impossible or contradicts an earlier one.
  spec combined = reading.merged((old self).wind(sensor, minute_number(time)) else reading)
  claim succeeds
    == (is_on_minute(time)
      and combined is some(all)
      and not (all.gust is some(peak) and all.sustained is some(mean) and peak < mean))

  // It's filed under its own sensor and minute, and nothing else changes.
  claim if succeeds { @wind(sensor, minute_number(time)) == combined }
  claim every name: Text, other: MinuteNumber {
    (name == sensor and other == minute_number(time))
      or @wind(name, other) == (old self).wind(name, other)
  }

  claim identical(@pavements, old @pavements)
  claim if fails { identical(self, old self) }

  minute = whole_minute(time)
  known = reading.merged(@wind(sensor, minute) else reading) else fail Refusal.conflicting
  if known.gust is some(gust) and known.sustained is some(sustained) and gust < sustained {
    fail Refusal.gust_below_mean
  }

  @winds.get_or_insert(sensor, Map()).put(minute, known)
}

// Records a direction's pavement in the minute that ends at `time`.
pub fn History.add_pavement(edit self, direction: Str, time: Moment, pavement: Pavement)
    fails Refusal {
  // A reading is accepted unless it's off the minute or contradicts an earlier one.
  spec earlier = (old self).pavement(direction, minute_number(time))
  claim succeeds == (is_on_minute(time) and (earlier is none or earlier == pavement))

  // It's filed under its own direction and minute, and nothing else changes.
  claim if succeeds { @pavement(direction, minute_number(time)) == pavement }
  claim every name: Text, other: MinuteNumber {
    (name == direction and other == minute_number(time))
      or @pavement(name, other) == (old self).pavement(name, other)
  }

  claim identical(@winds, old @winds)
  claim if fails { identical(self, old self) }

  minute = whole_minute(time)
  if @pavement(direction, minute) is some(known) and known != pavement { fail Refusal.conflicting }
  @pavements.get_or_insert(direction, Map()).put(minute, pavement)
}

fn whole_minute(time: Moment) -> MinuteNumber {
  // `round_down` won't do here, as it leaves the earliest Moment alone.
  if time.micros() % 1m.micros() != 0 { fail Refusal.not_on_minute }
  minute_number(time)
}

pub fn History.wind(self, sensor: Str, minute: MinuteNumber) -> Reading? {
  try (try @winds.get(sensor)).get(minute)
}

pub fn History.pavement(self, direction: Str, minute: MinuteNumber) -> Pavement? {
  try (try @pavements.get(direction)).get(minute)
}

pub fn History.count_after(self, minute: MinuteNumber) -> Int {
  var later = 0
  for _, readings in @winds { later += readings.count((at, _) => at > minute) }
  for _, readings in @pavements { later += readings.count((at, _) => at > minute) }
  later
}

// Returns the last minute that has a wind or a pavement reading.
pub fn History.latest_minute(self) -> MinuteNumber? {
  winds = @winds.filter_map((_, readings) => readings.keys().max())
  pavements = @pavements.filter_map((_, readings) => readings.keys().max())
  (winds + pavements).max()
}
