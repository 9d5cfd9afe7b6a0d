// The readings that sensors gave, by minute. They may be added in any order.
import ./vehicles { Pavement }
import ./wind { Reading }

// Minutes since the start of 1970.
pub type MinuteNumber = Int

pub fn minute_number(time: Moment) -> MinuteNumber { time.seconds().floor_div(60) }

pub table Refusal | message: LogLine {
  // Readings a few seconds apart could otherwise pass for two minutes of calm.
  not_on_minute   | "the time isn't on a whole minute"
  gust_below_mean | "the gust is below the mean speed"
  // Keeping either of the two would make the advice depend on their order.
  conflicting     | "there's already a different reading for this minute"
}

pub type History {
  pub readonly winds: Map<Text, Map<MinuteNumber, Reading>> = Map(),       // by sensor
  pub readonly pavements: Map<Text, Map<MinuteNumber, Pavement>> = Map(),  // by direction
}

pub fn History.new() -> History { History {} }

// Records a sensor's reading of the minute that ends at `time`.
pub fn History.add_wind(edit self, sensor: Str, time: Moment, reading: Reading) {
  minute = whole_minute(time)
  if reading.wind.gust < reading.wind.sustained { fail Refusal.gust_below_mean }
  if @wind(sensor, minute) is some(known) and known != reading { fail Refusal.conflicting }
  @winds.get_or_insert(sensor, Map()).put(minute, reading)
}

// Records a direction's pavement in the minute that ends at `time`.
pub fn History.add_pavement(edit self, direction: Str, time: Moment, pavement: Pavement) {
  minute = whole_minute(time)
  if @pavement(direction, minute) is some(known) and known != pavement { fail Refusal.conflicting }
  @pavements.get_or_insert(direction, Map()).put(minute, pavement)
}

fn whole_minute(time: Moment) -> MinuteNumber {
  if time.round_down(1m) != time { fail Refusal.not_on_minute }
  minute_number(time)
}

pub fn History.wind(self, sensor: Str, minute: MinuteNumber) -> Reading? {
  try (try @winds.get(sensor)).get(minute)
}

pub fn History.pavement(self, direction: Str, minute: MinuteNumber) -> Pavement? {
  try (try @pavements.get(direction)).get(minute)
}

pub fn History.count_after(self, minute: MinuteNumber) -> Int {
  var later = 0
  for _, readings in @winds { later += readings.count((at, _) => at > minute) }
  for _, readings in @pavements { later += readings.count((at, _) => at > minute) }
  later
}
