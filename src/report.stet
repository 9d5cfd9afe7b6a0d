// Writes advice or a replay for an operator to read.
import time
import ./advice { Action, Advice, ClassAdvice, DirectionAdvice, SensorStatus }
import ./cause { Cause, CitedReading }
import ./reopening { Need }
import ./replaying { Change, Replay }
import ./totals { Totals }
import ./vehicles { Pavement }
import ./wind { Wind }

pub fn report(advice: Advice) -> Text {
  var out = "Advice at {time.Timestamp.of(advice.at)}. Speeds are crosswinds in m/s.\n"
  out.add(describe_later_readings(advice.later_readings))
  for direction in advice.directions { out.add("\n{describe_direction(direction)}") }

  out
}

pub fn report_replay(replay: Replay) -> Text {
  minutes = (replay.at - replay.since).seconds() / 60 + 1
  var out = "Replay from {time.Timestamp.of(replay.since)} to {time.Timestamp.of(replay.at)} "
    + "({minutes.with_noun("minute")}). Speeds are crosswinds in m/s.\n"
  out.add(describe_later_readings(replay.later_readings))

  if not replay.changes.is_empty() { out.add("\n") }
  for change in replay.changes { out.add(describe_change(change)) }

  for direction, barred in replay.restrictions {
    out.add("\n{direction}:\n")
    for totals in replay.totals {
      if totals.direction == direction { out.add("  {totals.class}: {describe_totals(totals)}\n") }
    }

    out.add("  barred at the end: {if barred.is_empty() { "none" } else { barred.join(", ") }}\n")
  }

  out
}

fn describe_later_readings(count: Int) -> Text {
  if count == 0 { return "" }
  "Warning: ignored {count.with_noun("reading")} from after that time.\n"
}

fn describe_change(change: Change) -> Text {
  at = time.Timestamp.of(change.at)
  var out = "{at} {change.direction} {change.class}: {describe_action(change.action)}\n"
  if change.cause is some(cause) { out.add("  because {describe_cause(cause)}\n") }
  out
}

fn describe_totals(totals: Totals) -> Text {
  "{totals.closures.with_noun("closure")}, barred {totals.barred.with_noun("minute")} "
    + "(wind {totals.wind.with_commas()}, gap {totals.gap.with_commas()}, "
    + "waiting {totals.waiting.with_commas()}), "
    + "longest {totals.longest.with_commas()}, unconfirmed {totals.unconfirmed.with_commas()}"
}

fn describe_direction(direction: DirectionAdvice) -> Text {
  wind = direction.crosswind.map(wind => describe_wind(wind)) else "wind unknown"
  var out = "{direction.name}: {wind}, pavement {describe_pavement(direction.pavement)}\n"
  for class in direction.classes { out.add(describe_class(class)) }
  for sensor in direction.sensors {
    out.add("  sensor {sensor.name}: {describe_sensor(sensor)}\n")
  }

  out
}

fn describe_class(class: ClassAdvice) -> Text {
  var out = "  {class.name}: {describe_action(class.action)}\n"
  if class.cause is some(cause) { out.add("    because {describe_cause(cause)}\n") }
  reopening = class.reopening else return out
  minutes = reopening.minutes_to_go.with_noun("more calm minute", "more calm minutes")
  out.add(
    "    needs {minutes} (has {reopening.calm_minutes}), below {describe_wind(reopening.below)}\n"
  )
  for need in reopening.needs { out.add("    needs {describe_need(need)}\n") }
  out
}

table describe_action(action: Action) -> Str {
  :stay_open             => "stay open"
  :stay_open_unconfirmed => "stay open (UNCONFIRMED: too little evidence)"
  :reopen                => "REOPEN"
  :close                 => "CLOSE"
  :stay_closed           => "stay closed"
}

fn describe_cause(cause: Cause) -> Text {
  match cause {
    :reading(cited) => "{cited.sensor} read {describe_cited(cited)}"
    :held_by(class) => "{class} is listed as barred"
    :outvoted(cited) => "{cited.sensor}, though it's outvoted, read {describe_cited(cited)}"
  }
}

fn describe_cited(cited: CitedReading) -> Text {
  "{describe_wind(cited.crosswind)} at {time.Timestamp.of(cited.at)}, "
    + "pavement {describe_pavement(cited.pavement)}, limit {describe_wind(cited.limit)}"
}

fn describe_need(need: Need) -> Text {
  match need {
    :reading_from(sensor) => "a reading from {sensor}"
    :pavement_reading => "a pavement reading"
    :more_trusted_sensors(count) => count.with_noun("more trusted sensor", "more trusted sensors")
    :lower_sustained_wind => "the sustained wind to drop"
    :lower_gusts => "the gusts to drop"
    :lower_wind_at(sensor) => "the wind to drop at {sensor}, though it's outvoted"
  }
}

fn describe_sensor(sensor: SensorStatus) -> Text {
  match sensor.standing {
    :trusted(wind) => describe_wind(wind)
    :sheltered(wind) => "sheltered by a tower ({describe_wind(wind)})"
    :outvoted(wind) => "outvoted by its peers ({describe_wind(wind)})"
    :partial(wind) => "lacks a measurement (taken as {describe_wind(wind)})"
    :sheltered_partial(wind) =>
      "sheltered, and lacks a measurement (taken as {describe_wind(wind)})"
    :silent => "no reading"
  }
}

fn describe_pavement(pavement: Pavement?) -> Str {
  pavement.map(known => known.name) else "unknown (taken as icy)"
}

fn describe_wind(wind: Wind) -> Text { "{wind.sustained} gusting {wind.gust}" }
