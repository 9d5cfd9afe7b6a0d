// These use the example site. Its deck is at 120 degrees, and reopening takes 10 minutes.
import ./fixtures { example_site, noon, steady, steady_from }
import ./reading { Reading }
import ./wind { Bearing, Speed }

const all_classes: List<Text> = ["motorcycle", "truck", "bus"]

// The ten minutes up to noon. `speed` gives a sensor's reading so many minutes before noon.
fn weather(
  speed: fn(Str, Int) -> Speed?,
  from: Bearing = 30,
  pavement_to_asia: Pavement = :dry,
) -> History {
  var history = History()
  for age in 0..10 {
    time = noon() - 1m * age
    history.add_pavement("to_asia", time, pavement_to_asia)
    history.add_pavement("to_europe", time, :dry)
    for sensor in example_site().sensors {
      history.add_wind(sensor.name, time, steady_from(from, speed(sensor.name, age) else continue))
    }
  }

  history
}

fn advice_for(history: History, barred: [Text], at: Moment = noon()) -> Advice {
  restrictions: Restrictions = Map.of_pairs([("to_asia", copy barred), ("to_europe", copy barred)])
  advise(example_site(), history, restrictions, at)
}

fn Advice.actions(self, direction: Size = 0) -> List<Action> {
  @directions[direction].classes.map(class => class.action)
}

test "classes close from the most vulnerable as the wind rises" {
  expect advice_for(weather((_, _) => 13), []).actions() == [:stay_open, :stay_open, :stay_open]
  expect advice_for(weather((_, _) => 14), []).actions() == [:close, :stay_open, :stay_open]
  expect advice_for(weather((_, _) => 18), []).actions() == [:close, :close, :stay_open]
  expect advice_for(weather((_, _) => 22), []).actions() == [:close, :close, :close]
}

test "classes reopen from the least vulnerable, at lower limits" {
  expect advice_for(weather((_, _) => 16), all_classes).actions()
    == [:stay_closed, :stay_closed, :reopen]
  expect advice_for(weather((_, _) => 10), all_classes).actions() == [:reopen, :reopen, :reopen]
}

test "one gust at one sensor closes a class, with nothing else known" {
  var history = History()
  gust = Reading { sustained: 1, gust: 17, from: 30 }
  history.add_wind("midspan_south", noon() - 1m * each(0, 9), gust)
  expect advice_for(history, []).actions() == [:close, :close, :stay_open_unconfirmed]
}

test "only the wind across the deck counts" {
  expect advice_for(weather((_, _) => 30, from: 300), []).actions().all(it => it == :stay_open)
  expect advice_for(weather((_, _) => 30, from: 150), []).actions()
    == [:close, :stay_open, :stay_open]
}

test "each direction has its own pavement and sensors" {
  icy = advice_for(weather((_, _) => 13, pavement_to_asia: :icy), [])
  expect icy.actions(0) == [:close, :close, :stay_open]
  expect icy.actions(1) == [:stay_open, :stay_open, :stay_open]

  lost =
    advice_for(weather((name, _) => if name == "midspan_north" { none } else { 5 }), ["motorcycle"])
  expect lost.actions(0) == [:reopen, :stay_open, :stay_open]
  expect lost.actions(1) == [:stay_closed, :stay_open_unconfirmed, :stay_open_unconfirmed]
}

test "a sensor behind a tower is set aside" {
  history = weather((name, _) => if name == "west_tower" { 3 } else { 19 })
  direction = advice_for(history, []).directions[0]
  expect direction.sensors[0]
    == SensorStatus { name: "west_tower", standing: :sheltered(steady(3)) }
  expect direction.crosswind == steady(19)
}

test "a sensor that its peers outvote closes nothing, but gives no all clear" {
  history = weather((name, _) => if name == "midspan_south" { 40 } else { 5 }, from: 90)
  advice = advice_for(history, ["motorcycle"])
  expect advice.directions[0].sensors[1].standing == :outvoted(steady(20))
  expect advice.directions[0].crosswind == steady(2.5)
  expect advice.actions() == [:stay_closed, :stay_open_unconfirmed, :stay_open]
}

test "a restriction on buses covers the more vulnerable classes" {
  expect advice_for(weather((_, _) => 5), ["bus"]).actions() == [:stay_open, :stay_open, :reopen]
  expect advice_for(History(), ["bus"]).actions() == [:close, :close, :stay_closed]
}

test "losing a sensor doesn't free a class that's held by a restriction on buses" {
  // This is between a motorcycle's limits, so only the restriction bars it.
  expect advice_for(weather((_, _) => 12), ["bus"]).actions() == [:close, :stay_open, :reopen]

  lost_at = each(0, 9)
  history = weather((name, age) => if name == "east_tower" and age == lost_at { none } else { 12 })
  expect advice_for(history, ["bus"]).actions() == [:close, :close, :stay_closed]
}

test "losing the reading that would close a class doesn't give an all clear" {
  lost_at = each(0, 3, 9)
  full = weather((name, age) => if name == "east_tower" and age == lost_at { 15 } else { 12 })
  expect advice_for(full, []).actions()[0] == :close

  lost = weather((name, age) => if name == "east_tower" and age == lost_at { none } else { 12 })
  expect advice_for(lost, []).actions()[0] == :stay_open_unconfirmed
}

test "a reading that lacks a measurement is a gap, until that's supplied" {
  var history = weather((name, age) => if name == "east_tower" and age == 3 { none } else { 5 })
  whole = steady_from(30, 5)
  history.add_wind(
    "east_tower",
    noon() - 3m,
    each(
      Reading { ..whole, sustained: none },
      Reading { ..whole, gust: none },
      Reading { ..whole, from: none },
    ),
  )
  expect advice_for(history, ["motorcycle"]).directions[0].classes[0].reopening?.minutes_to_go == 7

  history.add_wind("east_tower", noon() - 3m, whole)
  expect advice_for(history, ["motorcycle"]).actions()[0] == :reopen
}

test "a gale closes the bridge even if one of its measurements is lost" {
  gale = steady_from(30, 35)
  reading = each(
    Reading { ..gale, gust: none },
    Reading { ..gale, sustained: none },
    Reading { ..gale, from: none },
  )
  var history = weather((_, age) => if age == 0 { none } else { 5 })
  for sensor in example_site().sensors { history.add_wind(sensor.name, noon(), reading) }
  expect advice_for(history, []).actions() == [:close, :close, :close]
}

test "a partial reading that's sheltered or outvoted closes nothing, and is still a gap" {
  var history = weather((name, age) => if name == "west_tower" and age == 0 { none } else { 5 })
  history.add_wind(
    "west_tower",
    noon(),
    each(
      Reading { sustained: none, gust: 35, from: 30 },
      Reading { sustained: 35, gust: none, from: 210 },
      Reading { sustained: 35, gust: 35, from: none },
    ),
  )
  expect advice_for(history, ["motorcycle"]).actions()
    == [:stay_closed, :stay_open_unconfirmed, :stay_open_unconfirmed]
}

test "without a quorum, a sheltered reading can close a class even if it's partial" {
  var history = History()
  history.add_wind("west_tower", noon(), Reading { sustained: none, gust: 35, from: 30 })
  expect advice_for(history, []).actions() == [:close, :close, :close]
}

test "a lost mean may have been as high as its gust" {
  // This is over a bus's sustained limit, and under its limit for gusts.
  var history = History()
  history.add_pavement("to_asia", noon(), :dry)
  history.add_wind("midspan_south", noon(), Reading { sustained: none, gust: 24, from: 30 })
  expect advice_for(history, []).actions() == [:close, :close, :close]
}

test "calm that's stale, or still to come, reopens nothing" {
  calm = weather((_, _) => 5)
  expect advice_for(calm, ["motorcycle"], noon() + 59s).actions()[0] == :reopen
  expect advice_for(calm, ["motorcycle"], noon() + each(1m, 24h * 365_000)).actions()[0]
    == :stay_closed

  early = advice_for(calm, ["motorcycle"], noon() - 1s)
  expect early.actions()[0] == :stay_closed
  expect (early.at, early.later_readings) == (noon() - 1m, 6)
}

test "a frozen reading gives the advice that a missing one does, even in a tower's shelter" {
  missing = weather((name, age) => if name == "west_tower" and age == 0 { none } else { 5 })
  var frozen = copy missing
  reading = Reading {
    sustained: each(none, some(0)),
    gust: 0,
    from: each(none, some(30), some(90)),
  }

  frozen.add_wind("west_tower", noon(), reading)
  expect advice_for(frozen, ["motorcycle"]) == advice_for(missing, ["motorcycle"])
}

test "names that don't match the site are refused" {
  var stray_wind = History(), stray_pavement = History()
  stray_wind.add_wind("mast", noon(), steady_from(30, each(0, 30)))
  stray_pavement.add_pavement("north", noon(), :icy)
  expect advice_for(stray_wind, []) fails Mismatch.unknown_sensor("mast")
  expect advice_for(stray_pavement, []) fails Mismatch.unknown_direction("north")
  expect advice_for(History(), ["trucks"]) fails Mismatch.unknown_class("trucks")
  expect advise(
    example_site(),
    History(),
    Map.of_pairs([("to_asia", List<Text>())]),
    noon(),
  ) fails Mismatch.missing_direction("to_europe")
}

test "a barred class is told how long is left, and an open one nothing" {
  history = weather((_, age) => if age == 3 { 18 } else { 5 })
  classes = advice_for(history, ["motorcycle"]).directions[0].classes
  expect classes.map(class => class.action) == [:stay_closed, :close, :stay_open]
  expect classes.map(class => class.reopening?.minutes_to_go) == [some(7), some(7), none]
}

// Returns the sensor that closes motorcycles, given the mean and the gust at to_asia's sensors.
fn closing_sensor(winds: [(Speed, Speed)]) -> Text? {
  var history = History()
  history.add_pavement("to_asia", noon(), :dry)
  for index, (sustained, gust) in winds {
    sensor = example_site().directions[0].sensors[index]
    history.add_wind(sensor, noon(), Reading { sustained, gust, from: 90 })
  }

  :reading(cited) = try advice_for(history, []).directions[0].classes[0].cause else return none
  cited.sensor
}

test "the cause is the first reading with the highest gust, among those at the limit" {
  expect closing_sensor([(28, 30), (28, 32), (30, 31)]) == "midspan_south"
  expect closing_sensor([(28, 30), (28, 32), (30, 32)]) == "midspan_south"
  expect closing_sensor([(26, 37), (26, 36), (28, 28)]) == "east_tower"
  expect closing_sensor([(26, 38), (26, 36), (28, 28)]) == "west_tower"
  expect closing_sensor([(26, 37), (26, 36), (27, 28)]) is none
}

test "a class that no reading would close is held by the least vulnerable listed class" {
  listed: List<Text> = each(["truck", "bus"], ["bus", "truck"])
  classes = advice_for(weather((_, _) => 12), listed).directions[0].classes
  expect classes.map(class => class.cause) == [some(Cause.held_by("bus")), none, none]
}
