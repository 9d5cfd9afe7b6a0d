// Sensors whose readings are set aside or lost.
import server/scenarios
import ../main { with_example }
import ./helpers {
  all_classes, because_outvoted, breeze, calm, clock, every_class, gale, has_none, run_at, to_asia,
  unconfirmed, write_readings, write_restrictions,
}

const has_three = "stay closed; needs 7 more calm minutes (has 3)"
const read_gale = "read 25.00 gusting 30.00 at 2027-01-06T00:39:00Z, pavement dry"

// Like `every_class`, for advice that names each class's closing limit on dry pavement.
fn by_closing_limit(advice: fn(Str) -> Text) -> Text {
  "motorcycle: {advice("14.00 gusting 19.00")}; truck: {advice("18.00 gusting 23.00")}; "
    + "bus: {advice("22.00 gusting 27.00")}"
}

test "two frozen sensors don't outvote a gale" with scenarios {
  with_example(() => {
    write_readings(
      (sensor, _) => if sensor.ends_with("tower") { "0,0,90" } else { gale },
      first: 30,
    )
    needs = "needs a reading from west_tower; needs a reading from east_tower; "
      + "needs 1 more trusted sensor; needs the sustained wind to drop; needs the gusts to drop"
    write_restrictions(all_classes)
    expect to_asia(run_at(39)) == every_class("{has_none}; {needs}")

    write_restrictions([])
    expect to_asia(run_at(39)) == by_closing_limit(limit => {
      "CLOSE; because midspan_south {read_gale}, limit {limit}; "
        + "needs 10 more calm minutes (has 0); {needs}"
    })
  })
}

test "a minute with a frozen sensor is a gap, but the least gust is a reading" with scenarios {
  with_example(() => {
    write_readings(
      (sensor, minute) => if sensor == "midspan_south" and minute == 36 { "0,0,90" } else { calm },
      first: 30,
    )

    write_restrictions(all_classes)
    expect to_asia(run_at(39)) == every_class(has_three)

    write_restrictions([])
    expect to_asia(run_at(39)) == every_class(unconfirmed)

    write_readings((_, _) => "0,0.01,90", first: 30)
    write_restrictions(all_classes)
    expect to_asia(run_at(39)) == every_class("REOPEN")
  })
}

test "an outvoted gale isn't a calm, and its sensor is named" with scenarios {
  with_example(() => {
    write_readings((sensor, _) => if sensor == "midspan_south" { gale } else { calm }, first: 30)
    write_restrictions(all_classes)
    expect to_asia(run_at(39))
      == every_class("{has_none}; needs the wind to drop at midspan_south, though it's outvoted")
    expect run_at(39, "--json").stdout.contains(`"needs":[{"lower_wind_at":"midspan_south"}]`)

    write_restrictions([])
    expect to_asia(run_at(39))
      == by_closing_limit(limit => "{unconfirmed}; {because_outvoted} {read_gale}, limit {limit}")
  })
}

test "an earlier outvoted wind counts for each class whose limit it reached" with scenarios {
  with_example(() => {
    write_readings(
      (sensor, minute) => if sensor == "midspan_south" and minute == 36 {
        "30,36,90"
      } else {
        calm
      },
      first: 30,
    )

    write_restrictions(all_classes)
    expect to_asia(run_at(39)) == "motorcycle: {has_three}; truck: {has_three}; bus: REOPEN"

    write_restrictions([])
    expect to_asia(run_at(39))
      == "motorcycle: {unconfirmed}; {because_outvoted} read 15.00 gusting 18.00 at "
        + "{clock(36)}, pavement dry, limit 14.00 gusting 19.00; "
        + "truck: stay open; bus: stay open"
  })
}

test "an outvoted reading that's low delays nothing" with scenarios {
  with_example(() => {
    write_readings(
      (sensor, _) => if sensor == "midspan_south" { "2,3,90" } else { breeze },
      first: 30,
    )
    write_restrictions(all_classes)
    outcome = run_at(39)
    expect outcome.stdout.contains("sensor midspan_south: outvoted")
    expect to_asia(outcome) == every_class("REOPEN")
  })
}
