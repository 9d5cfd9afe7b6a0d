// Answers that may surprise an operator, and that README.md gives among the program's limits.
import server/scenarios { write_file }
import ../fixtures { example_site_json }
import ../main { with_example }
import ./helpers {
  add_rows, all_classes, all_sensors, calm, changes_in, clock, closes_every_class, entry,
  every_class, gale, has_none, lose_row, never_barred, pavement_columns, run_at, run_on_wind,
  run_replay, to_asia, unconfirmed, wind_columns, with_nothing_listed, write_pavement_minutes,
  write_readings, write_restrictions,
}

test "a gale at a sheltered sensor gets an all clear" with scenarios {
  with_example(() => {
    write_readings((sensor, _) => if sensor == "west_tower" { "40,50,30" } else { "5,7,30" })
    write_restrictions(all_classes)
    outcome = run_at(39)
    expect to_asia(outcome) == every_class("REOPEN")
    expect outcome.stdout.contains("west_tower: sheltered by a tower (40.00 gusting 50.00)\n")
  })
}

test "a gale along the deck gets an all clear" with scenarios {
  with_example(() => {
    write_readings((_, _) => "30,45,120")
    write_restrictions(all_classes)
    expect to_asia(run_at(39)) == every_class("REOPEN")
  })
}

test "a mean that's stuck at 0 is taken as real" with scenarios {
  with_example(() => {
    write_readings((_, _) => "28,30,90")
    write_restrictions(all_classes)
    expect to_asia(run_at(39))
      == "motorcycle: {has_none}; needs the sustained wind to drop; truck: REOPEN; bus: REOPEN"

    write_readings((_, _) => "0,30,90")
    stuck = run_at(39)
    expect stuck.stdout.contains("to_asia: 0.00 gusting 15.00,")
    expect to_asia(stuck) == every_class("REOPEN")
  })
}

test "a dead sensor blocks reopening, and taking it off the list drops its wind" with scenarios {
  with_example(() => {
    write_readings((sensor, _) => if sensor == "midspan_south" { "24,60,90" } else { calm })
    lose_row("wind", "midspan_south", 39)
    write_restrictions(all_classes)
    expect to_asia(run_at(39)) == every_class("{has_none}; needs a reading from midspan_south")

    write_file("site", example_site_json.replace(`"midspan_south", `, ""))
    expect to_asia(run_at(39)) == every_class("REOPEN")
  })
}

test "a lost minute that would have closed a class is forgotten after the calm minutes"
    with scenarios {
  with_nothing_listed(() => {
    write_readings((_, minute) => if minute == 12 { "30,36,90" } else { "24,28,90" })
    seen = run_replay()
    expect changes_in(seen)
      == ["00:12 to_asia motorcycle: CLOSE", "00:12 to_europe motorcycle: CLOSE"]
    expect entry(seen, "motorcycle")
      == "1 closure, barred 28 minutes (wind 28, gap 0, waiting 0), longest 28, unconfirmed 0"

    for sensor in all_sensors { lose_row("wind", sensor, 12) }
    unseen = run_replay()
    expect changes_in(unseen).is_empty()
    expect unseen.count("{never_barred}, unconfirmed 10\n") == 6
  })
}

test "pavement reports that are each a minute late keep every class barred in a calm"
    with scenarios {
  with_example(() => {
    write_readings((_, _) => calm)
    write_restrictions(all_classes)
    write_pavement_minutes("10")
    write_file("pavement", "{pavement_columns}\n")
    for minute in [1, 11, 21, 31] {
      add_rows("pavement", "{clock(minute)},to_asia,dry\n{clock(minute)},to_europe,dry\n")
    }

    output = run_replay()
    expect changes_in(output).is_empty()
    for class in all_classes {
      expect entry(output, class)
        == "0 closures, barred 30 minutes (wind 0, gap 3, waiting 27), longest 30, unconfirmed 0"
    }
  })
}

test "an outvoted partial reading is shown as no reading, even in a gale" with scenarios {
  with_nothing_listed(() => {
    write_readings((sensor, _) => if sensor == "midspan_south" { "50,60," } else { calm })
    outcome = run_at(39)
    expect outcome.stdout.contains("sensor midspan_south: no reading\n")
    expect to_asia(outcome) == every_class(unconfirmed)
  })
}

test "two stray quotes turn the rows between them into a note, with no warning" with scenarios {
  with_nothing_listed(() => {
    wind = """
      {wind_columns},note
      {clock(38)},west_tower,{calm},"
      {clock(39)},west_tower,{gale},
      {clock(39)},east_tower,{calm},"

      """
    outcome = run_on_wind(wind)
    expect to_asia(outcome) == every_class(unconfirmed)
    expect outcome.stderr == "" and not outcome.stdout.contains("Warning")
    expect closes_every_class(run_on_wind(wind.replace(`"`, "")))
  })
}
