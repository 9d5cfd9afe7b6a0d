// These tests run the real main on a simulated machine.
import server/scenarios { CommandResult, move_clock, run_command, start_command, write_file }
import ./command/helpers {
  Source, add_rows, all_classes, breeze, calm, changes_in, clock, entry, every_class, gale,
  has_none, inputs, lose_row, lost_row_warning, never_barred, pavement_columns, refused,
  refused_for_the_clock, run_at, run_replay, to_asia, unconfirmed, wind_columns,
  with_nothing_listed, write_readings, write_restrictions,
}
import ./fixtures { example_site_json }

const example_restrictions: Str = embed "../example/restrictions.json"
const example_wind: Str = embed "../example/wind.csv"
const example_pavement: Str = embed "../example/pavement.csv"
const example_advice: Str = embed "../example/advice.txt"

const example = "site restrictions wind pavement --at 2027-01-07T08:30:00+03:00"

// Runs a scene on a machine that has the example's four files.
pub fn with_example(scene: fn()) {
  scenarios.run(
    main,
    autostart: false,
    files: [
      ("site", example_site_json),
      ("restrictions", example_restrictions),
      ("wind", example_wind),
      ("pavement", example_pavement),
    ],
    scene,
  )
}

test "the example gives its advice" with scenarios {
  with_example(() => {
    expect run_command(example) == CommandResult { stdout: example_advice }
  })
}

test "without --at the advice is for the present, so the example reopens nothing" with scenarios {
  with_example(() => {
    output = run_command(inputs).stdout
    expect output == run_command("{inputs} --at {Clock.now()}").stdout
    expect output.contains("to_asia: wind unknown, pavement unknown (taken as icy)")
    expect output.contains("needs a pavement reading")
    expect not output.contains("REOPEN")
  })
}

test "readings from later than the advice get a warning" with scenarios {
  with_example(() => {
    output = run_command("{inputs} --at 2027-01-07T05:29:59Z").stdout
    expect output.lines()[1] == "Warning: ignored 5 readings from after that time."
    expect output.contains("bus: stay closed\n    needs 1 more calm minute (has 9)")
  })
}

test "a gale closes a class, and an outvoted sensor is named" with scenarios {
  with_example(() => {
    rows = ["west_tower,23,30,210", "midspan_north,2,3,210", "east_tower,24,31,240"]
    write_file(
      "wind",
      "{wind_columns}\n" + rows.map(row => "2027-01-07T05:30:00Z,{row}\n").join(""),
    )
    output = run_command(example).stdout
    expect output.contains("bus: CLOSE\n")
    expect output.contains("sensor midspan_north: outvoted by its peers (2.00 gusting 3.00)\n")
  })
}

test "bad input gives a reason and no advice" with scenarios {
  with_example(() => {
    expect run_command("site x wind pavement") == refused(`"x": no such file or folder`)
    expect run_command("{inputs} --at noon").exit_code == 2

    write_file("restrictions", `{"to_asia": []}`)
    expect run_command(example) == refused("the restrictions don't say what's barred for to_europe")

    write_file("wind", "{wind_columns}\n2027-01-07T05:30:00Z,west_tower,9,8,0\n")
    expect run_command(example) == refused("wind: line 2: the gust is below the mean speed")
  })
}

test "a direction that's listed twice can't hide a restriction" with scenarios {
  with_example(() => {
    write_file("restrictions", `{"to_asia": ["bus"], "to_europe": [], "to_asia": []}`)
    expect run_command(example).exit_code == 2
  })
}

test "advice that can't be delivered isn't a success" with scenarios {
  with_example(() => {
    process = start_command(example)
    process.close_output()
    expect process.wait_for_exit(1m) == 3
  })
}

test "--json gives the same advice to a program" with scenarios {
  with_example(() => {
    output = run_command("{example} --json").stdout
    expect output.starts_with(`{"at":"2027-01-07T05:30:00.000Z","later_readings":0,"directions":[`)
    expect output.contains(`{"name":"to_asia","pavement":"wet","crosswind":{"sustained":11.72,`)
    expect output.contains(`{"name":"midspan_north","standing":"silent"}`)
    expect output.contains(`{"name":"bus","action":"reopen"}`)
    expect output.contains(`"calm_minutes":4,"minutes_to_go":6,"needs":[]`)
    expect output.contains(`"needs":[{"reading_from":"midspan_north"},{"more_trusted_sensors":1}]`)
  })
}

table Input    | file: Str      | text: Str {
  site         | "site"         | example_site_json
  restrictions | "restrictions" | example_restrictions
  wind         | "wind"         | example_wind
  pavement     | "pavement"     | example_pavement
}

// Changes one byte of an input, or cuts it off there.
test "damaged input gives advice or a reason, and never both" (
  input: Input,
  position: u16,
  new_byte: u8?,
) with scenarios {
  var damaged = copy input.text.bytes
  index = Int(position) % damaged.size
  if new_byte is some(byte) { damaged[index] = byte } else { damaged.truncate(index) }

  last_line = damaged.count(byte => byte == '\n') + 1
  loses_row = input is :wind | :pavement and last_line > 1 and not damaged.ends_with("\n")

  with_example(() => {
    write_file(input.file, damaged)
    outcome = run_command(example)
    expect outcome.exit_code == if outcome.stdout.is_empty() { 2 } else { 0 }
    if outcome.stdout.is_empty() {
      expect not outcome.stderr.is_empty()
    } else {
      expect outcome.stderr == if loses_row { lost_row_warning(input.file, last_line) } else { "" }
    }
  })
}

test "a logger whose clock is three hours ahead gets no advice, except under --at" with scenarios {
  with_example(() => {
    now = Clock.now().round_down(1m)
    write_readings(
      (_, minute) => if minute == 180 { gale } else { calm },
      first: -9,
      last: 180,
      origin: now,
    )
    write_restrictions(all_classes)
    expect run_command(inputs) == refused_for_the_clock(now + 3h)

    outcome = run_command("{inputs} --at {now}")
    expect outcome.stdout.lines()[1] == "Warning: ignored 1,080 readings from after that time."
    expect to_asia(outcome) == every_class("REOPEN")
  })
}

test "a logger whose clock is a minute ahead only gets a warning" with scenarios {
  with_example(() => {
    now = Clock.now().round_down(1m)
    write_readings(
      (_, minute) => if minute == 1 { gale } else { calm },
      first: -9,
      last: 1,
      origin: now,
    )
    write_restrictions(all_classes)
    outcome = run_command(inputs)
    expect outcome.stdout.lines()[1] == "Warning: ignored 6 readings from after that time."
    expect to_asia(outcome) == every_class("REOPEN")
  })
}

// Around the limit, and thousands of years past it.
const leads = [-20, 1, 2, 3, 4, 180, 4_000_000_000]
type Lead = Int where 0 <= it < leads.size
type Second = Int where 0 <= it < 60

test "the present gets advice just when no reading is more than two minutes ahead" (
  rows: [(Source, Lead)?; 3],
  second: Second,
) with scenarios {
  with_example(() => {
    now = Clock.now().round_down(1m)
    move_clock(1s * second)
    write_readings((_, _) => calm, first: -9, last: 0, origin: now)

    var latest = now
    for row in rows {
      (source, lead) = row else continue
      at = now + 1m * leads[lead]
      add_rows(source.file, "{at},{source.cells}\n")
      latest = max(latest, at)
    }

    write_restrictions(all_classes)
    outcome = run_command(inputs)
    as_of_now = run_command("{inputs} --at {now}")
    expect to_asia(as_of_now) == every_class("REOPEN")
    expect outcome == if latest > now + 2m { refused_for_the_clock(latest) } else { as_of_now }
  })
}

// The tests below have pavement stations that report every few minutes.
fn write_pavement_minutes(value: Str) {
  field = "\"pavement_minutes\": {value}"
  write_file("site", example_site_json.replace(`"quorum"`, "{field}, \"quorum\""))
}

// Writes the reports from 00:00 on, ten minutes apart. to_europe's are dry, and a blank is lost.
fn write_reports(to_asia_reports: [Str]) {
  var rows = "{pavement_columns}\n"
  for index, pavement in to_asia_reports {
    rows.add("{clock(10 * index)},to_asia,{pavement}\n{clock(10 * index)},to_europe,dry\n")
  }

  write_file("pavement", rows)
}

fn with_ten_minute_reports(scene: fn()) {
  with_nothing_listed(() => {
    write_readings((_, _) => breeze)
    write_pavement_minutes("10")
    write_reports(["dry"; 4])
    scene()
  })
}

test "a carried pavement is shown as any other, and isn't a later reading" with scenarios {
  with_ten_minute_reports(() => {
    output = run_at(25).stdout
    expect output.count(": stay open\n") == 6
    expect output.lines()[1] == "Warning: ignored 58 readings from after that time."
    expect output.lines()[3] == "to_asia: 8.00 gusting 10.00, pavement dry"
    expect run_at(25, "--json").stdout
      .contains(`"later_readings":58,"directions":[{"name":"to_asia","pavement":"dry","crosswind"`)
  })
}

test "nothing carries over if pavement_minutes is 1 or is left out" with scenarios {
  with_ten_minute_reports(() => {
    write_pavement_minutes("1")
    output = run_at(25).stdout
    expect output.count(": 8.00 gusting 10.00, pavement unknown (taken as icy)\n") == 2
    expect output.count("motorcycle: CLOSE\n") == 2
    expect output.count("  truck: {unconfirmed}\n  bus: {unconfirmed}\n") == 2

    write_file("site", example_site_json)
    expect run_at(25).stdout == output
  })
}

test "minutes with a carried pavement are calm" with scenarios {
  with_ten_minute_reports(() => {
    write_restrictions(all_classes)
    expect to_asia(run_at(15)) == every_class("REOPEN")
  })
}

test "an icy report bars motorcycles until the next, and through their calm minutes"
    with scenarios {
  with_ten_minute_reports(() => {
    write_reports(["dry", "icy", "dry", "dry"])
    output = run_replay(since: 9)
    expect changes_in(output)
      == ["00:10 to_asia motorcycle: CLOSE", "00:29 to_asia motorcycle: REOPEN"]
    expect entry(output, "motorcycle")
      == "1 closure, barred 19 minutes (wind 10, gap 0, waiting 9), longest 19, unconfirmed 0"
    expect output.count("{never_barred}, unconfirmed 0\n") == 5
  })
}

test "losing that report bars them for just as long, as a gap" with scenarios {
  with_ten_minute_reports(() => {
    write_reports(["dry", "", "dry", "dry"])
    output = run_replay(since: 9)
    expect changes_in(output)
      == ["00:10 to_asia motorcycle: CLOSE", "00:29 to_asia motorcycle: REOPEN"]
    expect entry(output, "motorcycle")
      == "1 closure, barred 19 minutes (wind 0, gap 10, waiting 9), longest 19, unconfirmed 0"
    expect entry(output, each("truck", "bus")) == "{never_barred}, unconfirmed 19"
  })
}

test "a cause has its own minute's carried pavement, and a limit has the latest" with scenarios {
  with_ten_minute_reports(() => {
    write_readings((_, minute) => if minute == 17 { "24,28,90" } else { breeze })
    write_reports(["dry", "wet", "dry", "dry"])
    output = run_at(22).stdout
    expect output.contains("""
      to_asia: 8.00 gusting 10.00, pavement dry
        motorcycle: CLOSE
          because west_tower read 12.00 gusting 14.00 at {clock(17)}, pavement wet, limit 12.00 gusting 17.00
          needs 5 more calm minutes (has 5), below 11.00 gusting 16.00
        truck: stay open
      """)
    expect output.count(": stay open\n") == 5
  })
}

test "wind doesn't carry over" with scenarios {
  with_ten_minute_reports(() => {
    write_restrictions(["motorcycle"])
    lose_row("wind", "midspan_south", 25)
    expect to_asia(run_at(29))
      == "motorcycle: stay closed; needs 6 more calm minutes (has 4); "
        + "truck: {unconfirmed}; bus: {unconfirmed}"
  })
}

test "an hourly report counts long after it has left the calm minutes" with scenarios {
  with_ten_minute_reports(() => {
    write_pavement_minutes("60")
    write_reports(["dry"])
    expect run_at(39).stdout.count(": stay open\n") == 6
  })
}

test "any other pavement_minutes is refused by name" with scenarios {
  with_ten_minute_reports(() => {
    write_pavement_minutes(each("0", "-10", "7", "2.5", "120", "null", `"10"`))
    outcome = run_at(25)
    expect outcome.exit_code == 2 and outcome.stdout == ""
    expect outcome.stderr.starts_with(`crosswind: site: "pavement_minutes": `)
  })
}

test "the clock is checked by a report's own time, however far it carries" with scenarios {
  with_example(() => {
    hour = Clock.now().round_down(1h) + 2h
    write_pavement_minutes("60")
    write_file("wind", "")
    write_file("pavement", "{pavement_columns}\n{hour},to_asia,dry\n")

    move_clock(hour - 3m - Clock.now())
    expect run_command(inputs) == refused_for_the_clock(hour)
    move_clock(1m)
    expect run_command(inputs).stdout.lines()[1]
      == "Warning: ignored 1 reading from after that time."
  })
}

test "ice that's reported between the due times closes motorcycles, and keeps them closed"
    with scenarios {
  with_ten_minute_reports(() => {
    add_rows("pavement", "{clock(13)},to_asia,icy\n")
    open = run_at(15)
    expect open.stderr == "" and open.stdout.contains("""
      to_asia: 8.00 gusting 10.00, pavement icy
        motorcycle: CLOSE
          because west_tower read 8.00 gusting 10.00 at {clock(15)}, pavement icy, limit 6.00 gusting 11.00
      """)
    expect to_asia(open).ends_with("; truck: stay open; bus: stay open")

    write_restrictions(["motorcycle"])
    listed = run_at(15)
    expect listed.stderr == "" and listed.stdout.contains("""
      to_asia: 8.00 gusting 10.00, pavement icy
        motorcycle: stay closed
          needs 10 more calm minutes (has 0), below 3.00 gusting 8.00
      """)
    expect to_asia(listed).ends_with("; truck: stay open; bus: stay open")
  })
}

test "a replay heeds that ice until the next report, due or not" with scenarios {
  (further, reopening, totals) = each(
    ("", "00:29", "16 minutes (wind 7, gap 0, waiting 9), longest 16"),
    (
      "2027-01-06T00:16:00Z,to_asia,dry\n",
      "00:25",
      "12 minutes (wind 3, gap 0, waiting 9), longest 12",
    ),
  )
  with_ten_minute_reports(() => {
    add_rows("pavement", "{clock(13)},to_asia,icy\n{further}")
    output = run_replay(since: 9)
    expect changes_in(output)
      == ["00:13 to_asia motorcycle: CLOSE", "{reopening} to_asia motorcycle: REOPEN"]
    expect entry(output, "motorcycle") == "1 closure, barred {totals}, unconfirmed 0"
    expect output.count("{never_barred}, unconfirmed 0\n") == 5
  })
}

test "one stray dry report doesn't override the icy ones after it" with scenarios {
  with_ten_minute_reports(() => {
    write_pavement_minutes("60")
    write_restrictions(["motorcycle"])
    write_reports(["icy"])
    for minute in 1..=39 {
      add_rows("pavement", "{clock(minute)},to_asia,{if minute == 1 { "dry" } else { "icy" }}\n")
    }

    outcome = run_at(39)
    expect outcome.stderr == ""
    expect outcome.stdout.contains("to_asia: 8.00 gusting 10.00, pavement icy\n")
    expect to_asia(outcome).starts_with("motorcycle: {has_none};")
  })
}

test "an extra report doesn't stand in for a due one that's lost" with scenarios {
  with_ten_minute_reports(() => {
    write_restrictions(["motorcycle"])
    write_reports(["dry", "dry", "", "dry"])
    add_rows("pavement", "{clock(13)},to_asia,wet\n")
    outcome = run_at(22)
    expect outcome.stderr == ""
    expect outcome.stdout.contains("to_asia: 8.00 gusting 10.00, pavement unknown (taken as icy)\n")
    expect to_asia(outcome).starts_with("motorcycle: {has_none};")
    expect to_asia(outcome).ends_with("; truck: {unconfirmed}; bus: {unconfirmed}")
  })
}
