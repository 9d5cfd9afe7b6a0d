// These tests run the real main on a simulated machine.
import json
import time
import server/scenarios { CommandResult, move_clock, run_command, start_command, write_file }
import ./command/helpers {
  Source, add_rows, all_classes, because_outvoted, breeze, calm, changes_in, clock, entry,
  every_class, gale, has_none, inputs, lose_row, lost_row_warning, never_barred, pavement_columns,
  refused, refused_for_the_clock, run_at, run_replay, to_asia, unconfirmed, wind_columns,
  with_nothing_listed, write_readings, write_restrictions,
}
import ./fixtures { example_site_json }

const example_restrictions: Str = embed "../example/restrictions.json"
const example_wind: Str = embed "../example/wind.csv"
const example_pavement: Str = embed "../example/pavement.csv"
const example_advice: Str = embed "../example/advice.txt"

const example = "site restrictions wind pavement --at 2027-01-07T08:30:00+03:00"

// Runs a scene on a machine that has the example's four files.
pub fn with_example(scene: fn()) {
  scenarios.run(
    main,
    autostart: false,
    files: [
      ("site", example_site_json),
      ("restrictions", example_restrictions),
      ("wind", example_wind),
      ("pavement", example_pavement),
    ],
    scene,
  )
}

test "the example gives its advice" with scenarios {
  with_example(() => {
    expect run_command(example) == CommandResult { stdout: example_advice }
  })
}

test "without --at the advice is for the present, so the example reopens nothing" with scenarios {
  with_example(() => {
    output = run_command(inputs).stdout
    expect output == run_command("{inputs} --at {Clock.now()}").stdout
    expect output.contains("to_asia: wind unknown, pavement unknown (taken as icy)")
    expect output.contains("needs a pavement reading")
    expect not output.contains("REOPEN")
  })
}

test "readings from later than the advice get a warning" with scenarios {
  with_example(() => {
    output = run_command("{inputs} --at 2027-01-07T05:29:59Z").stdout
    expect output.lines()[1] == "Warning: ignored 5 readings from after that time."
    expect output.contains("bus: stay closed\n    needs 1 more calm minute (has 9)")
  })
}

test "a gale closes a class, and an outvoted sensor is named" with scenarios {
  with_example(() => {
    rows = ["west_tower,23,30,210", "midspan_north,2,3,210", "east_tower,24,31,240"]
    write_file(
      "wind",
      "{wind_columns}\n" + rows.map(row => "2027-01-07T05:30:00Z,{row}\n").join(""),
    )
    output = run_command(example).stdout
    expect output.contains("bus: CLOSE\n")
    expect output.contains("sensor midspan_north: outvoted by its peers (2.00 gusting 3.00)\n")
  })
}

test "bad input gives a reason and no advice" with scenarios {
  with_example(() => {
    expect run_command("site x wind pavement") == refused(`"x": no such file or folder`)
    expect run_command("{inputs} --at noon").exit_code == 2

    write_file("restrictions", `{"to_asia": []}`)
    expect run_command(example) == refused("the restrictions don't say what's barred for to_europe")

    write_file("wind", "{wind_columns}\n2027-01-07T05:30:00Z,west_tower,9,8,0\n")
    expect run_command(example) == refused("wind: line 2: the gust is below the mean speed")
  })
}

test "a direction that's listed twice can't hide a restriction" with scenarios {
  with_example(() => {
    write_file("restrictions", `{"to_asia": ["bus"], "to_europe": [], "to_asia": []}`)
    expect run_command(example).exit_code == 2
  })
}

test "advice that can't be delivered isn't a success" with scenarios {
  with_example(() => {
    process = start_command(example)
    process.close_output()
    expect process.wait_for_exit(1m) == 3
  })
}

test "--json gives the same advice to a program" with scenarios {
  with_example(() => {
    output = run_command("{example} --json").stdout
    expect output.starts_with(`{"at":"2027-01-07T05:30:00.000Z","later_readings":0,"directions":[`)
    expect output.contains(`{"name":"to_asia","pavement":"wet","crosswind":{"sustained":11.72,`)
    expect output.contains(`{"name":"midspan_north","standing":"silent"}`)
    expect output.contains(`{"name":"bus","action":"reopen"}`)
    expect output.contains(`"calm_minutes":4,"minutes_to_go":6,"needs":[]`)
    expect output.contains(`"needs":[{"reading_from":"midspan_north"},{"more_trusted_sensors":1}]`)
  })
}

table Input    | file: Str      | text: Str {
  site         | "site"         | example_site_json
  restrictions | "restrictions" | example_restrictions
  wind         | "wind"         | example_wind
  pavement     | "pavement"     | example_pavement
}

// Changes one byte of an input, or cuts it off there.
test "damaged input gives advice or a reason, and never both" (
  input: Input,
  position: u16,
  new_byte: u8?,
) with scenarios {
  var damaged = copy input.text.bytes
  index = Int(position) % damaged.size
  if new_byte is some(byte) { damaged[index] = byte } else { damaged.truncate(index) }

  last_line = damaged.count(byte => byte == '\n') + 1
  loses_row = input is :wind | :pavement and last_line > 1 and not damaged.ends_with("\n")

  with_example(() => {
    write_file(input.file, damaged)
    outcome = run_command(example)
    expect outcome.exit_code == if outcome.stdout.is_empty() { 2 } else { 0 }
    if outcome.stdout.is_empty() {
      expect not outcome.stderr.is_empty()
    } else {
      expect outcome.stderr == if loses_row { lost_row_warning(input.file, last_line) } else { "" }
    }
  })
}

test "a logger whose clock is three hours ahead gets no advice, except under --at" with scenarios {
  with_example(() => {
    now = Clock.now().round_down(1m)
    write_readings(
      (_, minute) => if minute == 180 { gale } else { calm },
      first: -9,
      last: 180,
      origin: now,
    )
    write_restrictions(all_classes)
    expect run_command(inputs) == refused_for_the_clock(now + 3h)

    outcome = run_command("{inputs} --at {now}")
    expect outcome.stdout.lines()[1] == "Warning: ignored 1,080 readings from after that time."
    expect to_asia(outcome) == every_class("REOPEN")
  })
}

test "a logger whose clock is a minute ahead only gets a warning" with scenarios {
  with_example(() => {
    now = Clock.now().round_down(1m)
    write_readings(
      (_, minute) => if minute == 1 { gale } else { calm },
      first: -9,
      last: 1,
      origin: now,
    )
    write_restrictions(all_classes)
    outcome = run_command(inputs)
    expect outcome.stdout.lines()[1] == "Warning: ignored 6 readings from after that time."
    expect to_asia(outcome) == every_class("REOPEN")
  })
}

// Around the limit, and thousands of years past it.
const leads = [-20, 1, 2, 3, 4, 180, 4_000_000_000]
type Lead = Int where 0 <= it < leads.size
type Second = Int where 0 <= it < 60

test "the present gets advice just when no reading is more than two minutes ahead" (
  rows: [(Source, Lead)?; 3],
  second: Second,
) with scenarios {
  with_example(() => {
    now = Clock.now().round_down(1m)
    move_clock(1s * second)
    write_readings((_, _) => calm, first: -9, last: 0, origin: now)

    var latest = now
    for row in rows {
      (source, lead) = row else continue
      at = now + 1m * leads[lead]
      add_rows(source.file, "{at},{source.cells}\n")
      latest = max(latest, at)
    }

    write_restrictions(all_classes)
    outcome = run_command(inputs)
    as_of_now = run_command("{inputs} --at {now}")
    expect to_asia(as_of_now) == every_class("REOPEN")
    expect outcome == if latest > now + 2m { refused_for_the_clock(latest) } else { as_of_now }
  })
}

fn squall(sensor: Str, minute: Int) -> Text {
  if minute is not 12..=14 { return calm }
  if sensor == "midspan_south" { "30,36,90" } else { "24,28,90" }
}

test "a squall is replayed in text" with scenarios {
  with_nothing_listed(() => {
    write_readings(squall)
    expect run_replay() == """
      Replay from {clock(10)} to {clock(39)} (30 minutes). Speeds are crosswinds in m/s.

      2027-01-06T00:12:00Z to_asia motorcycle: CLOSE
        because midspan_south read 15.00 gusting 18.00 at {clock(12)}, pavement dry, limit 14.00 gusting 19.00
      2027-01-06T00:24:00Z to_asia motorcycle: REOPEN

      to_asia:
        motorcycle: 1 closure, barred 12 minutes (wind 3, gap 0, waiting 9), longest 12, unconfirmed 0
        truck: {never_barred}, unconfirmed 0
        bus: {never_barred}, unconfirmed 0
        barred at the end: none

      to_europe:
        motorcycle: {never_barred}, unconfirmed 0
        truck: {never_barred}, unconfirmed 0
        bus: {never_barred}, unconfirmed 0
        barred at the end: none

      """
  })
}

test "a squall is replayed in JSON" with scenarios {
  zeros = `"closures":0,"barred":0,"wind":0,"gap":0,"waiting":0,"longest":0,"unconfirmed":0}`
  expected = [
    `{"since":"2027-01-06T00:10:00.000Z","at":"2027-01-06T00:39:00.000Z","later_readings":0,`,
    `"changes":[`,
    `{"at":"2027-01-06T00:12:00.000Z","direction":"to_asia","class":"motorcycle","action":"close",`,
    `"cause":{"reading":{"at":"2027-01-06T00:12:00.000Z","sensor":"midspan_south",`,
    `"crosswind":{"sustained":15.00,"gust":18.00},"pavement":"dry",`,
    `"limit":{"sustained":14.00,"gust":19.00}}}},`,
    `{"at":"2027-01-06T00:24:00.000Z","direction":"to_asia","class":"motorcycle",`,
    `"action":"reopen"}],`,
    `"totals":[{"direction":"to_asia","class":"motorcycle",`,
    `"closures":1,"barred":12,"wind":3,"gap":0,"waiting":9,"longest":12,"unconfirmed":0}`,
    `,{"direction":"to_asia","class":"truck",` + zeros,
    `,{"direction":"to_asia","class":"bus",` + zeros,
    `,{"direction":"to_europe","class":"motorcycle",` + zeros,
    `,{"direction":"to_europe","class":"truck",` + zeros,
    `,{"direction":"to_europe","class":"bus",` + zeros,
    `],"restrictions":{"to_asia":[],"to_europe":[]}}`,
  ]

  with_nothing_listed(() => {
    write_readings(squall)
    expect run_replay("--json") == "{expected.join("")}\n"
  })
}

test "a replay has from one minute to 366 days" with scenarios {
  with_nothing_listed(() => {
    write_readings((_, _) => calm)
    replay_since = "{inputs} --at {clock(39)} --since"

    shortest = run_command("{replay_since} 2027-01-06T00:39:30Z").stdout
    expect shortest.lines()[..3] == [
      "Replay from {clock(39)} to {clock(39)} (1 minute). Speeds are crosswinds in m/s.",
      "",
      "to_asia:",
    ]
    expect shortest.count("{never_barred}, unconfirmed 0\n") == 6
    expect run_command("{replay_since} {clock(40)}")
      == refused("the replay's first minute is after its last")

    longest = run_command("{replay_since} 2026-01-05T00:40:00Z").stdout
    expect longest.contains("(527,040 minutes)")
    expect longest.count("{never_barred}, unconfirmed 527,009\n") == 6
    expect run_command("{replay_since} 2026-01-05T00:39:00Z")
      == refused("the replay has more than 527,040 minutes (366 days)")
  })
}

test "a replay has the refusals and warnings of ordinary advice" with scenarios {
  with_example(() => {
    now = Clock.now().round_down(1m)
    to_the_present = "{inputs} --since {now - 4m}"
    write_readings((_, _) => calm, first: -6, last: 3, origin: now)
    expect run_command(to_the_present) == refused_for_the_clock(now + 3m)

    write_readings((_, _) => calm, first: -7, last: 2, origin: now)
    write_file("pavement", "{pavement_columns}\n2027-01")
    outcome = run_command(to_the_present)
    expect outcome.stdout.contains(" to {time.Timestamp.of(now)} (5 minutes)")
    expect outcome.stdout.lines()[1] == "Warning: ignored 8 readings from after that time."
    expect outcome.stderr == lost_row_warning("pavement", 2)

    process = start_command(to_the_present)
    process.close_output()
    expect process.wait_for_exit(1m) == 3

    write_readings((_, _) => calm, first: -9, last: 0, origin: now)
    write_restrictions(["trucks"])
    expect run_command(to_the_present) == refused("the site has no class called trucks")
  })
}

fn because_of_squall(minute: Int) -> Text {
  "because midspan_south read 15.00 gusting 18.00 at {clock(minute)}, pavement dry, "
    + "limit 14.00 gusting 19.00\n"
}

test "a lost row is counted as a gap, unless other sensors show the wind" with scenarios {
  with_nothing_listed(() => {
    write_readings(squall)
    lose_row("wind", "midspan_south", 20)
    output = run_replay()
    expect changes_in(output)
      == ["00:12 to_asia motorcycle: CLOSE", "00:30 to_asia motorcycle: REOPEN"]
    expect entry(output, "motorcycle")
      == "1 closure, barred 18 minutes (wind 3, gap 1, waiting 14), longest 18, unconfirmed 0"
    expect entry(output, each("truck", "bus")) == "{never_barred}, unconfirmed 10"

    write_readings(squall)
    lose_row("wind", "midspan_south", 13)
    expect entry(run_replay(), "motorcycle")
      == "1 closure, barred 12 minutes (wind 3, gap 0, waiting 9), longest 12, unconfirmed 0"
  })
}

test "readings before a replay count, and its restrictions carry on into the next" with scenarios {
  with_nothing_listed(() => {
    write_readings(squall)
    output = run_replay(since: 16, at: 20)
    expect output.lines()[1] == "Warning: ignored 114 readings from after that time."
    expect changes_in(output) == ["00:16 to_asia motorcycle: CLOSE"]
    expect output.contains(because_of_squall(14))
    expect entry(output, "motorcycle")
      == "1 closure, barred 5 minutes (wind 0, gap 0, waiting 5), longest 5, unconfirmed 0"
    expect entry(output, "barred at the end") == "motorcycle"

    document = json.parse(run_replay("--json", since: 16, at: 20))
    write_file("restrictions", document.at("restrictions").json())
    next = run_replay(since: 21)
    expect changes_in(next) == ["00:24 to_asia motorcycle: REOPEN"]
    expect entry(next, "motorcycle")
      == "0 closures, barred 3 minutes (wind 0, gap 0, waiting 3), longest 3, unconfirmed 0"
  })
}

test "a held class closes in the minute that its holders reopen" with scenarios {
  with_nothing_listed(() => {
    write_readings((_, minute) => if minute == 10 { "24,28,90" } else { calm })
    write_restrictions(["bus", "truck"])
    output = run_replay()
    expect changes_in(output) == [
      "00:10 to_asia motorcycle: CLOSE",
      "00:10 to_asia truck: REOPEN",
      "00:10 to_asia bus: REOPEN",
      "00:20 to_asia motorcycle: REOPEN",
    ]
    expect output.contains("CLOSE\n  because bus is listed as barred\n")
    expect run_replay("--json").contains(`"action":"close","cause":{"held_by":"bus"}}`)
    expect entry(output, "motorcycle")
      == "1 closure, barred 10 minutes (wind 1, gap 0, waiting 9), longest 10, unconfirmed 0"
    expect entry(run_replay(since: 0, at: 0), "barred at the end") == "motorcycle, truck, bus"
  })
}

test "a lost pavement report can close a class, and isn't blamed on the wind" with scenarios {
  with_nothing_listed(() => {
    write_readings((_, _) => breeze)
    lose_row("pavement", "to_asia", 15)
    output = run_replay()
    expect changes_in(output)
      == ["00:15 to_asia motorcycle: CLOSE", "00:25 to_asia motorcycle: REOPEN"]
    expect output.contains(
      "  because west_tower read 8.00 gusting 10.00 at {clock(15)}, "
        + "pavement unknown (taken as icy), limit 6.00 gusting 11.00\n"
    )
    expect run_replay("--json").contains(`"gust":10.00},"limit":{"sustained":6.00,"gust":11.00}}`)
    expect entry(output, "motorcycle")
      == "1 closure, barred 10 minutes (wind 0, gap 1, waiting 9), longest 10, unconfirmed 0"
  })
}

test "an outvoted gale is counted as wind, and ordinary advice names it" with scenarios {
  with_nothing_listed(() => {
    write_readings((sensor, minute) => {
      if sensor == "midspan_south" and minute == 20 { gale } else { squall(sensor, minute) }
    })

    output = run_replay()
    expect changes_in(output)
      == ["00:12 to_asia motorcycle: CLOSE", "00:30 to_asia motorcycle: REOPEN"]
    expect entry(output, "motorcycle")
      == "1 closure, barred 18 minutes (wind 4, gap 0, waiting 14), longest 18, unconfirmed 0"
    (class, limit) = each(("truck", "18.00 gusting 23.00"), ("bus", "22.00 gusting 27.00"))
    expect entry(output, class) == "{never_barred}, unconfirmed 10"

    advice = run_at(22).stdout
    expect advice.contains("  motorcycle: CLOSE\n    {because_of_squall(14)}    needs 8 more")
    expect advice.contains(
      "  {class}: {unconfirmed}\n    {because_outvoted} read 25.00 gusting 30.00 at {clock(20)}, "
        + "pavement dry, limit {limit}\n"
    )
    expect run_at(22, "--json").stdout.contains(
      `"cause":{"outvoted":{"at":"2027-01-06T00:20:00.000Z","sensor":"midspan_south","crosswind":`
    )
  })
}

test "changes in one minute are in the order of the directions, each with its own cause"
    with scenarios {
  with_nothing_listed(() => {
    write_readings((sensor, minute) => match (sensor, minute) {
      ("midspan_south", 35) => "30,36,90"
      ("east_tower", 35) => "32,36,90"
      (_, 35) => "28,30,90"
      else => squall(sensor, minute)
    })

    output = run_replay()
    expect output.contains(
      "{clock(35)} to_asia motorcycle: CLOSE\n  {because_of_squall(35)}"
        + "{clock(35)} to_europe motorcycle: CLOSE\n  because east_tower read 16.00 gusting 18.00"
    )
    expect entry(output, "motorcycle")
      == "2 closures, barred 17 minutes (wind 4, gap 0, waiting 13), longest 12, unconfirmed 0"
    expect output.count("barred at the end: motorcycle\n") == 2
  })
}

// The tests below have pavement stations that report every few minutes.
fn write_pavement_minutes(value: Str) {
  field = "\"pavement_minutes\": {value}"
  write_file("site", example_site_json.replace(`"quorum"`, "{field}, \"quorum\""))
}

// Writes the reports from 00:00 on, ten minutes apart. to_europe's are dry, and a blank is lost.
fn write_reports(to_asia_reports: [Str]) {
  var rows = "{pavement_columns}\n"
  for index, pavement in to_asia_reports {
    rows.add("{clock(10 * index)},to_asia,{pavement}\n{clock(10 * index)},to_europe,dry\n")
  }

  write_file("pavement", rows)
}

fn with_ten_minute_reports(scene: fn()) {
  with_nothing_listed(() => {
    write_readings((_, _) => breeze)
    write_pavement_minutes("10")
    write_reports(["dry"; 4])
    scene()
  })
}

test "a carried pavement is shown as any other, and isn't a later reading" with scenarios {
  with_ten_minute_reports(() => {
    output = run_at(25).stdout
    expect output.count(": stay open\n") == 6
    expect output.lines()[1] == "Warning: ignored 58 readings from after that time."
    expect output.lines()[3] == "to_asia: 8.00 gusting 10.00, pavement dry"
    expect run_at(25, "--json").stdout
      .contains(`"later_readings":58,"directions":[{"name":"to_asia","pavement":"dry","crosswind"`)
  })
}

test "nothing carries over if pavement_minutes is 1 or is left out" with scenarios {
  with_ten_minute_reports(() => {
    write_pavement_minutes("1")
    output = run_at(25).stdout
    expect output.count(": 8.00 gusting 10.00, pavement unknown (taken as icy)\n") == 2
    expect output.count("motorcycle: CLOSE\n") == 2
    expect output.count("  truck: {unconfirmed}\n  bus: {unconfirmed}\n") == 2

    write_file("site", example_site_json)
    expect run_at(25).stdout == output
  })
}

test "minutes with a carried pavement are calm" with scenarios {
  with_ten_minute_reports(() => {
    write_restrictions(all_classes)
    expect to_asia(run_at(15)) == every_class("REOPEN")
  })
}

test "an icy report bars motorcycles until the next, and through their calm minutes"
    with scenarios {
  with_ten_minute_reports(() => {
    write_reports(["dry", "icy", "dry", "dry"])
    output = run_replay(since: 9)
    expect changes_in(output)
      == ["00:10 to_asia motorcycle: CLOSE", "00:29 to_asia motorcycle: REOPEN"]
    expect entry(output, "motorcycle")
      == "1 closure, barred 19 minutes (wind 10, gap 0, waiting 9), longest 19, unconfirmed 0"
    expect output.count("{never_barred}, unconfirmed 0\n") == 5
  })
}

test "losing that report bars them for just as long, as a gap" with scenarios {
  with_ten_minute_reports(() => {
    write_reports(["dry", "", "dry", "dry"])
    output = run_replay(since: 9)
    expect changes_in(output)
      == ["00:10 to_asia motorcycle: CLOSE", "00:29 to_asia motorcycle: REOPEN"]
    expect entry(output, "motorcycle")
      == "1 closure, barred 19 minutes (wind 0, gap 10, waiting 9), longest 19, unconfirmed 0"
    expect entry(output, each("truck", "bus")) == "{never_barred}, unconfirmed 19"
  })
}

test "a cause has its own minute's carried pavement, and a limit has the latest" with scenarios {
  with_ten_minute_reports(() => {
    write_readings((_, minute) => if minute == 17 { "24,28,90" } else { breeze })
    write_reports(["dry", "wet", "dry", "dry"])
    output = run_at(22).stdout
    expect output.contains("""
      to_asia: 8.00 gusting 10.00, pavement dry
        motorcycle: CLOSE
          because west_tower read 12.00 gusting 14.00 at {clock(17)}, pavement wet, limit 12.00 gusting 17.00
          needs 5 more calm minutes (has 5), below 11.00 gusting 16.00
        truck: stay open
      """)
    expect output.count(": stay open\n") == 5
  })
}

test "wind doesn't carry over" with scenarios {
  with_ten_minute_reports(() => {
    write_restrictions(["motorcycle"])
    lose_row("wind", "midspan_south", 25)
    expect to_asia(run_at(29))
      == "motorcycle: stay closed; needs 6 more calm minutes (has 4); "
        + "truck: {unconfirmed}; bus: {unconfirmed}"
  })
}

test "an hourly report counts long after it has left the calm minutes" with scenarios {
  with_ten_minute_reports(() => {
    write_pavement_minutes("60")
    write_reports(["dry"])
    expect run_at(39).stdout.count(": stay open\n") == 6
  })
}

test "any other pavement_minutes is refused by name" with scenarios {
  with_ten_minute_reports(() => {
    write_pavement_minutes(each("0", "-10", "7", "2.5", "120", "null", `"10"`))
    outcome = run_at(25)
    expect outcome.exit_code == 2 and outcome.stdout == ""
    expect outcome.stderr.starts_with(`crosswind: site: "pavement_minutes": `)
  })
}

test "the clock is checked by a report's own time, however far it carries" with scenarios {
  with_example(() => {
    hour = Clock.now().round_down(1h) + 2h
    write_pavement_minutes("60")
    write_file("wind", "")
    write_file("pavement", "{pavement_columns}\n{hour},to_asia,dry\n")

    move_clock(hour - 3m - Clock.now())
    expect run_command(inputs) == refused_for_the_clock(hour)
    move_clock(1m)
    expect run_command(inputs).stdout.lines()[1]
      == "Warning: ignored 1 reading from after that time."
  })
}

test "ice that's reported between the due times closes motorcycles, and keeps them closed"
    with scenarios {
  with_ten_minute_reports(() => {
    add_rows("pavement", "{clock(13)},to_asia,icy\n")
    open = run_at(15)
    expect open.stderr == "" and open.stdout.contains("""
      to_asia: 8.00 gusting 10.00, pavement icy
        motorcycle: CLOSE
          because west_tower read 8.00 gusting 10.00 at {clock(15)}, pavement icy, limit 6.00 gusting 11.00
      """)
    expect to_asia(open).ends_with("; truck: stay open; bus: stay open")

    write_restrictions(["motorcycle"])
    listed = run_at(15)
    expect listed.stderr == "" and listed.stdout.contains("""
      to_asia: 8.00 gusting 10.00, pavement icy
        motorcycle: stay closed
          needs 10 more calm minutes (has 0), below 3.00 gusting 8.00
      """)
    expect to_asia(listed).ends_with("; truck: stay open; bus: stay open")
  })
}

test "a replay heeds that ice until the next report, due or not" with scenarios {
  (further, reopening, totals) = each(
    ("", "00:29", "16 minutes (wind 7, gap 0, waiting 9), longest 16"),
    (
      "2027-01-06T00:16:00Z,to_asia,dry\n",
      "00:25",
      "12 minutes (wind 3, gap 0, waiting 9), longest 12",
    ),
  )
  with_ten_minute_reports(() => {
    add_rows("pavement", "{clock(13)},to_asia,icy\n{further}")
    output = run_replay(since: 9)
    expect changes_in(output)
      == ["00:13 to_asia motorcycle: CLOSE", "{reopening} to_asia motorcycle: REOPEN"]
    expect entry(output, "motorcycle") == "1 closure, barred {totals}, unconfirmed 0"
    expect output.count("{never_barred}, unconfirmed 0\n") == 5
  })
}

test "one stray dry report doesn't override the icy ones after it" with scenarios {
  with_ten_minute_reports(() => {
    write_pavement_minutes("60")
    write_restrictions(["motorcycle"])
    write_reports(["icy"])
    for minute in 1..=39 {
      add_rows("pavement", "{clock(minute)},to_asia,{if minute == 1 { "dry" } else { "icy" }}\n")
    }

    outcome = run_at(39)
    expect outcome.stderr == ""
    expect outcome.stdout.contains("to_asia: 8.00 gusting 10.00, pavement icy\n")
    expect to_asia(outcome).starts_with("motorcycle: {has_none};")
  })
}

test "an extra report doesn't stand in for a due one that's lost" with scenarios {
  with_ten_minute_reports(() => {
    write_restrictions(["motorcycle"])
    write_reports(["dry", "dry", "", "dry"])
    add_rows("pavement", "{clock(13)},to_asia,wet\n")
    outcome = run_at(22)
    expect outcome.stderr == ""
    expect outcome.stdout.contains("to_asia: 8.00 gusting 10.00, pavement unknown (taken as icy)\n")
    expect to_asia(outcome).starts_with("motorcycle: {has_none};")
    expect to_asia(outcome).ends_with("; truck: {unconfirmed}; bus: {unconfirmed}")
  })
}
