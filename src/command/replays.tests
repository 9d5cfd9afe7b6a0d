// Replays, which are of 00:10 to 00:39 unless a test says otherwise.
import json
import time
import server/scenarios { run_command, start_command, write_file }
import ../main { with_example }
import ./helpers {
  because_outvoted, breeze, calm, changes_in, clock, entry, gale, inputs, lose_row,
  lost_row_warning, never_barred, pavement_columns, refused, refused_for_the_clock, run_at,
  run_replay, unconfirmed, with_nothing_listed, write_readings, write_restrictions,
}

fn squall(sensor: Str, minute: Int) -> Text {
  if minute is not 12..=14 { return calm }
  if sensor == "midspan_south" { "30,36,90" } else { "24,28,90" }
}

fn because_of_squall(minute: Int) -> Text {
  "because midspan_south read 15.00 gusting 18.00 at {clock(minute)}, pavement dry, "
    + "limit 14.00 gusting 19.00\n"
}

test "a squall is replayed in text" with scenarios {
  with_nothing_listed(() => {
    write_readings(squall)
    expect run_replay() == """
      Replay from {clock(10)} to {clock(39)} (30 minutes). Speeds are crosswinds in m/s.

      2027-01-06T00:12:00Z to_asia motorcycle: CLOSE
        because midspan_south read 15.00 gusting 18.00 at {clock(12)}, pavement dry, limit 14.00 gusting 19.00
      2027-01-06T00:24:00Z to_asia motorcycle: REOPEN

      to_asia:
        motorcycle: 1 closure, barred 12 minutes (wind 3, gap 0, waiting 9), longest 12, unconfirmed 0
        truck: {never_barred}, unconfirmed 0
        bus: {never_barred}, unconfirmed 0
        barred at the end: none

      to_europe:
        motorcycle: {never_barred}, unconfirmed 0
        truck: {never_barred}, unconfirmed 0
        bus: {never_barred}, unconfirmed 0
        barred at the end: none

      """
  })
}

test "a squall is replayed in JSON" with scenarios {
  zeros = `"closures":0,"barred":0,"wind":0,"gap":0,"waiting":0,"longest":0,"unconfirmed":0}`
  expected = [
    `{"since":"2027-01-06T00:10:00.000Z","at":"2027-01-06T00:39:00.000Z","later_readings":0,`,
    `"changes":[`,
    `{"at":"2027-01-06T00:12:00.000Z","direction":"to_asia","class":"motorcycle","action":"close",`,
    `"cause":{"reading":{"at":"2027-01-06T00:12:00.000Z","sensor":"midspan_south",`,
    `"crosswind":{"sustained":15.00,"gust":18.00},"pavement":"dry",`,
    `"limit":{"sustained":14.00,"gust":19.00}}}},`,
    `{"at":"2027-01-06T00:24:00.000Z","direction":"to_asia","class":"motorcycle",`,
    `"action":"reopen"}],`,
    `"totals":[{"direction":"to_asia","class":"motorcycle",`,
    `"closures":1,"barred":12,"wind":3,"gap":0,"waiting":9,"longest":12,"unconfirmed":0}`,
    `,{"direction":"to_asia","class":"truck",` + zeros,
    `,{"direction":"to_asia","class":"bus",` + zeros,
    `,{"direction":"to_europe","class":"motorcycle",` + zeros,
    `,{"direction":"to_europe","class":"truck",` + zeros,
    `,{"direction":"to_europe","class":"bus",` + zeros,
    `],"restrictions":{"to_asia":[],"to_europe":[]}}`,
  ]

  with_nothing_listed(() => {
    write_readings(squall)
    expect run_replay("--json") == "{expected.join("")}\n"
  })
}

test "changes in one minute are in the order of the directions, each with its own cause"
    with scenarios {
  with_nothing_listed(() => {
    write_readings((sensor, minute) => match (sensor, minute) {
      ("midspan_south", 35) => "30,36,90"
      ("east_tower", 35) => "32,36,90"
      (_, 35) => "28,30,90"
      else => squall(sensor, minute)
    })

    output = run_replay()
    expect output.contains(
      "{clock(35)} to_asia motorcycle: CLOSE\n  {because_of_squall(35)}"
        + "{clock(35)} to_europe motorcycle: CLOSE\n  because east_tower read 16.00 gusting 18.00"
    )
    expect entry(output, "motorcycle")
      == "2 closures, barred 17 minutes (wind 4, gap 0, waiting 13), longest 12, unconfirmed 0"
    expect output.count("barred at the end: motorcycle\n") == 2
  })
}

test "a held class closes in the minute that its holders reopen" with scenarios {
  with_nothing_listed(() => {
    write_readings((_, minute) => if minute == 10 { "24,28,90" } else { calm })
    write_restrictions(["bus", "truck"])
    output = run_replay()
    expect changes_in(output) == [
      "00:10 to_asia motorcycle: CLOSE",
      "00:10 to_asia truck: REOPEN",
      "00:10 to_asia bus: REOPEN",
      "00:20 to_asia motorcycle: REOPEN",
    ]
    expect output.contains("CLOSE\n  because bus is listed as barred\n")
    expect run_replay("--json").contains(`"action":"close","cause":{"held_by":"bus"}}`)
    expect entry(output, "motorcycle")
      == "1 closure, barred 10 minutes (wind 1, gap 0, waiting 9), longest 10, unconfirmed 0"
    expect entry(run_replay(since: 0, at: 0), "barred at the end") == "motorcycle, truck, bus"
  })
}

test "readings before a replay count, and its restrictions carry on into the next" with scenarios {
  with_nothing_listed(() => {
    write_readings(squall)
    output = run_replay(since: 16, at: 20)
    expect output.lines()[1] == "Warning: ignored 114 readings from after that time."
    expect changes_in(output) == ["00:16 to_asia motorcycle: CLOSE"]
    expect output.contains(because_of_squall(14))
    expect entry(output, "motorcycle")
      == "1 closure, barred 5 minutes (wind 0, gap 0, waiting 5), longest 5, unconfirmed 0"
    expect entry(output, "barred at the end") == "motorcycle"

    document = json.parse(run_replay("--json", since: 16, at: 20))
    write_file("restrictions", document.at("restrictions").json())
    next = run_replay(since: 21)
    expect changes_in(next) == ["00:24 to_asia motorcycle: REOPEN"]
    expect entry(next, "motorcycle")
      == "0 closures, barred 3 minutes (wind 0, gap 0, waiting 3), longest 3, unconfirmed 0"
  })
}

test "a lost row is counted as a gap, unless other sensors show the wind" with scenarios {
  with_nothing_listed(() => {
    write_readings(squall)
    lose_row("wind", "midspan_south", 20)
    output = run_replay()
    expect changes_in(output)
      == ["00:12 to_asia motorcycle: CLOSE", "00:30 to_asia motorcycle: REOPEN"]
    expect entry(output, "motorcycle")
      == "1 closure, barred 18 minutes (wind 3, gap 1, waiting 14), longest 18, unconfirmed 0"
    expect entry(output, each("truck", "bus")) == "{never_barred}, unconfirmed 10"

    write_readings(squall)
    lose_row("wind", "midspan_south", 13)
    expect entry(run_replay(), "motorcycle")
      == "1 closure, barred 12 minutes (wind 3, gap 0, waiting 9), longest 12, unconfirmed 0"
  })
}

test "a lost pavement report can close a class, and isn't blamed on the wind" with scenarios {
  with_nothing_listed(() => {
    write_readings((_, _) => breeze)
    lose_row("pavement", "to_asia", 15)
    output = run_replay()
    expect changes_in(output)
      == ["00:15 to_asia motorcycle: CLOSE", "00:25 to_asia motorcycle: REOPEN"]
    expect output.contains(
      "  because west_tower read 8.00 gusting 10.00 at {clock(15)}, "
        + "pavement unknown (taken as icy), limit 6.00 gusting 11.00\n"
    )
    expect run_replay("--json").contains(`"gust":10.00},"limit":{"sustained":6.00,"gust":11.00}}`)
    expect entry(output, "motorcycle")
      == "1 closure, barred 10 minutes (wind 0, gap 1, waiting 9), longest 10, unconfirmed 0"
  })
}

test "an outvoted gale is counted as wind, and ordinary advice names it" with scenarios {
  with_nothing_listed(() => {
    write_readings((sensor, minute) => {
      if sensor == "midspan_south" and minute == 20 { gale } else { squall(sensor, minute) }
    })

    output = run_replay()
    expect changes_in(output)
      == ["00:12 to_asia motorcycle: CLOSE", "00:30 to_asia motorcycle: REOPEN"]
    expect entry(output, "motorcycle")
      == "1 closure, barred 18 minutes (wind 4, gap 0, waiting 14), longest 18, unconfirmed 0"
    (class, limit) = each(("truck", "18.00 gusting 23.00"), ("bus", "22.00 gusting 27.00"))
    expect entry(output, class) == "{never_barred}, unconfirmed 10"

    advice = run_at(22).stdout
    expect advice.contains("  motorcycle: CLOSE\n    {because_of_squall(14)}    needs 8 more")
    expect advice.contains(
      "  {class}: {unconfirmed}\n    {because_outvoted} read 25.00 gusting 30.00 at {clock(20)}, "
        + "pavement dry, limit {limit}\n"
    )
    expect run_at(22, "--json").stdout.contains(
      `"cause":{"outvoted":{"at":"2027-01-06T00:20:00.000Z","sensor":"midspan_south","crosswind":`
    )
  })
}

test "a replay has from one minute to 366 days" with scenarios {
  with_nothing_listed(() => {
    write_readings((_, _) => calm)
    replay_since = "{inputs} --at {clock(39)} --since"

    shortest = run_command("{replay_since} 2027-01-06T00:39:30Z").stdout
    expect shortest.lines()[..3] == [
      "Replay from {clock(39)} to {clock(39)} (1 minute). Speeds are crosswinds in m/s.",
      "",
      "to_asia:",
    ]
    expect shortest.count("{never_barred}, unconfirmed 0\n") == 6
    expect run_command("{replay_since} {clock(40)}")
      == refused("the replay's first minute is after its last")

    longest = run_command("{replay_since} 2026-01-05T00:40:00Z").stdout
    expect longest.contains("(527,040 minutes)")
    expect longest.count("{never_barred}, unconfirmed 527,009\n") == 6
    expect run_command("{replay_since} 2026-01-05T00:39:00Z")
      == refused("the replay has more than 527,040 minutes (366 days)")
  })
}

test "a replay has the refusals and warnings of ordinary advice" with scenarios {
  with_example(() => {
    now = Clock.now().round_down(1m)
    to_the_present = "{inputs} --since {now - 4m}"
    write_readings((_, _) => calm, first: -6, last: 3, origin: now)
    expect run_command(to_the_present) == refused_for_the_clock(now + 3m)

    write_readings((_, _) => calm, first: -7, last: 2, origin: now)
    write_file("pavement", "{pavement_columns}\n2027-01")
    outcome = run_command(to_the_present)
    expect outcome.stdout.contains(" to {time.Timestamp.of(now)} (5 minutes)")
    expect outcome.stdout.lines()[1] == "Warning: ignored 8 readings from after that time."
    expect outcome.stderr == lost_row_warning("pavement", 2)

    process = start_command(to_the_present)
    process.close_output()
    expect process.wait_for_exit(1m) == 3

    write_readings((_, _) => calm, first: -9, last: 0, origin: now)
    write_restrictions(["trucks"])
    expect run_command(to_the_present) == refused("the site has no class called trucks")
  })
}
