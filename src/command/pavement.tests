// Pavement stations that report every few minutes, when they're due and in between.
import server/scenarios { write_file }
import ../fixtures { example_site_json }
import ./helpers {
  add_rows, all_classes, breeze, changes_in, clock, entry, every_class, has_none, lose_row,
  never_barred, pavement_columns, run_at, run_replay, to_asia, unconfirmed, with_nothing_listed,
  write_pavement_minutes, write_readings, write_restrictions,
}

fn with_ten_minute_reports(scene: fn()) {
  with_nothing_listed(() => {
    write_readings((_, _) => breeze)
    write_pavement_minutes("10")
    write_reports(["dry"; 4])
    scene()
  })
}

// Writes the reports from 00:00 on, ten minutes apart. to_europe's are dry, and a blank is lost.
fn write_reports(to_asia_reports: [Str]) {
  var rows = "{pavement_columns}\n"
  for index, pavement in to_asia_reports {
    rows.add("{clock(10 * index)},to_asia,{pavement}\n{clock(10 * index)},to_europe,dry\n")
  }

  write_file("pavement", rows)
}

test "a carried pavement is shown as any other, and isn't a later reading" with scenarios {
  with_ten_minute_reports(() => {
    output = run_at(25).stdout
    expect output.count(": stay open\n") == 6
    expect output.lines()[1] == "Warning: ignored 58 readings from after that time."
    expect output.lines()[3] == "to_asia: 8.00 gusting 10.00, pavement dry"
    expect run_at(25, "--json").stdout
      .contains(`"later_readings":58,"directions":[{"name":"to_asia","pavement":"dry","crosswind"`)
  })
}

test "minutes with a carried pavement are calm" with scenarios {
  with_ten_minute_reports(() => {
    write_restrictions(all_classes)
    expect to_asia(run_at(15)) == every_class("REOPEN")
  })
}

test "a cause has its own minute's carried pavement, and a limit has the latest" with scenarios {
  with_ten_minute_reports(() => {
    write_readings((_, minute) => if minute == 17 { "24,28,90" } else { breeze })
    write_reports(["dry", "wet", "dry", "dry"])
    output = run_at(22).stdout
    expect output.contains("""
      to_asia: 8.00 gusting 10.00, pavement dry
        motorcycle: CLOSE
          because west_tower read 12.00 gusting 14.00 at {clock(17)}, pavement wet, limit 12.00 gusting 17.00
          needs 5 more calm minutes (has 5), below 11.00 gusting 16.00
        truck: stay open
      """)
    expect output.count(": stay open\n") == 5
  })
}

test "an hourly report counts long after it has left the calm minutes" with scenarios {
  with_ten_minute_reports(() => {
    write_pavement_minutes("60")
    write_reports(["dry"])
    expect run_at(39).stdout.count(": stay open\n") == 6
  })
}

test "wind doesn't carry over" with scenarios {
  with_ten_minute_reports(() => {
    write_restrictions(["motorcycle"])
    lose_row("wind", "midspan_south", 25)
    expect to_asia(run_at(29))
      == "motorcycle: stay closed; needs 6 more calm minutes (has 4); "
        + "truck: {unconfirmed}; bus: {unconfirmed}"
  })
}

test "nothing carries over if pavement_minutes is 1 or is left out" with scenarios {
  with_ten_minute_reports(() => {
    write_pavement_minutes("1")
    output = run_at(25).stdout
    expect output.count(": 8.00 gusting 10.00, pavement unknown (taken as icy)\n") == 2
    expect output.count("motorcycle: CLOSE\n") == 2
    expect output.count("  truck: {unconfirmed}\n  bus: {unconfirmed}\n") == 2

    write_file("site", example_site_json)
    expect run_at(25).stdout == output
  })
}

test "any other pavement_minutes is refused by name" with scenarios {
  with_ten_minute_reports(() => {
    write_pavement_minutes(each("0", "-10", "7", "2.5", "120", "null", `"10"`))
    outcome = run_at(25)
    expect outcome.exit_code == 2 and outcome.stdout == ""
    expect outcome.stderr.starts_with(`crosswind: site: "pavement_minutes": `)
  })
}

test "an icy report bars motorcycles until the next, and through their calm minutes"
    with scenarios {
  with_ten_minute_reports(() => {
    write_reports(["dry", "icy", "dry", "dry"])
    output = run_replay(since: 9)
    expect changes_in(output)
      == ["00:10 to_asia motorcycle: CLOSE", "00:29 to_asia motorcycle: REOPEN"]
    expect entry(output, "motorcycle")
      == "1 closure, barred 19 minutes (wind 10, gap 0, waiting 9), longest 19, unconfirmed 0"
    expect output.count("{never_barred}, unconfirmed 0\n") == 5
  })
}

test "losing that report bars them for just as long, as a gap" with scenarios {
  with_ten_minute_reports(() => {
    write_reports(["dry", "", "dry", "dry"])
    output = run_replay(since: 9)
    expect changes_in(output)
      == ["00:10 to_asia motorcycle: CLOSE", "00:29 to_asia motorcycle: REOPEN"]
    expect entry(output, "motorcycle")
      == "1 closure, barred 19 minutes (wind 0, gap 10, waiting 9), longest 19, unconfirmed 0"
    expect entry(output, each("truck", "bus")) == "{never_barred}, unconfirmed 19"
  })
}

test "ice that's reported between the due times closes motorcycles, and keeps them closed"
    with scenarios {
  with_ten_minute_reports(() => {
    add_rows("pavement", "{clock(13)},to_asia,icy\n")
    open = run_at(15)
    expect open.stderr == "" and open.stdout.contains("""
      to_asia: 8.00 gusting 10.00, pavement icy
        motorcycle: CLOSE
          because west_tower read 8.00 gusting 10.00 at {clock(15)}, pavement icy, limit 6.00 gusting 11.00
      """)
    expect to_asia(open).ends_with("; truck: stay open; bus: stay open")

    write_restrictions(["motorcycle"])
    listed = run_at(15)
    expect listed.stderr == "" and listed.stdout.contains("""
      to_asia: 8.00 gusting 10.00, pavement icy
        motorcycle: stay closed
          needs 10 more calm minutes (has 0), below 3.00 gusting 8.00
      """)
    expect to_asia(listed).ends_with("; truck: stay open; bus: stay open")
  })
}

test "a replay heeds that ice until the next report, due or not" with scenarios {
  (further, reopening, totals) = each(
    ("", "00:29", "16 minutes (wind 7, gap 0, waiting 9), longest 16"),
    (
      "2027-01-06T00:16:00Z,to_asia,dry\n",
      "00:25",
      "12 minutes (wind 3, gap 0, waiting 9), longest 12",
    ),
  )
  with_ten_minute_reports(() => {
    add_rows("pavement", "{clock(13)},to_asia,icy\n{further}")
    output = run_replay(since: 9)
    expect changes_in(output)
      == ["00:13 to_asia motorcycle: CLOSE", "{reopening} to_asia motorcycle: REOPEN"]
    expect entry(output, "motorcycle") == "1 closure, barred {totals}, unconfirmed 0"
    expect output.count("{never_barred}, unconfirmed 0\n") == 5
  })
}

test "one stray dry report doesn't override the icy ones after it" with scenarios {
  with_ten_minute_reports(() => {
    write_pavement_minutes("60")
    write_restrictions(["motorcycle"])
    write_reports(["icy"])
    for minute in 1..=39 {
      add_rows("pavement", "{clock(minute)},to_asia,{if minute == 1 { "dry" } else { "icy" }}\n")
    }

    outcome = run_at(39)
    expect outcome.stderr == ""
    expect outcome.stdout.contains("to_asia: 8.00 gusting 10.00, pavement icy\n")
    expect to_asia(outcome).starts_with("motorcycle: {has_none};")
  })
}

test "an extra report doesn't stand in for a due one that's lost" with scenarios {
  with_ten_minute_reports(() => {
    write_restrictions(["motorcycle"])
    write_reports(["dry", "dry", "", "dry"])
    add_rows("pavement", "{clock(13)},to_asia,wet\n")
    outcome = run_at(22)
    expect outcome.stderr == ""
    expect outcome.stdout.contains("to_asia: 8.00 gusting 10.00, pavement unknown (taken as icy)\n")
    expect to_asia(outcome).starts_with("motorcycle: {has_none};")
    expect to_asia(outcome).ends_with("; truck: {unconfirmed}; bus: {unconfirmed}")
  })
}
