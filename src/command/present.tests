// Advice for the present, and readings from later than the advice.
import server/scenarios { move_clock, run_command, write_file }
import ../main { with_example }
import ./helpers {
  Source, add_rows, all_classes, calm, every_class, gale, inputs, pavement_columns,
  refused_for_the_clock, to_asia, write_pavement_minutes, write_readings, write_restrictions,
}

test "without --at the advice is for the present, so the example reopens nothing" with scenarios {
  with_example(() => {
    output = run_command(inputs).stdout
    expect output == run_command("{inputs} --at {Clock.now()}").stdout
    expect output.contains("to_asia: wind unknown, pavement unknown (taken as icy)")
    expect output.contains("needs a pavement reading")
    expect not output.contains("REOPEN")
  })
}

test "readings from later than the advice get a warning" with scenarios {
  with_example(() => {
    output = run_command("{inputs} --at 2027-01-07T05:29:59Z").stdout
    expect output.lines()[1] == "Warning: ignored 5 readings from after that time."
    expect output.contains("bus: stay closed\n    needs 1 more calm minute (has 9)")
  })
}

test "a logger whose clock is a minute ahead only gets a warning" with scenarios {
  with_example(() => {
    now = Clock.now().round_down(1m)
    write_readings(
      (_, minute) => if minute == 1 { gale } else { calm },
      first: -9,
      last: 1,
      origin: now,
    )
    write_restrictions(all_classes)
    outcome = run_command(inputs)
    expect outcome.stdout.lines()[1] == "Warning: ignored 6 readings from after that time."
    expect to_asia(outcome) == every_class("REOPEN")
  })
}

test "a logger whose clock is three hours ahead gets no advice, except under --at" with scenarios {
  with_example(() => {
    now = Clock.now().round_down(1m)
    write_readings(
      (_, minute) => if minute == 180 { gale } else { calm },
      first: -9,
      last: 180,
      origin: now,
    )
    write_restrictions(all_classes)
    expect run_command(inputs) == refused_for_the_clock(now + 3h)

    outcome = run_command("{inputs} --at {now}")
    expect outcome.stdout.lines()[1] == "Warning: ignored 1,080 readings from after that time."
    expect to_asia(outcome) == every_class("REOPEN")
  })
}

test "the clock is checked by a report's own time, however far it carries" with scenarios {
  with_example(() => {
    hour = Clock.now().round_down(1h) + 2h
    write_pavement_minutes("60")
    write_file("wind", "")
    write_file("pavement", "{pavement_columns}\n{hour},to_asia,dry\n")

    move_clock(hour - 3m - Clock.now())
    expect run_command(inputs) == refused_for_the_clock(hour)
    move_clock(1m)
    expect run_command(inputs).stdout.lines()[1]
      == "Warning: ignored 1 reading from after that time."
  })
}

// Around the limit, and thousands of years past it.
const leads = [-20, 1, 2, 3, 4, 180, 4_000_000_000]
type Lead = Int where 0 <= it < leads.size
type Second = Int where 0 <= it < 60

test "the present gets advice just when no reading is more than two minutes ahead" (
  rows: [(Source, Lead)?; 3],
  second: Second,
) with scenarios {
  with_example(() => {
    now = Clock.now().round_down(1m)
    move_clock(1s * second)
    write_readings((_, _) => calm, first: -9, last: 0, origin: now)

    var latest = now
    for row in rows {
      (source, lead) = row else continue
      at = now + 1m * leads[lead]
      add_rows(source.file, "{at},{source.cells}\n")
      latest = max(latest, at)
    }

    write_restrictions(all_classes)
    outcome = run_command(inputs)
    as_of_now = run_command("{inputs} --at {now}")
    expect to_asia(as_of_now) == every_class("REOPEN")
    expect outcome == if latest > now + 2m { refused_for_the_clock(latest) } else { as_of_now }
  })
}
