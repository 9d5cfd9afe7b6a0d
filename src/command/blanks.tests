// Blank cells, a logger's marks for no value, and rows that have no measurement.
import server/scenarios { CommandResult, write_file }
import ../main { with_example }
import ./helpers {
  add_rows, breeze, calm, clock, closes_every_class, gale, lose_row, pavement_columns, refused,
  run_at, run_on_wind, to_asia, unconfirmed, wind_columns, with_nothing_listed, write_readings,
}

fn write_latest(west_tower: Str, east_tower: Str, midspan_south: Str) {
  write_readings(
    (sensor, minute) => match (sensor, minute) {
      ("west_tower", 39) => west_tower
      ("east_tower", 39) => east_tower
      ("midspan_south", 39) => midspan_south
      else => calm
    },
    first: 30,
  )
}

fn run_on_gale_and(last_row: Str) -> CommandResult {
  run_on_wind("{wind_columns}\n{clock(39)},west_tower,{gale}\n{last_row}\n")
}

test "a logger's marks for no value don't stop the advice in a storm" with scenarios {
  with_nothing_listed(() => {
    write_latest(",,", ",,", "50,,90")
    blank = run_at(39)
    expect to_asia(blank).count(": CLOSE;") == 3

    write_latest("NaN,NAN,nan", "-9999,-9999.0,-9999", "50,NaN,90")
    expect run_at(39) == blank

    write_latest("NaN,NAN,nan", "-9999,-9999.0,-9999", "50,-5,90")
    expect run_at(39) == refused("wind: gust: can't be negative, on line 41")
  })
}

test "a measurement that holds only spaces is blank" with scenarios {
  with_nothing_listed(() => {
    start = "{wind_columns}\n{clock(39)},west_tower"
    padded = run_on_wind("{start}, 50.0,     , 90\n")
    expect closes_every_class(padded) and padded == run_on_wind("{start}, 50.0,, 90\n")
  })
}

test "a pavement that holds only spaces is unknown" with scenarios {
  with_nothing_listed(() => {
    write_readings((_, _) => breeze)
    lose_row("pavement", "to_asia", 39)
    add_rows("pavement", "{clock(39)},to_asia,   \n")
    outcome = run_at(39)
    expect to_asia(outcome).starts_with("motorcycle: CLOSE;")
    expect to_asia(outcome).ends_with("; truck: {unconfirmed}; bus: {unconfirmed}")
    expect outcome.stdout.contains("to_asia: 8.00 gusting 10.00, pavement unknown (taken as icy)\n")
  })
}

test "a cell that holds only a tab isn't blank" with scenarios {
  (file, text, column) = each(
    ("wind", "{wind_columns}\n{clock(39)},west_tower,50,\t,90\n", "gust"),
    ("wind", "{wind_columns}\n\t,west_tower,,,\n", "time"),
    ("pavement", "{pavement_columns}\n{clock(39)},to_asia,\t\n", "pavement"),
  )
  with_example(() => {
    write_file(file, text)
    outcome = run_at(39)
    expect outcome.exit_code == 2 and outcome.stdout == ""
    expect outcome.stderr.starts_with("crosswind: {file}: {column}: ")
    expect outcome.stderr.ends_with(", on line 2\n")
  })
}

test "a row that's been cleared doesn't stop the advice, in either file" with scenarios {
  with_nothing_listed(() => {
    outcome = run_on_gale_and(each(",,,,", " , , , , ", ",west_tower,NaN,,-9999"))
    expect closes_every_class(outcome) and outcome.stderr == ""

    add_rows("pavement", ",,\n")
    expect run_at(39) == outcome
  })
}

test "a measurement with no time is still a bad row, and so is a bad time or a short row"
    with scenarios {
  a_time = "a date and time, such as 2026-01-02T03:04:05Z"
  (row, reason) = each(
    (",east_tower,5,7,90", "time: is empty, but must be {a_time}"),
    ("soon,east_tower,,,", "time: must be {a_time}"),
    (",,", "a row has a different number of cells than the header"),
  )
  with_nothing_listed(() => {
    expect run_on_gale_and(row) == refused("wind: {reason}, on line 3")
  })
}
