// These tests run the real main on the example's files, on a simulated machine. Those that write
// their own readings are in command/, by subject.
import server/scenarios { CommandResult, run_command, start_command, write_file }
import ./command/helpers {
  entry, inputs, lost_row_warning, refused, wind_columns, with_nothing_listed,
}
import ./fixtures { example_site_json }

const example_restrictions: Str = embed "../example/restrictions.json"
const example_wind: Str = embed "../example/wind.csv"
const example_pavement: Str = embed "../example/pavement.csv"
const example_advice: Str = embed "../example/advice.txt"

const example = "site restrictions wind pavement --at 2027-01-07T08:30:00+03:00"

// Runs a scene on a machine that has the example's four files.
pub fn with_example(scene: fn()) {
  scenarios.run(
    main,
    autostart: false,
    files: [
      ("site", example_site_json),
      ("restrictions", example_restrictions),
      ("wind", example_wind),
      ("pavement", example_pavement),
    ],
    scene,
  )
}

test "the example gives its advice" with scenarios {
  with_example(() => {
    expect run_command(example) == CommandResult { stdout: example_advice }
  })
}

test "the example's replay with nothing listed closes motorcycles and trucks, and says why"
    with scenarios {
  with_nothing_listed(() => {
    output = run_command("{example} --since 2027-01-07T08:21:00+03:00").stdout
    expect output.lines().filter(line => line.starts_with("2027")) == [
      "2027-01-07T05:21:00Z to_asia motorcycle: CLOSE",
      "2027-01-07T05:21:00Z to_asia truck: CLOSE",
      "2027-01-07T05:21:00Z to_europe motorcycle: CLOSE",
      "2027-01-07T05:21:00Z to_europe truck: CLOSE",
    ]
    expect output.contains(
      "to_asia truck: CLOSE\n  because midspan_south read 16.55 gusting 20.49 at "
        + "2027-01-07T05:21:00Z, pavement wet, limit 16.00 gusting 21.00\n"
    )
    expect entry(output, "truck")
      == "1 closure, barred 10 minutes (wind 6, gap 0, waiting 4), longest 10, unconfirmed 0"
  })
}

test "--json gives the same advice to a program" with scenarios {
  with_example(() => {
    output = run_command("{example} --json").stdout
    expect output.starts_with(`{"at":"2027-01-07T05:30:00.000Z","later_readings":0,"directions":[`)
    expect output.contains(`{"name":"to_asia","pavement":"wet","crosswind":{"sustained":11.72,`)
    expect output.contains(`{"name":"midspan_north","standing":"silent"}`)
    expect output.contains(`{"name":"bus","action":"reopen"}`)
    expect output.contains(`"calm_minutes":4,"minutes_to_go":6,"needs":[]`)
    expect output.contains(`"needs":[{"reading_from":"midspan_north"},{"more_trusted_sensors":1}]`)
  })
}

test "a gale closes a class, and an outvoted sensor is named" with scenarios {
  with_example(() => {
    rows = ["west_tower,23,30,210", "midspan_north,2,3,210", "east_tower,24,31,240"]
    write_file(
      "wind",
      "{wind_columns}\n" + rows.map(row => "2027-01-07T05:30:00Z,{row}\n").join(""),
    )
    output = run_command(example).stdout
    expect output.contains("bus: CLOSE\n")
    expect output.contains("sensor midspan_north: outvoted by its peers (2.00 gusting 3.00)\n")
  })
}

test "bad input gives a reason and no advice" with scenarios {
  with_example(() => {
    expect run_command("site x wind pavement") == refused(`"x": no such file or folder`)
    expect run_command("{inputs} --at noon").exit_code == 2

    write_file("restrictions", `{"to_asia": []}`)
    expect run_command(example) == refused("the restrictions don't say what's barred for to_europe")

    write_file("wind", "{wind_columns}\n2027-01-07T05:30:00Z,west_tower,9,8,0\n")
    expect run_command(example) == refused("wind: line 2: the gust is below the mean speed")
  })
}

test "a direction that's listed twice can't hide a restriction" with scenarios {
  with_example(() => {
    write_file("restrictions", `{"to_asia": ["bus"], "to_europe": [], "to_asia": []}`)
    expect run_command(example).exit_code == 2
  })
}

test "advice that can't be delivered isn't a success" with scenarios {
  with_example(() => {
    process = start_command(example)
    process.close_output()
    expect process.wait_for_exit(1m) == 3
  })
}

table Input    | file: Str      | text: Str {
  site         | "site"         | example_site_json
  restrictions | "restrictions" | example_restrictions
  wind         | "wind"         | example_wind
  pavement     | "pavement"     | example_pavement
}

// Changes one byte of an input, or cuts it off there.
test "damaged input gives advice or a reason, and never both" (
  input: Input,
  position: u16,
  new_byte: u8?,
) with scenarios {
  var damaged = copy input.text.bytes
  index = Int(position) % damaged.size
  if new_byte is some(byte) { damaged[index] = byte } else { damaged.truncate(index) }

  last_line = damaged.count(byte => byte == '\n') + 1
  loses_row = input is :wind | :pavement and last_line > 1 and not damaged.ends_with("\n")

  with_example(() => {
    write_file(input.file, damaged)
    outcome = run_command(example)
    expect outcome.exit_code == if outcome.stdout.is_empty() { 2 } else { 0 }
    if outcome.stdout.is_empty() {
      expect not outcome.stderr.is_empty()
    } else {
      expect outcome.stderr == if loses_row { lost_row_warning(input.file, last_line) } else { "" }
    }
  })
}
