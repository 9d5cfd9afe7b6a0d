// A file whose last row has no line ending, as when a logger is still writing it.
import server/scenarios { CommandResult, read_file, write_file }
import ../main { with_example }
import ./helpers {
  Source, all_classes, calm, clock, closes_every_class, every_class, gale, has_none,
  lost_row_warning, pavement_columns, refused, run_at, run_on_wind, to_asia, wind_columns,
  with_nothing_listed, write_readings, write_restrictions,
}

fn refused_for_no_ending(file: Str, line: Int) -> CommandResult {
  refused("{file}: line {line}: the last row spans several lines and has no line ending")
}

test "a half-written last row is lost, with a warning" with scenarios {
  with_example(() => {
    write_readings((_, _) => calm, first: 30)
    write_restrictions(all_classes)
    finished = run_at(39)
    expect to_asia(finished) == every_class("REOPEN")
    expect finished.stderr == ""

    wind = read_file("wind") else panic("it was written")
    write_file("wind", wind.trim_suffix("{calm}\n") + each("5,7,9", "5", "5,7,90"))
    outcome = run_at(39)
    expect to_asia(outcome) == every_class("{has_none}; needs a reading from midspan_south")
    expect outcome.stderr == lost_row_warning("wind", 41)
  })
}

test "a cut-off last row excuses neither a bad row before it nor a bad header" with scenarios {
  with_example(() => {
    header = wind_columns
    row = "{clock(39)},west_tower"
    for bad in ["{row},5,7", "{row},5\",7,90"] {
      write_file("wind", "{header}\n{bad}\n")
      finished = run_at(39)
      expect finished.exit_code == 2
      write_file("wind", "{header}\n{bad}\n2027-01")
      expect run_at(39) == finished
    }

    stray = "{header}\n{row},\"5,7,90\n{row},5,7,90\n"
    write_file("wind", stray)
    expect run_at(39) == refused("wind: a quote isn't closed, on line 2")
    write_file("wind", "{stray}2027-01")
    expect run_at(39) == refused_for_no_ending("wind", 2)

    write_file("wind", concat(["{header}\n", [0xff], "\n2027-01"]))
    expect run_at(39) == refused(`"wind": it isn't UTF-8 text`)

    for blank in ["", "\r\n", "\u{feff}\n"] {
      write_file("wind", "{blank}{row},{gale}")
      expect run_at(39) == refused("wind: time: there's no column with this name, on line 1")
      write_file("wind", "{blank}{header}")
      outcome = run_at(39)
      expect outcome.exit_code == 0 and outcome.stderr == ""
      write_file("wind", "{blank}{header},\"two\nlines\"")
      expect run_at(39) == refused_for_no_ending("wind", blank.count("\n") + 1)
    }
  })
}

test "a column's name that ends in a line break doesn't lose the row before the last"
    with scenarios {
  with_nothing_listed(() => {
    outcome = run_on_wind("""
      {wind_columns},"note
      "
      {clock(39)},west_tower,{gale},
      {clock(39)},east_tower,{calm},{each(`"ok"`, `"o`)}
      """)
    expect closes_every_class(outcome)
    expect outcome.stderr == lost_row_warning("wind", 4)
  })
}

test "a stray quote that takes in finished rows is refused" with scenarios {
  with_nothing_listed(() => {
    wind = """
      {wind_columns},note
      {clock(38)},west_tower,{calm},"
      {clock(39)},west_tower,{gale},""
      {clock(39)},east_tower,5
      """
    expect run_on_wind(wind) == refused_for_no_ending("wind", 2)
  })
}

test "a last row of several lines needs its line ending, though its quotes are closed"
    with scenarios {
  with_nothing_listed(() => {
    wind = """
      {wind_columns},note
      {clock(39)},west_tower,{gale},
      {clock(39)},east_tower,{gale},"Checked:
      cups, vane, mast, cable, heater, box
      All fine"
      """
    expect run_on_wind(wind) == refused_for_no_ending("wind", 3)

    ended = run_on_wind("{wind}\n")
    expect closes_every_class(ended) and ended.stderr == ""
  })
}

// A column that the program ignores can hold anything that CSV allows.
const notes: List<Text> = ["", "rüzgâr", `"a, ""b"""`, "\"two\nlines\"", "\"a,\"\"\r\n\r\nb\""]

test "wherever a last row is cut off, any advice is that of the rows before it" with scenarios {
  (file, header, row) = each(
    ("wind", wind_columns, "midspan_south,50,60,90"),
    ("pavement", pavement_columns, "to_asia,icy"),
  )
  note = notes[each(0..notes.size)]
  ending = each("\n", "\r\n")
  before = "{header},note{ending}{clock(38)},{row},{note}{ending}"
  last = "\"{clock(39)}\",{row},{note}{ending}"

  with_example(() => {
    write_readings((_, _) => calm, first: 30)
    write_file(file, before)
    write_restrictions(all_classes)
    stdout = run_at(39).stdout
    line = before.count("\n") + 1
    for size in 1..last.size {
      write_file(file, concat([before, last.bytes[..size]]))

      // A cut just after a line break in a cell looks like a finished row with a stray quote.
      expect run_at(39)
        == if last[size - 1] == '\n' {
          refused("{file}: a quote isn't closed, on line {line}")
        } else if last.bytes[..size].has('\n') {
          refused_for_no_ending(file, line)
        } else {
          CommandResult { stdout, stderr: lost_row_warning(file, line) }
        }
    }

    write_file(file, before + last)
    finished = run_at(39)
    expect finished.exit_code == 0 and finished.stderr == "" and finished.stdout != stdout
  })
}

// What a column that the program ignores may have as its name, or in a row.
table Note    | written: Str {
  empty       | ""
  word        | "rüzgâr"
  quoted      | `"ok"`
  empty_quote | `""`
  doubled     | `"a, ""b"""`
  two_lines   | "\"two\nlines\""
  ends_line   | "\"note\n\""
  like_a_row  | "\"a\r\nb,c,d,e,f,g,h\n\n\"\"\""
}

type EarlierRow = Int where 0 <= it < 3

// A file with a header and three readings, each of which has a note or a stray quote.
data Sheet {
  source: Source,
  notes: [Note; 4],
  stray_quote: EarlierRow?,
  is_note_first: Bool,
  has_bom: Bool,
  is_crlf: Bool,
}

fn Sheet.rows(self) -> List<Text> {
  header = if @source is :pavement { pavement_columns } else { wind_columns }
  ending = if @is_crlf { "\r\n" } else { "\n" }
  List.filled_by(@notes.size, row => {
    cells = if row == 0 { header } else { "{clock(row)},{@source.cells}" }
    note = if @stray_quote == some(row) { `"` } else { @notes[row].written }
    mark = if row == 0 and @has_bom { "\u{feff}" } else { "" }
    if @is_note_first { "{mark}{note},{cells}{ending}" } else { "{mark}{cells},{note}{ending}" }
  })
}

// Every reading is from after the advice, so that its warning counts those that were read.
test "whatever a file's form, each finished row is read, or there's no advice" (sheet: Sheet)
    with scenarios {
  rows = sheet.rows()
  whole = rows.join("")
  start = whole.size - rows[3].size
  line = whole[..start].count("\n") + 1
  file = sheet.source.file
  with_example(() => {
    write_file("wind", "")
    write_file("pavement", "")
    for size in start..=whole.size {
      write_file(file, whole.bytes[..size])
      outcome = run_at(0)
      is_cut = start < size < whole.size
      if sheet.stray_quote is not none {
        expect outcome.exit_code == 2 and outcome.stdout == ""
      } else if is_cut and whole[size - 1] == '\n' {
        expect outcome == refused("{file}: a quote isn't closed, on line {line}")
      } else if is_cut and whole.bytes[start..size].has('\n') {
        expect outcome == refused_for_no_ending(file, line)
      } else {
        finished = if size == whole.size { 3 } else { 2 }
        expect outcome.stdout.lines()[1]
          == "Warning: ignored {finished} readings from after that time."
        expect outcome.stderr == if is_cut { lost_row_warning(file, line) } else { "" }
      }
    }
  })
}
