import ./history { minute_number }
import ./fixtures { noon }

fn winds(rows: Str) -> History {
  var history = History()
  add_winds(edit history, "time,sensor,speed,gust,from\n{rows}")
  history
}

fn pavements(rows: Str) -> History {
  var history = History()
  add_pavements(edit history, "time,direction,pavement\n{rows}")
  history
}

fn reading_of(cells: Str) -> Reading? {
  winds("2027-01-07T12:00:00Z,a,{cells}").wind("a", minute_number(noon()))
}

fn refusal(rows: Str) -> Text {
  _ = winds(rows) catch e { return "{e}" }
  "accepted"
}

test "readings are found by sensor and minute, in any order and with any offset" {
  history = winds("2027-01-07T15:01:00+03:00,a,7,8,90\n2027-01-07T12:00:00Z,a,5.5,6.25,360\n")
  now = minute_number(noon())
  expect history.wind("a", now) == Reading { sustained: 5.5, gust: 6.25, from: 360 }
  expect history.wind("a", now + 1) == Reading { sustained: 7, gust: 8, from: 90 }
  expect history.wind("a", now - 1) is none
  expect history.wind("b", now) is none
  expect history.count_after(now) == 1
}

test "pavement is found by direction and minute" {
  history = pavements("2027-01-07T12:00:00Z,east,icy\n2027-01-07T12:00:00Z,west,\n")
  now = minute_number(noon())
  expect history.pavement("east", now) == :icy
  expect history.pavement("east", now + 1) is none
  expect history.pavement("west", now) is none
  expect history.count_after(now - 1) == 1
}

test "a blank measurement is lost, and not a zero" {
  expect reading_of(",8,90") == Reading { sustained: none, gust: 8, from: 90 }
  expect reading_of("7,,90") == Reading { sustained: 7, gust: none, from: 90 }
  expect reading_of("7,8,") == Reading { sustained: 7, gust: 8, from: none }
  expect reading_of(",,") is none
}

test "a blank row is skipped whatever it names, and the rows after it are read" {
  blank = "2027-01-07T11:59:30Z,stray"
  expect winds("{blank},,,\n2027-01-07T12:00:00Z,a,7,8,90").winds.keys() == ["a"]
  expect pavements("{blank},\n2027-01-07T12:00:00Z,east,icy").pavements.keys() == ["east"]
}

// What a wind row may have in a cell, and what that has to count as.
table Cell     | written: Str | meant: Str {
  blank        | ""           | ""
  spaces       | "     "      | ""
  quoted_space | `" "`        | ""
  padded_low   | "  7 "       | "7"
  low          | "7"          | "7"
  high         | "8"          | "8"
  negative     | "-5"         | "-5"
  nan          | "NaN"        | ""
  lower_nan    | "nan"        | ""
  odd_nan      | "nAN"        | ""
  quoted_nan   | `"NAN"`      | ""
  nines        | "-9999"      | ""
  point        | "-9999."     | ""
  zero         | "-9999.0"    | ""
  zeros        | "-9999.0000" | ""
  padded_nines | " -9999 "    | ""
}

// The history, or else why it's refused.
fn outcome(rows: Str) -> (History?, Text) {
  history = winds(rows) catch e { return (none, "{e}") }
  (history, "")
}

test "a mark for no value or a cell of spaces is read just as a blank is, whatever is beside it" {
  time = each("2027-01-07T11:59:00Z", "2027-01-07T12:00:00Z", "2027-01-07T12:00:30Z")
  start = "2027-01-07T12:00:00Z,a,7,,\n{time},a"
  for speed in Cell.all {
    for gust in Cell.all {
      for from in Cell.all {
        expect outcome("{start},{speed.written},{gust.written},{from.written}")
          == outcome("{start},{speed.meant},{gust.meant},{from.meant}")
      }
    }
  }
}

// What a row may have for its time, and whether it's skipped if it has no measurement.
table Time   | written: Str           | may_skip: Bool {
  on_minute  | "2027-01-07T12:01:00Z" | true
  off_minute | "2027-01-07T12:01:30Z" | true
  blank      | ""                     | true
  quoted     | `""`                   | true
  spaces     | "   "                  | true
  word       | "soon"                 | false
  mark       | "NaN"                  | false
}

test "a wind row with no measurement is as if missing, and any other is read or refused" {
  time = each(Time.all)
  name = each("", "b")
  (before, after) = ("2027-01-07T12:00:00Z,a,7,8,90\n", "2027-01-07T12:02:00Z,a,7,8,90\n")
  missing = outcome(before + after)
  for speed in Cell.all {
    for gust in Cell.all {
      for from in Cell.all {
        row = "{time.written},{name},{speed.written},{gust.written},{from.written}\n"
        seen = outcome(before + row + after)
        is_blank = [speed, gust, from].all(cell => cell.meant == "")
        expect (seen == missing) == (is_blank and time.may_skip)
        if seen != missing and time != :on_minute { expect seen.1.contains("line 3") }
      }
    }
  }
}

test "the same goes for a pavement row" {
  time = each(Time.all)
  (cell, is_blank) = each(
    ("", true),
    (`""`, true),
    (" ", true),
    (`"   "`, true),
    (" icy", false),
    ("icy", false),
    ("NaN", false),
  )
  (before, after) = ("2027-01-07T12:00:00Z,a,dry\n", "2027-01-07T12:02:00Z,a,wet\n")
  rows = "{before}{time.written},{each("", "b")},{cell}\n{after}"
  if is_blank and time.may_skip {
    expect pavements(rows) == pavements(before + after)
  } else if cell == "icy" and time == :on_minute {
    expect pavements(rows).pavements.size == 2
  } else {
    expect pavements(rows) fails _
  }
}

test "nothing else is a mark for no value, and nor is one in another column" {
  cell = each("-999", "-99990", "-9999.01", "-9999.10", "-9999.0.0", "-NaN", "NaN0", "NA", "inf")
  for cells in ["{cell},8,90", "NaN,{cell},90", "7,-9999,{cell}"] {
    expect reading_of(cells) fails csv.RecordError { line: 2, .. }
  }

  expect winds("NaN,a,7,8,90") fails csv.RecordError { column: "time", .. }
  expect winds("2027-01-07T12:00:00Z,NaN,7,8,90").winds.has("NaN")
  expect pavements("2027-01-07T12:00:00Z,east,NaN") fails csv.RecordError { column: "pavement", .. }
}

test "a reading may be repeated, but not contradicted" {
  row = "2027-01-07T12:00:00Z,a,7,8,90\n"
  expect refusal("{row}{row}") == "accepted"
  expect refusal("{row}2027-01-07T15:00:00+03:00,a,1,8,90")
    == "line 3: there's already a different reading for this minute"
  expect pavements(
    "2027-01-07T12:00:00Z,east,icy\n2027-01-07T12:00:00Z,east,dry"
  ) fails RefusedRow { line: 3, refusal: :conflicting }
}

test "a gale that lacks a measurement still contradicts a calm" {
  row = "2027-01-07T12:00:00Z,a"
  expect refusal("{row},3,4,90\n{row},{each("35,,90", ",45,90", "35,45,")}")
    == "line 3: there's already a different reading for this minute"
}

test "two rows for a minute are accepted just when one reading could account for both" {
  speeds = [each("", "3", "35"), each("", "3", "35")]
  gusts = [each("", "4", "45"), each("", "4", "45")]
  bearings = [each("", "0", "90"), each("", "0", "90")]
  rows = [0, 1].map(at => "2027-01-07T12:00:00Z,a,{speeds[at]},{gusts[at]},{bearings[at]}\n")

  agree = [speeds, gusts, bearings].all(cells => cells.has("") or cells[0] == cells[1])
  is_possible = not (speeds.has("35") and gusts.has("4"))
  expect (refusal(rows.join("")) == "accepted") == (agree and is_possible)
}

test "a row with any measurement has its time checked and its sensor recorded" {
  cells = "{each("", "7")},{each("", "8")},{each("", "90")}"
  is_blank = cells == ",,"
  expect (refusal("2027-01-07T11:59:30Z,a,{cells}") == "accepted") == is_blank
  expect winds("2027-01-07T12:00:00Z,a,{cells}").winds.has("a") != is_blank
}

test "an impossible reading is refused" {
  expect refusal("2027-01-07T12:00:00Z,a,7,6.99,90") == "line 2: the gust is below the mean speed"
  expect refusal("2027-01-07T12:00:00Z,a,-999,8,90").contains("can't be negative")
  expect refusal("2027-01-07T12:00:00Z,a,calm,8,90").contains("speed")
  expect refusal("2027-01-07T12:00:00Z,a,7,8,361").contains("from 0 to 360")
  expect pavements("2027-01-07T12:00:00Z,east,snowy") fails csv.RecordError { line: 2, .. }
}

test "a frozen reading is refused where any other would be" {
  row = "2027-01-07T12:00:00Z,a"
  expect refusal("{row},7,0,90") == "line 2: the gust is below the mean speed"
  expect refusal("{row},0,0,90\n{row},7,8,90")
    == "line 3: there's already a different reading for this minute"
  expect refusal("2027-01-07T12:00:01Z,a,0,0,90") == "line 2: the time isn't on a whole minute"
}

test "a time needs an offset and a whole minute" {
  expect refusal("2027-01-07T12:00:00,a,7,8,90").contains("time")
  expect refusal("2027-01-07T12:00:01Z,a,7,8,90") == "line 2: the time isn't on a whole minute"
}

test "a misspelled column isn't taken for lost readings" {
  var history = History()
  expect add_winds(
    edit history,
    "time,sensor,speed,gusts,from\n2027-01-07T12:00:00Z,a,7,8,90",
  ) fails csv.RecordError { column: "gust", .. }
}

test "a lone reading isn't taken for the header" {
  var history = History()
  expect add_winds(edit history, "2027-01-07T12:00:00Z,a,35,45,90\n") fails csv.RecordError {
    column: "time",
    ..,
  }
}

fn is_accepted(text: Str, is_wind: Bool) -> Bool {
  var history = History()
  {
    if is_wind { add_winds(edit history, text) } else { add_pavements(edit history, text) }
  } catch _ {
    return false
  }

  true
}

test "a file with no rows is accepted only if it's empty or has every column" {
  is_wind = each(true, false)
  header = if is_wind { "time,sensor,speed,gust,from" } else { "time,direction,pavement" }
  expect is_accepted("", is_wind) and is_accepted("{header}\n", is_wind)
  expect is_accepted("battery,{header}", is_wind)
  for column in header.split(',') {
    expect not is_accepted(header.replace(column, "other"), is_wind)
  }
}
