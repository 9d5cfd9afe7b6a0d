// Reads sensor histories from CSV. A blank measurement was lost, and a row with none is skipped.
import csv
import ./history { History, Refusal }
import ./reading { Reading }
import ./vehicles { Pavement }
import ./wind { Bearing, Speed }

data WindRow { time: Moment, sensor: Text, speed: Speed?, gust: Speed?, from: Bearing? }
data PavementRow { time: Moment, direction: Text, pavement: Pavement? }

WindRow is csv.Csv
PavementRow is csv.Csv

const wind_measurements: List<Str> = ["speed", "gust", "from"]

pub data RefusedRow { line: Int, refusal: Refusal }

pub RefusedRow is Shown {
  fn text(self) -> LogLine { "line {@line}: {@refusal.message}" }
}

// If this fails, the rows before the bad one have been added.
pub fn add_winds(edit history: History, text: Str) {
  var reader = csv.named_reader(text, ',')
  while reader.next() {
    row = decode_if_measured<WindRow>(reader, wind_measurements, is_lost_wind) else continue
    reading = Reading { sustained: row.speed, gust: row.gust, from: row.from }
    history.add_wind(row.sensor, row.time, reading) catch refusal {
      fail RefusedRow { line: reader.line, refusal }
    }
  }

  check_header(reader.names, csv.column_names<WindRow>())
}

// If this fails, the rows before the bad one have been added.
pub fn add_pavements(edit history: History, text: Str) {
  var reader = csv.named_reader(text, ',')
  while reader.next() {
    row = decode_if_measured<PavementRow>(reader, ["pavement"], is_blank) else continue
    pavement = row.pavement else panic("a pavement is this row's only measurement")
    history.add_pavement(row.direction, row.time, pavement) catch refusal {
      fail RefusedRow { line: reader.line, refusal }
    }
  }

  check_header(reader.names, csv.column_names<PavementRow>())
}

// Decodes the current row, or returns none if it has no measurement and so is skipped.
fn decode_if_measured<T: csv.Csv + Owned>(
  reader: csv.Reader,
  measurements: [Str],
  is_lost: fn(Str) -> Bool,
) -> T? {
  var is_measured = false, hidden = List<Str>()
  for column in measurements {
    match reader.get(column) {
      some("") => {}  // An empty cell decodes as none by itself.
      some(cell) if is_lost(cell) => hidden.push(column)
      some(_) | none => is_measured = true  // Decoding will report a column that's missing.
    }
  }

  if is_measured { return decode_without<T>(reader, hidden) }

  // Its time may be blank too, as when it's been cleared in a spreadsheet. Any other has to decode.
  is_cleared = reader.get("time") is some(time) and is_blank(time)
  if not is_cleared { _ = decode_without<T>(reader, hidden) }
  none
}

// Decodes the current row, with none for each of the `hidden` columns.
fn decode_without<T: csv.Csv + Owned>(reader: csv.Reader, hidden: [Str]) -> T {
  if hidden.is_empty() { return reader.decode<T>() }

  // A reader's cells can't be changed, so this hides their columns. The rest are checked as usual.
  var rest = copy reader
  rest.rename_columns(column => if hidden.has(column) { "" } else { column })
  rest.decode<T>(csv.RecordOptions { allow_missing: hidden })
}

fn is_lost_wind(cell: Str) -> Bool { is_blank(cell) or is_no_value(cell) }

// A logger with fixed-width columns pads a blank with spaces.
fn is_blank(cell: Str) -> Bool { cell.bytes.all(byte => byte == ' ') }

// Like a number, a mark may have spaces around it.
fn is_no_value(cell: Str) -> Bool {
  mark = cell.trim()
  mark.equals_no_case_ascii("nan")
    or mark == "-9999"
    or (mark.strip_prefix("-9999.") is some(places) and places.bytes.all(digit => digit == '0'))
}

// Decoding a row checks the columns too, and gives a better hint. This is for a file of one line,
// which may be a reading and not a header. An empty file just has no readings.
fn check_header(names: [Text], columns: [Text]) {
  if names.is_empty() { return }
  for column in columns {
    if not names.has(column) {
      fail csv.RecordError { column, line: 1, message: "there's no column with this name" }
    }
  }
}
