// Reads sensor histories from CSV. A blank measurement was lost, and a row with none is skipped.
import csv
import ./history { History, Refusal }
import ./reading { Reading }
import ./vehicles { Pavement }
import ./wind { Bearing, Speed }

data WindRow { time: Moment, sensor: Text, speed: Speed?, gust: Speed?, from: Bearing? }
data PavementRow { time: Moment, direction: Text, pavement: Pavement? }

WindRow is csv.Csv
PavementRow is csv.Csv

pub data RefusedRow { line: Int, refusal: Refusal }

pub RefusedRow is Shown {
  fn text(self) -> LogLine { "line {@line}: {@refusal.message}" }
}

// If this fails, the rows before the bad one have been added.
pub fn add_winds(edit history: History, text: Str) {
  var reader = csv.named_reader(text, ',')
  while reader.next() {
    if is_cleared(reader, measurements, cell => cell.is_empty() or is_no_value(cell)) { continue }
    row = decode_wind(reader)
    if row.speed is none and row.gust is none and row.from is none { continue }
    reading = Reading { sustained: row.speed, gust: row.gust, from: row.from }
    history.add_wind(row.sensor, row.time, reading) catch refusal {
      fail RefusedRow { line: reader.line, refusal }
    }
  }

  check_header(reader.names, csv.column_names<WindRow>())
}

const measurements: List<Str> = ["speed", "gust", "from"]

// Whether the current row has no time and no measurement, as when it's cleared in a spreadsheet.
fn is_cleared(reader: csv.Reader, columns: [Str], is_lost: fn(Str) -> Bool) -> Bool {
  reader.get("time") is some(time)
    and time.is_empty()
    and columns.all(column => reader.get(column) is some(cell) and is_lost(cell))
}

// Decodes the current row, with a logger's marks for "no value" as blanks.
fn decode_wind(reader: csv.Reader) -> WindRow {
  marked = measurements.filter(column => reader.get(column) is some(cell) and is_no_value(cell))
  if marked.is_empty() { return reader.decode<WindRow>() }

  // A reader's cells can't be changed, so this hides their columns. The rest are checked as usual.
  var unmarked = copy reader
  unmarked.rename_columns(column => if marked.has(column) { "" } else { column })
  unmarked.decode<WindRow>(csv.RecordOptions { allow_missing: marked })
}

// Like a number, a mark may have spaces around it.
fn is_no_value(cell: Str) -> Bool {
  mark = cell.trim()
  mark.equals_no_case_ascii("nan")
    or mark == "-9999"
    or (mark.strip_prefix("-9999.") is some(places) and places.bytes.all(digit => digit == '0'))
}

// If this fails, the rows before the bad one have been added.
pub fn add_pavements(edit history: History, text: Str) {
  var reader = csv.named_reader(text, ',')
  while reader.next() {
    if is_cleared(reader, ["pavement"], cell => cell.is_empty()) { continue }
    row = reader.decode<PavementRow>()
    pavement = row.pavement else continue
    history.add_pavement(row.direction, row.time, pavement) catch refusal {
      fail RefusedRow { line: reader.line, refusal }
    }
  }

  check_header(reader.names, csv.column_names<PavementRow>())
}

// Decoding a row checks the columns too, and gives a better hint. This is for a file of one line,
// which may be a reading and not a header. An empty file just has no readings.
fn check_header(names: [Text], columns: [Text]) {
  if names.is_empty() { return }
  for column in columns {
    if not names.has(column) {
      fail csv.RecordError { column, line: 1, message: "there's no column with this name" }
    }
  }
}
