// Reads sensor histories from CSV. A blank measurement was lost, and a row with none is skipped.
import csv
import ./history { History, Refusal }
import ./reading { Reading }
import ./vehicles { Pavement }
import ./wind { Bearing, Speed }

data WindRow { time: Moment, sensor: Text, speed: Speed?, gust: Speed?, from: Bearing? }
data PavementRow { time: Moment, direction: Text, pavement: Pavement? }

WindRow is csv.Csv
PavementRow is csv.Csv

pub data RefusedRow { line: Int, refusal: Refusal }

pub RefusedRow is Shown {
  fn text(self) -> LogLine { "line {@line}: {@refusal.message}" }
}

// If this fails, the rows before the bad one have been added.
pub fn add_winds(edit history: History, text: Str) {
  var reader = csv.named_reader(text, ',')
  while reader.next() {
    row = reader.decode<WindRow>()
    if row.speed is none and row.gust is none and row.from is none { continue }
    reading = Reading { sustained: row.speed, gust: row.gust, from: row.from }
    history.add_wind(row.sensor, row.time, reading) catch refusal {
      fail RefusedRow { line: reader.line, refusal }
    }
  }

  check_header(reader.names, csv.column_names<WindRow>())
}

// If this fails, the rows before the bad one have been added.
pub fn add_pavements(edit history: History, text: Str) {
  var reader = csv.named_reader(text, ',')
  while reader.next() {
    row = reader.decode<PavementRow>()
    pavement = row.pavement else continue
    history.add_pavement(row.direction, row.time, pavement) catch refusal {
      fail RefusedRow { line: reader.line, refusal }
    }
  }

  check_header(reader.names, csv.column_names<PavementRow>())
}

// Decoding a row checks the columns too, and gives a better hint. This is for a file of one line,
// which may be a reading and not a header. An empty file just has no readings.
fn check_header(names: [Text], columns: [Text]) {
  if names.is_empty() { return }
  for column in columns {
    if not names.has(column) {
      fail csv.RecordError { column, line: 1, message: "there's no column with this name" }
    }
  }
}
