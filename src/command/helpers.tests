// What the command's tests share. Each other file in this folder tries one subject, by running the
// real main on the example's site, with readings of its own.
import time
import server/scenarios { CommandResult, read_file, run_command, write_file }
import ../fixtures { example_site_json }
import ../main { with_example }

// Times

// Minutes are numbered from here, except in a test of the present, which gives its own `origin`.
fn midnight() -> Moment {
  time.parse("2027-01-06T00:00:00Z") else panic("that's a time")
}

// A minute's time, as the command prints it.
pub fn clock(minute: Int, origin: Moment = midnight()) -> Text {
  "{time.Timestamp.of(origin + 1m * minute)}"
}

// Writing the inputs

pub const wind_columns = "time,sensor,speed,gust,from"
pub const pavement_columns = "time,direction,pavement"
pub const all_classes: List<Str> = ["motorcycle", "truck", "bus"]
pub const all_sensors: List<Str> = ["west_tower", "east_tower", "midspan_north", "midspan_south"]

// Half of a wind from 90 degrees crosses the example's deck.
pub const calm = "5,7,90"
pub const gale = "50,60,90"

// It's calm for every class on dry pavement, and closes motorcycles on ice.
pub const breeze = "16,20,90"

// Each kind of reading, with the cells that follow its time.
pub table Source | file: Str  | cells: Str {
  whole          | "wind"     | "west_tower,5,7,90"
  partial        | "wind"     | "east_tower,,,90"
  frozen         | "wind"     | "midspan_north,0,0,90"
  pavement       | "pavement" | "to_europe,icy"
}

pub fn with_nothing_listed(scene: fn()) {
  with_example(() => {
    write_restrictions([])
    scene()
  })
}

// Writes the example's site with this as its `pavement_minutes`.
pub fn write_pavement_minutes(value: Str) {
  field = "\"pavement_minutes\": {value}"
  write_file("site", example_site_json.replace(`"quorum"`, "{field}, \"quorum\""))
}

// Lists these classes as barred for to_asia, and none for to_europe.
pub fn write_restrictions(classes: [Str]) {
  names = classes.map(class => "\"{class}\"").join(", ")
  write_file("restrictions", `{"to_europe": [], "to_asia": [` + names + `]}`)
}

// Writes both files for the minutes from `first` to `last`, on dry pavement, with midspan_south's
// row last. `cells` gives a sensor's speed, gust and bearing in a minute.
pub fn write_readings(
  cells: fn(Str, Int) -> Text,
  first: Int = 0,
  last: Int = 39,
  origin: Moment = midnight(),
) {
  var wind = "{wind_columns}\n", pavement = "{pavement_columns}\n"
  for minute in first..=last {
    at = clock(minute, origin)
    pavement.add("{at},to_europe,dry\n{at},to_asia,dry\n")
    for sensor in all_sensors { wind.add("{at},{sensor},{cells(sensor, minute)}\n") }
  }

  write_file("wind", wind)
  write_file("pavement", pavement)
}

pub fn add_rows(file: Str, rows: Str) {
  earlier = read_file(file) else panic("it was written")
  write_file(file, earlier + rows)
}

// Takes out a sensor's or a direction's row for one minute.
pub fn lose_row(file: Str, name: Str, minute: Int) {
  rows = (read_file(file) else panic("it was written")).lines().map(row => "{row}\n")
  start = "{clock(minute)},{name},"
  expect rows.count(row => row.starts_with(start)) == 1
  write_file(file, rows.filter(row => not row.starts_with(start)).join(""))
}

// Running the command

pub const inputs = "site restrictions wind pavement"

pub fn run_at(minute: Int, options: Str = "") -> CommandResult {
  run_command("{inputs} --at {clock(minute)} {options}")
}

// Writes this as the wind file, beside dry pavement, and asks for the advice at 00:39.
pub fn run_on_wind(text: Str) -> CommandResult {
  write_readings((_, _) => breeze)
  write_file("wind", text)
  run_at(39)
}

pub fn run_replay(options: Str = "", since: Int = 10, at: Int = 39) -> Text {
  outcome = run_command("{inputs} --since {clock(since)} --at {clock(at)} {options}")
  expect outcome.exit_code == 0 and outcome.stderr == ""
  outcome.stdout
}

// Reading advice

pub const unconfirmed = "stay open (UNCONFIRMED: too little evidence)"
pub const has_none = "stay closed; needs 10 more calm minutes (has 0)"
pub const because_outvoted = "because midspan_south, though it's outvoted,"

// Returns the lines about to_asia's classes, joined by "; ", without the limits.
pub fn to_asia(outcome: CommandResult) -> Text {
  expect outcome.exit_code == 0
  lines = outcome.stdout.lines()
  heading = lines.find_where(line => line.starts_with("to_asia:")) else panic("it has a heading")
  end = lines.find_where(line => line.starts_with("  sensor ")) else panic("it has sensors")
  lines[heading + 1..end].map(line => "{line.trim().cut_text(", below").0}").join("; ")
}

pub fn every_class(advice: Str) -> Text { "motorcycle: {advice}; truck: {advice}; bus: {advice}" }

pub fn closes_every_class(outcome: CommandResult) -> Bool {
  to_asia(outcome).count(": CLOSE;") == 3
}

// Reading a replay

pub const never_barred = "0 closures, barred 0 minutes (wind 0, gap 0, waiting 0), longest 0"

// Returns a replay's changes, without their dates or causes.
pub fn changes_in(output: Str) -> List<Text> {
  output.lines().filter_map(line => (try line.strip_prefix("2027-01-06T")).replace(":00Z", ""))
}

// Returns what a replay says after a label, such as a class's name, under to_asia.
pub fn entry(output: Str, label: Str) -> Text? {
  try output.lines().filter_map(line => line.strip_prefix("  {label}: ")).first()
}

// Refusals and warnings

pub fn refused(message: Str) -> CommandResult {
  CommandResult { exit_code: 2, stderr: "crosswind: {message}\n" }
}

pub fn refused_for_the_clock(latest: Moment) -> CommandResult {
  refused(
    "the latest reading is for {time.Timestamp.of(latest)}, which is in the future. "
      + "Check the clock, and the offsets of the readings' times"
  )
}

pub fn lost_row_warning(file: Str, line: Int) -> Text {
  "crosswind: warning: {file}: line {line}: the last row has no line ending, so it's taken as lost\n"
}
