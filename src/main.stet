// crosswind SITE RESTRICTIONS WIND PAVEMENT [--at TIME] [--since TIME] [--json]
//
// Reads the files, asks the library for advice or a replay, and prints it.
import cli
import io
import json
import system
import time
import ./advice { Restrictions, advise }
import ./history { History, minute_number, minute_time }
import ./history_csv
import ./last_row
import ./replaying { replay }
import ./report { report, report_replay }
import ./site { Site }

// Recommends which classes of vehicle may cross a bridge in the wind.
data Options {
  site: cli.File,          // the deck, sensors and limits (JSON)
  restrictions: cli.File,  // the classes that are barred now (JSON)
  wind: cli.File,          // wind readings (CSV)
  pavement: cli.File,      // pavement readings (CSV)
  at: time.Timestamp?,     // advise for this time, and not for the present
  since: time.Timestamp?,  // replay every minute from this time on
  json: Bool,              // print JSON
}

Options is cli.Cli {
  site as "SITE",
  restrictions as "RESTRICTIONS",
  wind as "WIND",
  pavement as "PAVEMENT",
  at as "--at TIME",
  since as "--since TIME"
}

type BadInput { message: Text }

// Reads a file and parses it, and names the file if either fails.
fn load<T: Owned, E: Shown>(file: cli.File, parse: fn(Str) -> T fails E) -> T {
  text = io.read_text(file.path()) catch e { fail BadInput { message: "{e}" } }
  parse(text) catch e { fail BadInput { message: "{file.path()}: {e}" } }
}

// The same for a CSV file, whose last row is left out with a warning if it may be half written.
fn load_rows<E: Shown>(file: cli.File, add: fn(Str) fails E) {
  path = file.path()
  bytes = io.read(path) catch e { fail BadInput { message: "{e}" } }
  unfinished = last_row.find_unfinished(bytes) catch e { fail BadInput { message: "{path}: {e}" } }
  text = bytes[..unfinished else bytes.size].utf8()
    else fail BadInput { message: "{io.error(path, :not_utf8)}" }
  add(text) catch e { fail BadInput { message: "{path}: {e}" } }

  if unfinished is not none {
    place = "{path}: line {text.count("\n") + 1}"
    io.print_error(
      "crosswind: warning: {place}: the last row has no line ending, so it's taken as lost"
    )
  }
}

const max_minutes_ahead = 2

// Returns the present, unless the readings show that a clock is wrong. An old calm could then pass
// for the latest weather.
fn checked_now(history: History) -> Moment {
  now = Clock.now()
  if history.latest_minute() is some(latest) and latest > minute_number(now) + max_minutes_ahead {
    at = time.Timestamp.of(minute_time(latest))
    fail BadInput {
      message: "the latest reading is for {at}, which is in the future. "
        + "Check the clock, and the offsets of the readings' times",
    }
  }

  now
}

fn output_for(options: Options) -> Text {
  site = load(options.site, text => Site.from_json(text))
  restrictions = load(options.restrictions, text => json.decode_strict<Restrictions>(text))
  var history = History()
  load_rows(options.wind, text => history_csv.add_winds(edit history, text))
  load_rows(options.pavement, text => history_csv.add_pavements(edit history, text))

  // The default isn't the time of the last reading, or a stale calm would reopen the bridge.
  at = options.at?.moment() else checked_now(history)
  if options.since is some(since) {
    replayed = replay(site, history, restrictions, since.moment(), at) catch e {
      fail BadInput { message: "{e}" }
    }

    return if options.json { "{json.encode(replayed)}\n" } else { report_replay(replayed) }
  }

  advice = advise(site, history, restrictions, at) catch e { fail BadInput { message: "{e}" } }
  if options.json { "{json.encode(advice)}\n" } else { report(advice) }
}

fn main() -> u8 {
  options = cli.read<Options>("crosswind") catch e { return cli.report(e) }
  output = output_for(options) catch e {
    return io.report(2, "crosswind: {system.unquoted_line(e.message)}")
  }

  io.write_stdout(output) catch e { return io.report(3, "crosswind: output was lost: {e}") }

  0
}
