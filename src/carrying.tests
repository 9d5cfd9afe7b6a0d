import ./fixtures { example_site, noon }
import ./history { minute_number }
import ./site { PavementMinutes }

fn site_with(pavement_minutes: PavementMinutes) -> Site {
  Site { ..example_site(), pavement_minutes }
}

// Each report is to_asia's, so many minutes after `hour`.
fn history_of(reports: [(Int, Pavement)], hour: Moment = noon()) -> History {
  var history = History()
  for (past, pavement) in reports { history.add_pavement("to_asia", hour + 1m * past, pavement) }
  history
}

// The pavement's initial in each of the 15 minutes from noon, with a report due every five.
fn initials(reports: [(Int, Pavement)], direction: Size = 0) -> Text {
  site = site_with(5)
  history = history_of(reports)
  List
    .filled_by(15, past => {
      pavement =
        pavement_at(site, site.directions[direction], history, minute_number(noon()) + past)
      "{(pavement?.name else "?").first_bytes(1)}"
    })
    .join("")
}

test "a report carries over until the next is due, whether or not that one comes" {
  expect initials([(0, :dry), (5, :icy), (10, :wet)]) == "dddddiiiiiwwwww"
  expect initials([(0, :dry), (10, :wet)]) == "ddddd?????wwwww"
}

test "a report counts for no earlier minute, and no other direction" {
  expect initials([(5, :dry)]) == "?????ddddd?????"
  expect initials([(5, :dry)], direction: 1) == "???????????????"
}

test "a report between the due times doesn't stand in for the next" {
  expect initials([(-1, :dry), (7, :wet)]) == "???????www?????"
  expect initials([(0, :icy), (2, :wet), (4, :dry)]) == "iiwwd??????????"
}

test "a worse report between the due times is set aside, since its loss couldn't be seen" {
  expect initials([(0, :dry), (3, :icy), (5, :icy)]) == "dddddiiiii?????"
}

test "reports are due from the hour, at every interval, before 1970 too" {
  site = site_with(each(1, 2, 3, 4, 5, 6, 10, 12, 15, 20, 30, 60))
  hour = each(noon(), noon() + 1h, Moment.epoch() - 1h, noon() + 24h * 365_000)
  history = history_of([(0, :wet)], hour)
  for past in -61..=61 {
    pavement = pavement_at(site, site.directions[0], history, minute_number(hour) + past)
    expect pavement == if 0 <= past < site.pavement_minutes { some(Pavement.wet) } else { none }
  }
}
