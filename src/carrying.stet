// Carries a direction's pavement reports over into the minutes between them.
import ./history { History, MinuteNumber }
import ./rules { due_time, pavement_of }
import ./site { Direction, Site }
import ./vehicles { Pavement }

// Returns a minute's pavement, which is the latest report since one was last due.
pub fn pavement_at(
  site: Site,
  direction: Direction,
  history: History,
  minute: MinuteNumber,
) -> Pavement? {
  claim result == pavement_of(site, direction, history, minute)

  // With a report due every minute, nothing carries over.
  claim if site.pavement_minutes == 1 { result == history.pavement(direction.name, minute) }

  // With no extra report, it's the one that was last due, and is unknown if that was lost.
  spec due = due_time(site, minute)
  claim result == history.pavement(direction.name, due)
    or any extra in due + 1..=minute { history.pavement(direction.name, extra) is not none }

  for reported in reverse last_due(site, minute)..=minute {
    if history.pavement(direction.name, reported) is some(pavement) { return pavement }
  }

  none
}

// Minute 0 is on the hour in UTC, and `pavement_minutes` divides an hour.
fn last_due(site: Site, minute: MinuteNumber) -> MinuteNumber {
  claim result == due_time(site, minute)

  minute - minute.floor_mod(site.pavement_minutes)
}
