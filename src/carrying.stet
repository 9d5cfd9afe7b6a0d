// Carries a direction's pavement reports over into the minutes between them.
import ./history { History, MinuteNumber, minute_number, minute_time }
import ./rules { due_time, pavement_of }
import ./site { Direction, Site }
import ./vehicles { Pavement }

// Returns a minute's pavement, from the reports since one was last due. There's usually just that
// one. Of several, the mildest counts: nothing shows that an extra report was lost, so if it could
// bar a class, losing it would relax a restriction. See the open question in NOTES.md.
pub fn pavement_at(
  site: Site,
  direction: Direction,
  history: History,
  minute: MinuteNumber,
) -> Pavement? {
  claim result == pavement_of(site, direction, history, minute)

  // With a report due every minute, nothing carries over.
  claim if site.pavement_minutes == 1 { result == history.pavement(direction.name, minute) }

  // With no extra report, it's the one that was last due, and is unknown if that was lost.
  spec due = due_time(site, minute)
  claim result == history.pavement(direction.name, due)
    or any extra in due + 1..=minute { history.pavement(direction.name, extra) is not none }

  var mildest: Pavement? = none
  for reported in last_due(site, minute)..=minute {
    // `mildest` is one of the reports so far, and none of them is milder.
    invariant mildest is none
      or any earlier in due..reported { history.pavement(direction.name, earlier) == mildest }
    invariant every earlier in due..reported {
      if history.pavement(direction.name, earlier) is some(other) {
        mildest is some(carried) and Int(carried) <= Int(other)
      }
    }

    pavement = history.pavement(direction.name, reported) else continue
    if mildest is some(carried) and Int(carried) < Int(pavement) { continue }
    mildest = pavement
  }

  mildest
}

// Minute 0 is on the hour in UTC, and `pavement_minutes` divides an hour.
fn last_due(site: Site, minute: MinuteNumber) -> MinuteNumber {
  claim result == due_time(site, minute)

  minute - minute.floor_mod(site.pavement_minutes)
}

pub data PavementReport { at: Moment, direction: Text, pavement: Pavement }

// Lists the reports that a milder one overrides, oldest first, so that the operator can be told.
// It looks as far back as the advice for the minutes from `since` to `at` does.
pub fn set_aside_reports(
  site: Site,
  history: History,
  since: Moment,
  at: Moment,
) -> List<PavementReport> {
  first = last_due(site, minute_number(since) - (site.calm_minutes - 1))
  last = minute_number(at)
  var set_aside = List<PavementReport>()
  for direction in site.directions {
    reports = history.pavements.get(direction.name) else continue
    for minute, pavement in reports {
      if not (first <= minute <= last) or minute == last_due(site, minute) { continue }
      if pavement_at(site, direction, history, minute) != pavement {
        set_aside.push(PavementReport {
          at: minute_time(minute),
          direction: direction.name,
          pavement,
        })
      }
    }
  }

  set_aside.sorted_by(report => report.at)
}
