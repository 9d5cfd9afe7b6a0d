// Carries a direction's pavement reports over into the minutes between them.
import ./history { History, MinuteNumber }
import ./site { Direction, Site }
import ./vehicles { Pavement }

// Returns a minute's pavement, from the reports since one was last due. There's usually just that
// one. Of several, the mildest counts: nothing shows that an extra report was lost, so if it could
// bar a class, losing it would relax a restriction. See the open question in NOTES.md.
pub fn pavement_at(
  site: Site,
  direction: Direction,
  history: History,
  minute: MinuteNumber,
) -> Pavement? {
  var mildest: Pavement? = none
  for reported in last_due(site, minute)..=minute {
    pavement = history.pavement(direction.name, reported) else continue
    if mildest is some(carried) and Int(carried) < Int(pavement) { continue }
    mildest = pavement
  }

  mildest
}

// Minute 0 is on the hour in UTC, and `pavement_minutes` divides an hour.
fn last_due(site: Site, minute: MinuteNumber) -> MinuteNumber {
  minute - minute.floor_mod(site.pavement_minutes)
}
