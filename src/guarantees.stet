// Rules that compare two situations, and so can't be claims on any one call.
import ./advice { advise_direction }
import ./evidence { Evidence, Quorum }
import ./history { History, MinuteNumber, minute_number }
import ./observing { evidence_at }
import ./site { Direction, Site }
import ./vehicles { Class }

// Losing a sensor never relaxes a restriction: if the full history keeps a class barred, so does
// any part of that history.
pub proof fn losing_readings_lifts_nothing(
  site: Site,
  direction: Direction,
  full: History,
  partial: History,
  in_force: [Text],
  at: Moment,
  rank: Size,
) {
  require rank < site.classes.size and in_force.has(site.classes[rank].name)
  require is_part_of(partial, full)

  spec now = minute_number(at)
  claim if advise_direction(site, direction, full, in_force, now) returns informed {
    if advise_direction(site, direction, partial, in_force, now) returns deprived {
      if informed.bars(rank) { deprived.bars(rank) }
    }
  }

  prove every age in 0..site.calm_minutes {
    if evidence_at(site, direction, full, now - age) returns informed {
      if evidence_at(site, direction, partial, now - age) returns deprived {
        if deprived.is_calm(site.classes[rank], site.quorum) { informed == deprived }
      }
    }
  } by {
    calm_minute_lost_nothing(site, direction, full, partial, now - age, site.classes[rank])
  }
}

spec fn is_part_of(partial: History, full: History) -> Bool {
  every name: Text, minute: MinuteNumber {
    (partial.wind(name, minute) is none or partial.wind(name, minute) == full.wind(name, minute))
      and (partial.pavement(name, minute) is none
        or partial.pavement(name, minute) == full.pavement(name, minute))
  }
}

proof fn calm_minute_lost_nothing(
  site: Site,
  direction: Direction,
  full: History,
  partial: History,
  minute: MinuteNumber,
  class: Class,
) {
  require is_part_of(partial, full)

  claim if evidence_at(site, direction, full, minute) returns informed {
    if evidence_at(site, direction, partial, minute) returns deprived {
      if deprived.is_calm(class, site.quorum) { informed == deprived }
    }
  }
}

// Worse pavement never relaxes a restriction, and unknown pavement is the worst.
pub proof fn worse_pavement_is_stricter(
  better: Evidence,
  worse: Evidence,
  class: Class,
  quorum: Quorum,
) {
  require better.sensors == worse.sensors
  require worse.pavement is none
    or (better.pavement is some(was) and worse.pavement is some(became) and Int(was) <= Int(became))

  claim if better.closes(class, quorum) { worse.closes(class, quorum) }
  claim if worse.is_calm(class, quorum) { better.is_calm(class, quorum) }
}
