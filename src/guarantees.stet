// Rules that users rely on, and that can't be claims on any one call. They're in four groups:
// losing readings, worse pavement, which pavement report counts, and reopening as told.
import ./advice { DirectionAdvice, advise_direction }
import ./evidence { Evidence, Quorum }
import ./history { History, MinuteNumber, minute_number }
import ./reopening { Reopening }
import ./rules {
  Readings, due_time, has_no_report_since, is_due, is_held, pavement_of, readings_at,
}
import ./site { Direction, Site }
import ./vehicles { Class, Pavement }

part proofs/guarantees

// How many more calm minutes a class is told that it needs.
spec fn wait(advice: DirectionAdvice, rank: Size) -> Int {
  advice.classes.get(rank)?.reopening?.minutes_to_go else 0
}

// Orders pavements from the mildest to the worst, which is an unknown one.
spec fn hazard(pavement: Pavement?) -> Int {
  match pavement {
    some(:dry) => 0
    some(:wet) => 1
    some(:icy) => 2
    none => 3
  }
}

// Losing readings

// Losing a sensor never relaxes a restriction: if the full history keeps a class barred, so does
// that history with any wind lost or frozen at 0 and any due reports lost, and for at least as
// long. The class may be listed itself, or held by a restriction on a less vulnerable one.
pub proof fn losing_readings_lifts_nothing(
  site: Site,
  direction: Direction,
  full: History,
  reduced: History,
  in_force: [Text],
  at: Moment,
  rank: Size,
) {
  require rank < site.classes.size and is_held(site.classes, rank, in_force)
  require only_loses_readings(site, direction, full, reduced)

  spec now = minute_number(at)
  claim if advise_direction(site, direction, full, in_force, now) returns informed {
    if advise_direction(site, direction, reduced, in_force, now) returns deprived {
      if informed.bars(rank) { deprived.bars(rank) }
    }
  }

  claim if advise_direction(site, direction, full, in_force, now) returns informed {
    if advise_direction(site, direction, reduced, in_force, now) returns deprived {
      wait(deprived, rank) >= wait(informed, rank)
    }
  }

  prove every age in 0..site.calm_minutes {
    if readings_at(site, direction, reduced, now - age).are_calm(site, site.classes[rank]) {
      readings_at(site, direction, full, now - age).are_calm(site, site.classes[rank])
    }
  } by {
    complete_minute_is_unchanged(site, direction, full, reduced, now - age)
  }

  // So the run of calm minutes can only be shorter.
  prove every informed: Reopening, deprived: Reopening {
    if informed.is_accurate(site, direction, full, now, site.classes[rank])
        and deprived.is_accurate(site, direction, reduced, now, site.classes[rank]) {
      deprived.minutes_to_go >= informed.minutes_to_go
    }
  }
}

// Lost or frozen readings may hide the wind that would have closed a class, but never without a
// warning.
pub proof fn losing_readings_gives_no_all_clear(
  site: Site,
  direction: Direction,
  full: History,
  reduced: History,
  in_force: [Text],
  at: Moment,
  rank: Size,
) {
  require rank < site.classes.size and only_loses_readings(site, direction, full, reduced)

  spec now = minute_number(at)
  claim if advise_direction(site, direction, full, in_force, now) returns informed {
    if advise_direction(site, direction, reduced, in_force, now) returns deprived {
      if informed.bars(rank) { deprived.classes[rank].action is not :stay_open | :reopen }
    }
  }

  prove every age in 0..site.calm_minutes {
    if readings_at(site, direction, reduced, now - age).are_complete(site) {
      readings_at(site, direction, reduced, now - age)
        == readings_at(site, direction, full, now - age)
    }
  } by {
    complete_minute_is_unchanged(site, direction, full, reduced, now - age)
  }
}

// Whether each wind reading in `reduced` is missing, is frozen at 0 or is a part of the one in
// `full`, and it has all of the direction's pavement reports but for some that were due. Losing one
// between the due times is the exception to these rules, since nothing can show it.
spec fn only_loses_readings(
  site: Site,
  direction: Direction,
  full: History,
  reduced: History,
) -> Bool {
  (every name: Text, minute: MinuteNumber {
    reduced.wind(name, minute) is none
      or (reduced.wind(name, minute) is some(frozen) and frozen.gust == some(0))
      or (reduced.wind(name, minute) is some(kept)
        and full.wind(name, minute) is some(whole)
        and kept.is_part_of(whole))
  })
    and every minute: MinuteNumber {
      reduced.pavement(direction.name, minute) == full.pavement(direction.name, minute)
        or (reduced.pavement(direction.name, minute) is none and is_due(site, minute))
    }
}

// Worse pavement

// Worse pavement never relaxes a restriction. In the same wind, whichever minutes it's worse in,
// a class that was barred is still barred, for at least as long and under a limit that's no higher.
pub proof fn worse_pavement_lifts_nothing(
  site: Site,
  direction: Direction,
  better: History,
  worse: History,
  in_force: [Text],
  at: Moment,
  rank: Size,
) {
  require rank < site.classes.size and only_pavement_worsens(site, direction, better, worse)

  spec now = minute_number(at)
  claim if advise_direction(site, direction, better, in_force, now) returns before {
    if advise_direction(site, direction, worse, in_force, now) returns after {
      if before.classes[rank].reopening is some(was) {
        after.classes[rank].reopening is some(told)
          and told.minutes_to_go >= was.minutes_to_go
          and told.below.sustained <= was.below.sustained
          and told.below.gust <= was.below.gust
      }
    }
  }

  claim if advise_direction(site, direction, better, in_force, now) returns before {
    if advise_direction(site, direction, worse, in_force, now) returns after {
      if before.bars(rank) { after.bars(rank) }
    }
  }

  worse_reports_carry_no_milder(site, direction, better, worse, now)
  prove every age in 0..site.calm_minutes {
    is_no_milder(
      readings_at(site, direction, worse, now - age),
      readings_at(site, direction, better, now - age),
      site,
      site.classes[rank],
    )
  } by {
    worse_minute_is_no_milder(site, direction, better, worse, now - age, site.classes[rank])
  }

  // So the run of calm minutes can only be shorter. Without this step, `stet prove` may give up
  // unless it's told to search for longer, by `--thorough`.
  prove every was: Reopening, told: Reopening {
    if was.is_accurate(site, direction, better, now, site.classes[rank])
        and told.is_accurate(site, direction, worse, now, site.classes[rank]) {
      told.minutes_to_go >= was.minutes_to_go
    }
  }
}

// In the same wind, a minute that closes a class still does so on worse pavement, and one that
// isn't calm doesn't become so.
pub proof fn worse_pavement_is_stricter(
  better: Evidence,
  worse: Evidence,
  class: Class,
  quorum: Quorum,
) {
  require better.sensors == worse.sensors
  require hazard(worse.pavement) >= hazard(better.pavement)

  claim if better.closes(class, quorum) { worse.closes(class, quorum) }
  claim if worse.is_calm(class, quorum) { better.is_calm(class, quorum) }
}

// Whether the wind is the same, and the direction's reports only get worse.
spec fn only_pavement_worsens(
  site: Site,
  direction: Direction,
  better: History,
  worse: History,
) -> Bool {
  (every name: Text, minute: MinuteNumber { worse.wind(name, minute) == better.wind(name, minute) })
    and every minute: MinuteNumber { report_is_no_milder(site, direction, better, worse, minute) }
}

// A report in `worse`, whether it's changed or added, is no milder than that minute's pavement was.
// Only one that was due may be lost.
spec fn report_is_no_milder(
  site: Site,
  direction: Direction,
  better: History,
  worse: History,
  minute: MinuteNumber,
) -> Bool {
  match worse.pavement(direction.name, minute) {
    some(report) => hazard(report) >= hazard(pavement_of(site, direction, better, minute))
    none => better.pavement(direction.name, minute) is none or is_due(site, minute)
  }
}

// Which pavement report counts

// A report counts from its own minute until its direction's next report or the next due time,
// whatever came before it.
pub proof fn report_counts_until_the_next(
  site: Site,
  direction: Direction,
  history: History,
  reported: MinuteNumber,
  minute: MinuteNumber,
) {
  require reported <= minute and history.pavement(direction.name, reported) is not none
  require has_no_report_since(direction, history, reported, minute)
  require every later: MinuteNumber {
    if reported < later <= minute { not is_due(site, later) }
  }

  claim pavement_of(site, direction, history, minute) == history.pavement(direction.name, reported)

  prove is_due(site, due_time(site, minute))
}

// A report never counts for a minute before its own or for another direction, or once the next has
// come or is due: whatever those reports are, the minute's pavement is the same.
pub proof fn other_reports_never_count(
  site: Site,
  direction: Direction,
  history: History,
  other: History,
  minute: MinuteNumber,
) {
  require every reported: MinuteNumber {
    if due_time(site, minute) <= reported <= minute
        and has_no_report_since(direction, history, reported, minute) {
      other.pavement(direction.name, reported) == history.pavement(direction.name, reported)
    }
  }

  claim pavement_of(site, direction, other, minute) == pavement_of(site, direction, history, minute)

  some_report_is_last(direction, history, max(due_time(site, minute), Int.min_value()), minute)
}

// Reopening as told

// A barred class reopens once it has had what it was told, if the earlier readings stand. That's
// so many more minutes with complete readings, on pavement that's no worse, in which every
// unsheltered crosswind is below the limit that it was given.
pub proof fn reopens_when_told(
  site: Site,
  direction: Direction,
  history: History,
  later: History,
  in_force: [Text],
  later_in_force: [Text],
  at: Moment,
  rank: Size,
  told: Reopening,
) {
  require rank < site.classes.size and continues(later, history, minute_number(at))

  spec now = minute_number(at)
  claim if advise_direction(site, direction, history, in_force, now) returns before {
    if before.classes[rank].reopening == told and has_had(told, site, direction, later, now) {
      if advise_direction(
        site,
        direction,
        later,
        later_in_force,
        now + told.minutes_to_go,
      ) returns after {
        not after.bars(rank)
      }
    }
  }

  past_is_unchanged(site, direction, history, later, now)

  // The new minutes and the calm ones that it already had fill the later window.
  prove if told.is_accurate(site, direction, history, now, site.classes[rank])
      and has_had(told, site, direction, later, now) {
    every age in 0..site.calm_minutes {
      readings_at(site, direction, later, now + told.minutes_to_go - age)
        .are_calm(site, site.classes[rank])
    }
  }
}

// While it's held, it reopens no sooner than it was told, whatever the weather does.
pub proof fn never_reopens_early(
  site: Site,
  direction: Direction,
  history: History,
  later: History,
  in_force: [Text],
  later_in_force: [Text],
  at: Moment,
  rank: Size,
  waited: Size,
) {
  require rank < site.classes.size and continues(later, history, minute_number(at))
  require is_held(site.classes, rank, later_in_force)

  spec now = minute_number(at)
  claim if advise_direction(site, direction, history, in_force, now) returns before {
    if advise_direction(site, direction, later, later_in_force, now + waited) returns after {
      if waited < wait(before, rank) { after.bars(rank) }
    }
  }

  past_is_unchanged(site, direction, history, later, now)
}

// Whether `later` has just the readings of `history` up to `now`.
spec fn continues(later: History, history: History, now: MinuteNumber) -> Bool {
  every name: Text, minute: MinuteNumber {
    minute > now
      or (later.wind(name, minute) == history.wind(name, minute)
        and later.pavement(name, minute) == history.pavement(name, minute))
  }
}

spec fn has_had(
  told: Reopening,
  site: Site,
  direction: Direction,
  later: History,
  now: MinuteNumber,
) -> Bool {
  every minute: MinuteNumber {
    if now < minute <= now + told.minutes_to_go {
      readings = readings_at(site, direction, later, minute)
      readings.are_complete(site)
        and hazard(readings.pavement) <= hazard(pavement_of(site, direction, later, now))
        and readings.are_below(told.below)
    }
  }
}
