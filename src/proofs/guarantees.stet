// Lemmas for the claims in guarantees.stet.
part of guarantees

// No other report falls due between a minute and its due time.
proof fn due_times_are_apart(site: Site, minute: MinuteNumber) {
  claim every between: MinuteNumber {
    if due_time(site, minute) <= between <= minute {
      due_time(site, between) == due_time(site, minute)
    }
  }
}

// Of the reports from `first` to `minute`, if there are any, one is the last.
proof fn some_report_is_last(
  direction: Direction,
  history: History,
  first: MinuteNumber,
  minute: MinuteNumber,
) {
  require first <= minute
  decreases minute - first

  claim any last: MinuteNumber {
    first <= last <= minute
      and has_no_report_since(direction, history, last, minute)
      and (last == first or history.pavement(direction.name, last) is not none)
  }

  if first < minute and history.pavement(direction.name, minute) is none {
    some_report_is_last(direction, history, first, minute - 1)
  } else {
    prove has_no_report_since(direction, history, minute, minute)
  }
}

// A minute that's still complete has lost no wind, and is judged on the same pavement.
proof fn complete_minute_is_unchanged(
  site: Site,
  direction: Direction,
  full: History,
  reduced: History,
  minute: MinuteNumber,
) {
  require only_loses_readings(site, direction, full, reduced)

  spec informed = readings_at(site, direction, full, minute)
  spec deprived = readings_at(site, direction, reduced, minute)
  claim if deprived.are_complete(site) { deprived == informed }

  prove if deprived.are_complete(site) { deprived.samples == informed.samples }
  prove deprived.pavement is none or deprived.pavement == informed.pavement by {
    due_times_are_apart(site, minute)
  }
}

spec fn is_no_milder(worse: Readings, better: Readings, site: Site, class: Class) -> Bool {
  (worse.are_windy(site, class) or not better.are_windy(site, class))
    and (better.are_calm(site, class) or not worse.are_calm(site, class))
}

proof fn worse_minute_is_no_milder(
  site: Site,
  direction: Direction,
  better: History,
  worse: History,
  minute: MinuteNumber,
  class: Class,
) {
  require only_pavement_worsens(site, direction, better, worse)

  spec before = readings_at(site, direction, better, minute)
  spec after = readings_at(site, direction, worse, minute)
  claim is_no_milder(after, before, site, class)

  worse_reports_carry_no_milder(site, direction, better, worse, minute)
  prove after.samples == before.samples
}

proof fn worse_reports_carry_no_milder(
  site: Site,
  direction: Direction,
  better: History,
  worse: History,
  minute: MinuteNumber,
) {
  require every reported: MinuteNumber {
    report_is_no_milder(site, direction, better, worse, reported)
  }

  claim hazard(pavement_of(site, direction, worse, minute))
    >= hazard(pavement_of(site, direction, better, minute))

  due_times_are_apart(site, minute)
}

proof fn past_is_unchanged(
  site: Site,
  direction: Direction,
  history: History,
  later: History,
  now: MinuteNumber,
) {
  require continues(later, history, now)

  claim every minute: MinuteNumber {
    minute > now
      or readings_at(site, direction, later, minute)
        == readings_at(site, direction, history, minute)
  }
}
