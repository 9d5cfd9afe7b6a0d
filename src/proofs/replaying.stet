// Lemmas for the claims in replaying.stet.
part of replaying

proof fn one_more_change(changes: [Change], change: Change, course: Course, now: MinuteNumber) {
  require lists_every_change(changes, course, now - 1) and change.is_at(course, now)

  claim lists_every_change(changes + [change], course, now)
}

proof fn advice_starts_safely(
  site: Site,
  direction: Direction,
  history: History,
  in_force: [Text],
  first: MinuteNumber,
) {
  claim if advise_direction(site, direction, history, in_force, first) returns advice {
    every rank, class in site.classes {
      Course {
        site,
        direction,
        history,
        class,
        first,
        opening: advice.classes[rank],
      }.starts_safely()
    }
  }
}
