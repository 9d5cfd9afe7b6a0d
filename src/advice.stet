// The library's main function: `advise` recommends restrictions by direction and class.
import json { Json }
import ./cause { Candidates, Cause, cause_of_closing, cause_of_doubt, latest_is_cited }
import ./history { History, MinuteNumber, minute_number }
import ./observing { observe }
import ./reopening { Reopening, reopening }
import ./rules { is_held, pavement_of, readings_at }
import ./screening { Standing }
import ./site { Classes, Direction, Site }
import ./vehicles { Class, Pavement }
import ./wind { Wind }
import ./window { Window }

// The names of the classes that are barred now, by the name of each direction.
pub type Restrictions = Map<Text, List<Text>>

// Directions, sensors and classes are all in the site's order.
pub data Advice {
  at: Moment,
  // Readings from after `at` are ignored. If it's the present, they mean that a clock is wrong.
  later_readings: Int,
  directions: List<DirectionAdvice>,
}

pub Advice is Json

// The pavement, the crosswind and the sensors are those of the latest minute.
pub data DirectionAdvice {
  name: Text,
  pavement: Pavement?,
  crosswind: Wind?,
  sensors: List<SensorStatus>,
  classes: List<ClassAdvice>,
}

pub fn DirectionAdvice.bars(self, rank: Size) -> Bool {
  claim result == (@classes[rank].action is :close | :stay_closed)

  @classes[rank].action.is_barred
}

pub data SensorStatus { name: Text, standing: Standing }

// `reopening` is there exactly when the class is barred. `cause` is there when it's told to close,
// or is unconfirmed with an outvoted reading at its closing limit.
pub data ClassAdvice { name: Text, action: Action, cause: Cause? = none, reopening: Reopening? }

// Whether `cause` is just the one that goes with a class's action at `now`.
internal spec fn is_right_cause(
  cause: Cause?,
  action: Action,
  site: Site,
  direction: Direction,
  history: History,
  in_force: [Text],
  now: MinuteNumber,
  rank: Size,
) -> Bool {
  opaque

  require rank < site.classes.size and now - (site.calm_minutes - 1) >= Int.min_value()

  class = site.classes[rank]
  if action is not :close | :stay_open_unconfirmed { return cause is none }

  among: Candidates = if action is :close { :heeded } else { :outvoted }
  has_reading = any age in 0..site.calm_minutes {
    among.are_in(site, class, readings_at(site, direction, history, now - age))
  }

  match cause {
    some(:reading(cited)) =>
      action is :close and cited.is_latest(among, site, direction, history, now, class)
    some(:outvoted(cited)) =>
      action is not :close and cited.is_latest(among, site, direction, history, now, class)
    some(:held_by(name)) => action is :close
      and not has_reading
      and in_force.has(name)
      and any holder, other in site.classes {
        other.name == name and holder > rank and not is_held(site.classes, holder + 1, in_force)
      }
    none => action is not :close and not has_reading
  }
}

pub table Action        | is_barred: Bool {
  stay_open             | false
  // Nothing has shown a reason to close, but a minute that could have is incomplete, or has an
  // outvoted reading at the closing limit.
  stay_open_unconfirmed | false
  reopen                | false
  close                 | true
  stay_closed           | true
}

// The history or the restrictions don't match the site. Carrying on past a misspelled name could
// drop a windy reading or a restriction.
pub type Mismatch =
  | unknown_sensor(Text)
  | unknown_direction(Text)
  | unknown_class(Text)
  | missing_direction(Text)

pub Mismatch is Shown {
  fn text(self) -> LogLine {
    match self {
      :unknown_sensor(name) => "the site has no sensor called {name}"
      :unknown_direction(name) => "the site has no direction called {name}"
      :unknown_class(name) => "the site has no class called {name}"
      :missing_direction(name) => "the restrictions don't say what's barred for {name}"
    }
  }
}

// Gives the advice for the last whole minute at or before `at`.
pub fn advise(site: Site, history: History, restrictions: Restrictions, at: Moment) -> Advice {
  // There's advice unless a name doesn't match, so no reading or restriction is dropped unseen.
  claim succeeds
    == (names_are_known(site, history, restrictions)
      and every direction in site.directions { restrictions.has(direction.name) })

  // The rules are claimed of `advise_direction`, and this carries them over to every direction.
  claim if succeeds { result.directions.size == site.directions.size }
  claim if succeeds {
    every index, direction in site.directions {
      restrictions.get(direction.name) is some(in_force)
        and advise_direction(site, direction, history, in_force, minute_number(at)) returns _
        and result.directions[index]
          == advise_direction(site, direction, history, in_force, minute_number(at))
    }
  }

  check_names(site, history, restrictions)
  now = minute_number(at)
  var directions = List<DirectionAdvice>()
  for direction in site.directions {
    in_force = restrictions.get(direction.name) else fail Mismatch.missing_direction(direction.name)
    directions.push(advise_direction(site, direction, history, in_force, now))
  }

  Advice { at: at.round_down(1m), later_readings: history.count_after(now), directions }
}

internal spec fn names_are_known(site: Site, history: History, restrictions: Restrictions) -> Bool {
  (every name, _ in history.winds {
    any sensor in site.sensors { sensor.name == name }
  })
    and (every name, _ in history.pavements {
      any way in site.directions { way.name == name }
    })
    and (every name, _ in restrictions {
      any way in site.directions { way.name == name }
    })
    and every _, in_force in restrictions {
      every name in in_force {
        any class in site.classes { class.name == name }
      }
    }
}

fn check_names(site: Site, history: History, restrictions: Restrictions) {
  claim succeeds == names_are_known(site, history, restrictions)

  for name, _ in history.winds {
    if not site.has_sensor(name) { fail Mismatch.unknown_sensor(name) }
  }

  for name in history.pavements.keys() + restrictions.keys() {
    if not site.has_direction(name) { fail Mismatch.unknown_direction(name) }
  }

  for _, in_force in restrictions {
    for name in in_force {
      if not site.has_class(name) { fail Mismatch.unknown_class(name) }
    }
  }
}

internal fn advise_direction(
  site: Site,
  direction: Direction,
  history: History,
  in_force: [Text],
  now: MinuteNumber,
) -> DirectionAdvice {
  claim result.name == direction.name and result.classes.size == site.classes.size
  claim every rank, class in site.classes { result.classes[rank].name == class.name }

  // A more vulnerable class is never allowed where a less vulnerable one is barred.
  claim every sturdy in 0..site.classes.size {
    every vulnerable in 0..sturdy {
      if result.bars(sturdy) { result.bars(vulnerable) }
    }
  }

  // A restriction is lifted exactly when each of the last `calm_minutes` minutes was calm.
  claim every rank, class in site.classes {
    if is_held(site.classes, rank, in_force) {
      result.bars(rank) != every age in 0..site.calm_minutes {
        readings_at(site, direction, history, now - age).are_calm(site, class)
      }
    }
  }

  // Any other class is barred exactly when one of those minutes reached its closing limit.
  claim every rank, class in site.classes {
    if not is_held(site.classes, rank, in_force) {
      result.bars(rank) == any age in 0..site.calm_minutes {
        readings_at(site, direction, history, now - age).are_windy(site, class)
      }
    }
  }

  // However calm the others are, nothing reopens if one measurement is missing from those minutes,
  // or if one sensor was frozen.
  claim every rank in 0..site.classes.size {
    if is_held(site.classes, rank, in_force) and not result.bars(rank) {
      every age in 0..site.calm_minutes {
        pavement_of(site, direction, history, now - age) is not none
          and every sensor in direction.sensors {
            history.wind(sensor, now - age) is some(reading)
              and reading.is_whole()
              and reading.gust != some(0)
          }
      }
    }
  }

  // The action says whether that's a change from the listed restrictions. A class that stays open
  // is unconfirmed exactly when one of those minutes lacks a sensor, the pavement or a quorum, or
  // has an outvoted reading at its closing limit.
  claim every rank, class in site.classes {
    (result.classes[rank].action is :stay_closed | :reopen) == in_force.has(class.name)
  }

  claim every rank, advised in result.classes {
    if advised.action is :stay_open | :stay_open_unconfirmed {
      (advised.action is :stay_open) == every age in 0..site.calm_minutes {
        readings_at(site, direction, history, now - age).are_clear(site, site.classes[rank])
      }
    }
  }

  // A barred class is told just what it still needs, and an open one is told nothing.
  claim every rank in 0..site.classes.size {
    (result.classes[rank].reopening is not none) == result.bars(rank)
  }

  claim every rank, class in site.classes {
    if result.classes[rank].reopening is some(told) {
      told.is_accurate(site, direction, history, now, class)
    }
  } by {
    barred_class_is_told_truly(
      site,
      direction,
      history,
      now,
      class,
      class_is_held(site.classes, rank, in_force),
    )
  }

  // Every CLOSE has its cause, and so does a class that an outvoted reading leaves unconfirmed.
  claim every rank, advised in result.classes {
    is_right_cause(advised.cause, advised.action, site, direction, history, in_force, now, rank)
  } by {
    class_is_given_its_cause(site, direction, history, in_force, now, rank)
  }

  window = observe(site, direction, history, now)
  proof classes_stay_in_order(site.classes, window, in_force)
  latest = window.minutes[0]
  DirectionAdvice {
    name: direction.name,
    pavement: latest.pavement,
    crosswind: latest.crosswind(site.quorum),
    sensors: List.filled_by(direction.sensors.size, at => SensorStatus {
      name: direction.sensors[at],
      standing: latest.sensors[at],
    }),
    classes: List.filled_by(
      site.classes.size,
      rank => advise_class(site.classes, rank, direction, window, in_force, now),
    ),
  }
}

fn advise_class(
  classes: Classes,
  rank: Size,
  direction: Direction,
  window: Window,
  in_force: [Text],
  now: MinuteNumber,
) -> ClassAdvice {
  claim result.name == classes[rank].name
  claim result.action.is_barred
    == window.bars(classes[rank], class_is_held(classes, rank, in_force))
  claim (result.action is :stay_closed | :reopen) == in_force.has(classes[rank].name)
  claim if result.action is :stay_open | :stay_open_unconfirmed {
    (result.action is :stay_open) == window.confirms(classes[rank])
  }

  claim (result.reopening is not none) == result.action.is_barred
  claim if result.reopening is some(told) {
    told == reopening(classes[rank], window, direction.sensors)
  }

  class = classes[rank]
  action = choose_action(
    was_barred: in_force.has(class.name),
    is_barred: window.bars(class, class_is_held(classes, rank, in_force)),
    is_confirmed: window.confirms(class),
  )
  ClassAdvice {
    name: class.name,
    action,
    cause: match action {
      :close => cause_of_closing(classes, rank, in_force, window, direction.sensors, now)
      :stay_open_unconfirmed => cause_of_doubt(class, window, direction.sensors, now)
      :stay_open | :reopen | :stay_closed => none
    },
    reopening: if action.is_barred { reopening(class, window, direction.sensors) } else { none },
  }
}

// A restriction on one class also holds every class that's more vulnerable. The claims have their
// own definition of that, `is_held`, which is kept apart so that it checks this one.
fn class_is_held(classes: Classes, rank: Size, in_force: [Text]) -> Bool {
  claim result == is_held(classes, rank, in_force)

  any sturdier in rank..classes.size { in_force.has(classes[sturdier].name) }
}

internal table choose_action(was_barred: Bool, is_barred: Bool, is_confirmed: Bool) -> Action {
  true  | true  | _     => :stay_closed
  true  | false | _     => :reopen
  false | true  | _     => :close
  false | false | true  => :stay_open
  false | false | false => :stay_open_unconfirmed
}

// A site's limits are in order, and that alone keeps the classes in order.
proof fn classes_stay_in_order(classes: Classes, window: Window, in_force: [Text]) {
  claim every sturdy in 0..classes.size {
    every vulnerable in 0..sturdy {
      if window.bars(classes[sturdy], class_is_held(classes, sturdy, in_force)) {
        window.bars(classes[vulnerable], class_is_held(classes, vulnerable, in_force))
      }
    }
  }
}

proof fn barred_class_is_told_truly(
  site: Site,
  direction: Direction,
  history: History,
  now: MinuteNumber,
  class: Class,
  held: Bool,
) {
  claim if observe(site, direction, history, now) returns window {
    if reopening(class, window, direction.sensors) returns told {
      if window.bars(class, held) { told.is_accurate(site, direction, history, now, class) }
    }
  }
}

proof fn class_is_given_its_cause(
  site: Site,
  direction: Direction,
  history: History,
  in_force: [Text],
  now: MinuteNumber,
  rank: Size,
) {
  require rank < site.classes.size

  claim if observe(site, direction, history, now) returns window {
    if advise_class(site.classes, rank, direction, window, in_force, now) returns advised {
      is_right_cause(advised.cause, advised.action, site, direction, history, in_force, now, rank)
    }
  }

  latest_is_cited(:heeded, site, direction, history, now, site.classes[rank])
  latest_is_cited(:outvoted, site, direction, history, now, site.classes[rank])
}
