// The library's entry point: `advise` recommends restrictions by direction and class.
import json { Json }
import ./history { History, MinuteNumber, minute_number }
import ./observing { observe }
import ./reopening { Reopening, reopening }
import ./screening { Standing }
import ./site { Classes, Direction, Site }
import ./vehicles { Pavement }
import ./wind { Wind }
import ./window { Window }

// The names of the classes that are barred now, by the name of each direction.
pub type Restrictions = Map<Text, List<Text>>

// Directions, sensors and classes are all in the site's order.
pub data Advice {
  at: Moment,
  // Readings from after `at` are ignored. If it's the present, they mean that a clock is wrong.
  later_readings: Int,
  directions: List<DirectionAdvice>,
}

pub Advice is Json

// The pavement, the crosswind and the sensors are those of the latest minute.
pub data DirectionAdvice {
  name: Text,
  pavement: Pavement?,
  crosswind: Wind?,
  sensors: List<SensorStatus>,
  classes: List<ClassAdvice>,
}

pub data SensorStatus { name: Text, standing: Standing }

// `reopening` is there exactly when the class is barred.
pub data ClassAdvice { name: Text, action: Action, reopening: Reopening? }

pub table Action        | is_barred: Bool {
  stay_open             | false
  // Nothing has shown a reason to close, but the latest minute's readings are incomplete.
  stay_open_unconfirmed | false
  reopen                | false
  close                 | true
  stay_closed           | true
}

// The history or the restrictions don't match the site. Carrying on past a misspelled name could
// drop a windy reading or a restriction.
pub type Mismatch =
  | unknown_sensor(Text)
  | unknown_direction(Text)
  | unknown_class(Text)
  | missing_direction(Text)

pub Mismatch is Shown {
  fn text(self) -> LogLine {
    match self {
      :unknown_sensor(name) => "the site has no sensor called {name}"
      :unknown_direction(name) => "the site has no direction called {name}"
      :unknown_class(name) => "the site has no class called {name}"
      :missing_direction(name) => "the restrictions don't say what's barred for {name}"
    }
  }
}

// Gives the advice for the last whole minute at or before `at`.
pub fn advise(site: Site, history: History, restrictions: Restrictions, at: Moment) -> Advice {
  check_names(site, history, restrictions)
  now = minute_number(at)
  var directions = List<DirectionAdvice>()
  for direction in site.directions {
    in_force = restrictions.get(direction.name) else fail Mismatch.missing_direction(direction.name)
    directions.push(advise_direction(site, direction, history, in_force, now))
  }

  Advice { at: at.round_down(1m), later_readings: history.count_after(now), directions }
}

fn check_names(site: Site, history: History, restrictions: Restrictions) {
  for name, _ in history.winds {
    if not site.has_sensor(name) { fail Mismatch.unknown_sensor(name) }
  }

  for name in history.pavements.keys() + restrictions.keys() {
    if not site.has_direction(name) { fail Mismatch.unknown_direction(name) }
  }

  for _, in_force in restrictions {
    for name in in_force {
      if not site.has_class(name) { fail Mismatch.unknown_class(name) }
    }
  }
}

fn advise_direction(
  site: Site,
  direction: Direction,
  history: History,
  in_force: [Text],
  now: MinuteNumber,
) -> DirectionAdvice {
  window = observe(site, direction, history, now)
  latest = window.minutes[0]
  DirectionAdvice {
    name: direction.name,
    pavement: latest.pavement,
    crosswind: latest.crosswind(site.quorum),
    sensors: List.filled_by(direction.sensors.size, at => SensorStatus {
      name: direction.sensors[at],
      standing: latest.sensors[at],
    }),
    classes: List.filled_by(
      site.classes.size,
      rank => advise_class(site.classes, rank, direction, window, in_force),
    ),
  }
}

fn advise_class(
  classes: Classes,
  rank: Size,
  direction: Direction,
  window: Window,
  in_force: [Text],
) -> ClassAdvice {
  class = classes[rank]
  action = choose_action(
    was_barred: in_force.has(class.name),
    is_barred: window.bars(class, is_restricted(classes, rank, in_force)),
    is_confirmed: window.minutes[0].is_complete(window.quorum),
  )
  ClassAdvice {
    name: class.name,
    action,
    reopening: if action.is_barred { reopening(class, window, direction.sensors) } else { none },
  }
}

// A restriction on one class also covers every class that's more vulnerable.
fn is_restricted(classes: Classes, rank: Size, in_force: [Text]) -> Bool {
  any sturdier in rank..classes.size { in_force.has(classes[sturdier].name) }
}

table choose_action(was_barred: Bool, is_barred: Bool, is_confirmed: Bool) -> Action {
  true  | true  | _     => :stay_closed
  true  | false | _     => :reopen
  false | true  | _     => :close
  false | false | true  => :stay_open
  false | false | false => :stay_open_unconfirmed
}
