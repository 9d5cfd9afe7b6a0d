// The operator's description of a bridge: its deck, sensors, directions and limits.
import json { Json }
import ./evidence { Quorum }
import ./vehicles { Class }
import ./wind { Bearing, Sector, Speed }

// The advice looks at each of these minutes, so there has to be some bound.
pub const max_calm_minutes = 7 * 24 * 60

pub type CalmMinutes = Int where 1 <= it <= max_calm_minutes

// Pavement reports are due on the hour in UTC, and every so many minutes after it.
pub type PavementMinutes = Int
  where 1 <= it <= 60 and 60 % it == 0, "must be a whole number from 1 to 60 that divides 60"

// A tower shelters the sensor when the wind comes from one of these sectors.
pub data Sensor { name: Text, sheltered_from: List<Sector> = [] }

// A direction of travel, and the names of the sensors that it relies on. Directions may share them.
pub data Direction { name: Text, sensors: List<Text> }
  where is_distinct(sensors), "a direction lists a sensor twice"

// The most vulnerable class is first.
pub type Classes = List<Class>
  where not it.is_empty(), "can't be empty",
    is_ordered(it), "must go from most to least vulnerable, so no limit can fall down the list"

pub data Site {
  deck_bearing: Bearing,  // Along the deck, toward either end.
  calm_minutes: CalmMinutes,
  pavement_minutes: PavementMinutes = 1,
  quorum: Quorum,
  peer_tolerance: Speed,
  sensors: List<Sensor>,
  directions: List<Direction>,
  classes: Classes,
}
  where not directions.is_empty(), "there has to be a direction",
    is_distinct(sensors.map(sensor => sensor.name)), "two sensors have the same name",
    is_distinct(directions.map(direction => direction.name)), "two directions have the same name",
    is_distinct(classes.map(class => class.name)), "two classes have the same name",
    directions.all(direction => direction.sensors.all(name => is_listed(sensors, name))),
    "a direction lists a sensor that isn't in `sensors`",
    directions.all(direction => direction.sensors.size >= quorum),
    "a direction has fewer sensors than the quorum, so it could never reopen"

pub Site is Json

// An unknown field is refused, since a misspelled `sheltered_from` would trust a sheltered sensor.
pub fn Site.from_json(source: [u8]) -> Site fails json.Error { json.decode_strict<Site>(source) }

pub fn Site.has_sensor(self, name: Str) -> Bool { is_listed(@sensors, name) }
pub fn Site.has_direction(self, name: Str) -> Bool { @directions.any(each => each.name == name) }
pub fn Site.has_class(self, name: Str) -> Bool { @classes.any(each => each.name == name) }

// Each of a sensor's own sectors shelters it, and nothing else does.
pub spec fn Site.shelters(self, name: Str, wind_from: Bearing) -> Bool {
  any sensor in @sensors {
    sensor.name == name and any sector in sensor.sheltered_from { sector.sweeps(wind_from) }
  }
}

pub fn Site.is_sheltered(self, name: Str, wind_from: Bearing) -> Bool {
  claim result == @shelters(name, wind_from)

  @sensors.any(sensor => {
    sensor.name == name and sensor.sheltered_from.any(sector => sector.contains(wind_from))
  })
}

fn is_listed(sensors: [Sensor], name: Str) -> Bool { sensors.any(sensor => sensor.name == name) }

fn is_distinct(names: [Text]) -> Bool { Set.of(names).size == names.size }

fn is_ordered(classes: [Class]) -> Bool {
  every later in 0..classes.size {
    every earlier in 0..later { classes[earlier].is_as_vulnerable_as(classes[later]) }
  }
}
