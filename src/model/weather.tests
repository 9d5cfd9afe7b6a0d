// Generated weather on a small bridge, and the site, history and restrictions that describe it.
import ../advice { Restrictions }
import ../fixtures { class, noon }
import ../history { History }
import ../reading { Reading }
import ../site { Direction, Sensor, Site }
import ../vehicles { Pavement }
import ../wind { Bearing, Sector, Speed }

pub const sensor_names: List<Text> = ["tower_1", "tower_2", "mast_1", "mast_2", "mast_3", "spare"]
pub const class_names: List<Text> = ["motorcycle", "truck", "bus"]
pub const calm_minutes = 3
const minutes_kept = 5

// Each class's sustained limit for closing, on dry, wet and icy pavement.
pub const closing_limits = [[14, 12, 6], [18, 16, 12], [22, 20, 15]]

pub type Way = outbound | inbound

// The two directions share two sensors, in different orders, and neither relies on the spare.
pub fn Way.sensors(self) -> List<SensorIndex> {
  if self == :outbound { [0, 1, 2, 3] } else { [4, 2, 0] }
}

// Where the wind comes from, in degrees clockwise from the deck, whatever its bearing is.
pub table Angle | degrees: Int | halves_across: Int {
  right         | 90           | 2
  left          | 270          | 2
  oblique       | 150          | 1
  along         | 0            | 0
}

// The angles from which each sensor is sheltered.
pub const shelter: List<List<Angle>> = [[:oblique, :left], [:left], [], [], [], []]

pub type Mean = Int where 0 <= it <= 24
pub type Gustiness = Int where 0 <= it <= 7
pub type Age = Int where 0 <= it < minutes_kept
pub type SensorIndex = Int where 0 <= it < 6
pub type SmallQuorum = Int where 1 <= it <= 3

pub data Blow { mean: Mean, gustiness: Gustiness, angle: Angle }
pub type Measurement = mean | gust | bearing

pub data Minute {
  blows: [Blow?; 6],
  pavements: [Pavement?; 2],
  blanks: [Measurement?; 6] = [none; 6],
}

// How one minute differs from the usual weather.
pub type Upset =
  | sensor(Age, SensorIndex, Blow?)
  | all_sensors(Age, Blow)
  | pavement(Age, Way, Pavement?)
  | blank(Age, SensorIndex, Measurement)

// Steady weather with a few upsets, since readings that are all random would never be calm.
pub data Scene {
  deck: Bearing,
  usual: Blow,
  pavements: [Pavement; 2],
  upsets: [Upset?; 4],
  in_force: [[Bool; 3]; 2],
  quorum: SmallQuorum,
}

// The latest minute is first.
pub fn Scene.minutes(self) -> List<Minute> {
  usual = Minute { blows: [some(@usual); 6], pavements: [@pavements[0], @pavements[1]] }
  var minutes = List.filled(minutes_kept, usual)
  for upset in @upsets {
    match upset else continue {
      :sensor(age, sensor, blow) => minutes[age].blows[sensor] = blow
      :all_sensors(age, blow) => minutes[age].blows = [some(blow); 6]
      :pavement(age, way, pavement) => minutes[age].pavements[Int(way)] = pavement
      :blank(age, sensor, measurement) => minutes[age].blanks[sensor] = measurement
    }
  }

  minutes
}

pub fn Scene.is_held(self, way: Way, rank: Int) -> Bool { @in_force[Int(way)][rank..].has(true) }

fn speed(whole: Int) -> Speed { Speed.units(100 * whole) }

fn Scene.bearing(self, degrees_from_deck: Int) -> Bearing {
  Bearing.units((@deck.units + 100 * degrees_from_deck).floor_mod(36_000))
}

pub fn Scene.site(self) -> Site {
  Site {
    deck_bearing: @deck,
    calm_minutes,
    quorum: @quorum,
    peer_tolerance: 4,
    sensors: List.filled_by(sensor_names.size, sensor => Sensor {
      name: sensor_names[sensor],
      sheltered_from: shelter[sensor].map(angle => Sector {
        from: @bearing(angle.degrees - 10),
        to: @bearing(angle.degrees + 10),
      }),
    }),
    directions: Way.all.map(way => Direction {
      name: way.name,
      sensors: way.sensors().map(sensor => sensor_names[sensor]),
    }),
    classes: List.filled_by(3, rank => {
      limits = closing_limits[rank]
      class(class_names[rank], speed(limits[0]), speed(limits[1]), speed(limits[2]))
    }),
  }
}

// The latest minute is first, and is at noon.
pub fn Scene.history(self, minutes: [Minute]) -> History {
  var history = History()
  for age, minute in minutes {
    time = noon() - 1m * age
    for way in Way.all {
      history.add_pavement(way.name, time, minute.pavements[Int(way)] else continue)
    }

    for sensor, reported in minute.blows {
      blow = reported else continue
      blank = minute.blanks[sensor]
      history.add_wind(sensor_names[sensor], time, Reading {
        sustained: if blank == :mean { none } else { speed(blow.mean) },
        gust: if blank == :gust { none } else { speed(blow.mean + blow.gustiness) },
        from: if blank == :bearing { none } else { @bearing(blow.angle.degrees) },
      })
    }
  }

  history
}

pub fn Scene.restrictions(self) -> Restrictions {
  var restrictions: Restrictions = Map()
  for way in Way.all {
    var barred = List<Text>()
    for rank, name in class_names {
      if @in_force[Int(way)][rank] { barred.push(name) }
    }

    restrictions[way.name] = barred
  }

  restrictions
}
