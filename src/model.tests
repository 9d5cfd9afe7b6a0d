// Compares `advise` with a plain model on generated weather, and tries the rules on that weather.
// The model works in half meters per second, and calls none of the library.
import ./advice { ClassAdvice, Restrictions, advise }
import ./fixtures { class, noon }
import ./history { History }
import ./site { Direction, Sensor, Site }
import ./vehicles { Pavement }
import ./wind { Bearing, Reading, Sector, Speed, Wind }

const sensor_names: List<Text> = ["tower_1", "tower_2", "mast_1", "mast_2"]
const class_names: List<Text> = ["motorcycle", "truck", "bus"]
const calm_minutes = 3
const minutes_kept = 5

// Each class's sustained limit for closing, on dry, wet and icy pavement.
const closing_limits = [[14, 12, 6], [18, 16, 12], [22, 20, 15]]

// The deck runs north and south, and the towers shelter their sensors from a westerly.
table Angle | from: Bearing | halves_across: Int {
  east      | 90            | 2
  west      | 270           | 2
  oblique   | 150           | 1
  along     | 0             | 0
}

type Mean = Int where 0 <= it <= 24
type Gustiness = Int where 0 <= it <= 7
type Age = Int where 0 <= it < minutes_kept
type SensorIndex = Int where 0 <= it < 4
type SmallQuorum = Int where 1 <= it <= 3

data Blow { mean: Mean, gustiness: Gustiness, angle: Angle }
data Minute { blows: [Blow?; 4], pavement: Pavement? }

type Change = sensor(Age, SensorIndex, Blow?) | all_sensors(Age, Blow) | pavement(Age, Pavement?)

// Steady weather with a few changes, since readings that are all random would never be calm.
data Scene {
  usual: Blow,
  pavement: Pavement,
  changes: [Change?; 4],
  in_force: [Bool; 3],
  quorum: SmallQuorum,
}

// The latest minute is first.
fn Scene.minutes(self) -> List<Minute> {
  var minutes = List.filled(minutes_kept, Minute { blows: [some(@usual); 4], pavement: @pavement })
  for change in @changes {
    match change else continue {
      :sensor(age, sensor, blow) => minutes[age].blows[sensor] = blow
      :all_sensors(age, blow) => minutes[age].blows = [some(blow); 4]
      :pavement(age, pavement) => minutes[age].pavement = pavement
    }
  }

  minutes
}

fn speed(whole: Int) -> Speed { Speed.units(100 * whole) }

fn Scene.site(self) -> Site {
  sheltered_from: List<Sector> = [Sector { from: 260, to: 280 }]
  Site {
    deck_bearing: 180,
    calm_minutes,
    quorum: @quorum,
    peer_tolerance: 4,
    sensors: sensor_names.map(name => {
      if name.starts_with("tower") { Sensor { name, sheltered_from } } else { Sensor { name } }
    }),
    directions: [Direction { name: "north", sensors: sensor_names }],
    classes: List.filled_by(3, rank => {
      limits = closing_limits[rank]
      class(class_names[rank], speed(limits[0]), speed(limits[1]), speed(limits[2]))
    }),
  }
}

// What the library says about these minutes.
fn Scene.advice(self, minutes: [Minute]) -> List<ClassAdvice> {
  var history = History(), barred = List<Text>()
  for age, minute in minutes {
    time = noon() - 1m * age
    if minute.pavement is some(pavement) { history.add_pavement("north", time, pavement) }
    for sensor, reported in minute.blows {
      blow = reported else continue
      wind = Wind { sustained: speed(blow.mean), gust: speed(blow.mean + blow.gustiness) }
      history.add_wind(sensor_names[sensor], time, Reading { wind, from: blow.angle.from })
    }
  }

  for rank, name in class_names {
    if @in_force[rank] { barred.push(name) }
  }

  restrictions: Restrictions = Map.of_pairs([("north", barred)])
  advise(@site(), history, restrictions, noon()).directions[0].classes
}

fn Blow.mean_across(self) -> Int { @mean * @angle.halves_across }
fn Blow.gust_across(self) -> Int { (@mean + @gustiness) * @angle.halves_across }

type Verdict = windy | undecided | calm

fn model_verdict(minute: Minute, rank: Int, quorum: Int) -> Verdict {
  var exposed = List<Blow>(), sheltered = List<Blow>()
  for sensor, reported in minute.blows {
    blow = reported else continue
    if sensor < 2 and blow.angle == :west { sheltered.push(blow) } else { exposed.push(blow) }
  }

  trusted = exposed.filter(blow => not model_is_outvoted(blow, exposed, seats: 4 - sheltered.size))
  heeded = if exposed.size < quorum { trusted + sheltered } else { trusted }
  limit = closing_limits[rank][Int(minute.pavement else :icy)]
  if heeded.any(blow => blow.mean_across() >= 2 * limit or blow.gust_across() >= 2 * (limit + 5)) {
    return :windy
  }

  is_calm = minute.pavement is not none
    and exposed.size + sheltered.size == 4
    and trusted.size >= quorum
    and trusted.all(
      blow => blow.mean_across() < 2 * (limit - 3) and blow.gust_across() < 2 * (limit + 2)
    )
  if is_calm { :calm } else { :undecided }
}

// Tries every group of the exposed sensors.
fn model_is_outvoted(blow: Blow, exposed: [Blow], seats: Int) -> Bool {
  for members in 0..(1 << exposed.size) {
    var group = List<Int>()
    for at, peer in exposed {
      if ((members >> at) & 1) == 1 { group.push(peer.mean_across()) }
    }

    agrees = group.all(a => group.all(b => (a - b).abs() <= 8))
    objects = group.all(vote => (vote - blow.mean_across()).abs() > 8)
    if 2 * group.size > seats and agrees and objects { return true }
  }

  false
}

// Lives through the minutes in order. Returns how many calm ones are still to go, if it's barred.
fn Scene.model_wait(self, rank: Int) -> Int? {
  var is_barred = @in_force[rank..].has(true), run = 0
  for minute in reverse @minutes()[..calm_minutes] {
    verdict = model_verdict(minute, rank, @quorum)
    run = if verdict == :calm { run + 1 } else { 0 }
    if verdict == :windy { is_barred = true }
    if run == calm_minutes { is_barred = false }
  }

  if is_barred { calm_minutes - run } else { none }
}

fn expect_model(scene: Scene) {
  for rank, advised in scene.advice(scene.minutes()) {
    expect advised.action.is_barred == (scene.model_wait(rank) is not none)
    expect advised.reopening?.minutes_to_go == scene.model_wait(rank)
  }
}

test "the advice matches the model" (scenes: [Scene; 20]) {
  for scene in scenes { expect_model(scene) }
}

fn any_change(sensor: SensorIndex, choices: [Blow?]) -> Change? {
  Change.sensor(0, sensor, choices[each(0..choices.size)])
}

// Generated weather seldom has several sensors lost, sheltered and outvoted at once.
test "the advice matches the model for every mix of lost, sheltered and disagreeing sensors" {
  var choices: List<Blow?> = [none]
  for angle in [Angle.east, Angle.west] {
    for mean in [0, 24] { choices.push(Blow { mean, gustiness: 0, angle }) }
  }

  changes = [
    any_change(0, choices),
    any_change(1, choices),
    any_change(2, choices),
    any_change(3, choices),
  ]
  usual = Blow { mean: 0, gustiness: 0, angle: :east }
  for quorum in 1..=3 {
    expect_model(Scene { usual, pavement: :dry, changes, in_force: [true, false, false], quorum })
  }
}

test "losing a reading never lifts a restriction" (scene: Scene, age: Age, sensor: SensorIndex?) {
  var fewer = scene.minutes()
  if sensor is some(lost) { fewer[age].blows[lost] = none } else { fewer[age].pavement = none }

  before = scene.advice(scene.minutes())
  for rank, after in scene.advice(fewer) {
    if before[rank].action == :stay_closed { expect after.action == :stay_closed }
    if before[rank].action == :close and (sensor is none or scene.in_force[rank..].has(true)) {
      expect after.action == :close
    }
  }
}

test "worse pavement never relaxes the advice" (scene: Scene, age: Age) {
  var worse = scene.minutes()
  worse[age].pavement = worse[age].pavement.map(it => if it == :dry { Pavement.wet } else { :icy })

  before = scene.advice(scene.minutes())
  for rank, after in scene.advice(worse) {
    expect after.action.is_barred or not before[rank].action.is_barred
  }
}

test "when every sensor that still works shows a gale, everything is barred" (
  scene: Scene,
  gales: [Bool?; 4],
) {
  var minutes = scene.minutes()
  for sensor, is_westerly in gales {
    minutes[0].blows[sensor] =
      is_westerly.map(it => Blow { mean: 24, gustiness: 0, angle: if it { :west } else { :east } })
  }

  if gales.any(gale => gale is not none) {
    expect scene.advice(minutes).all(advised => advised.action.is_barred)
  }
}

test "a barred class reopens after just the minutes that it was told" (scene: Scene) {
  still = Minute { blows: [some(Blow { mean: 0, gustiness: 0, angle: :east }); 4], pavement: :dry }
  advice = scene.advice(scene.minutes())
  var followed = copy scene
  for rank, advised in advice { followed.in_force[rank] = advised.action.is_barred }

  for rank, advised in advice {
    wait = advised.reopening?.minutes_to_go else continue
    expect followed.advice(List.filled(wait - 1, still) + scene.minutes())[rank].action
      == :stay_closed
    expect followed.advice(List.filled(wait, still) + scene.minutes())[rank].action == :reopen
  }
}
