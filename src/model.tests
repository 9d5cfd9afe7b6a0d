// Compares `advise` with a plain model on generated weather, and tries the rules on that weather.
// The model works in half meters per second, and calls none of the library.
import ./advice { Action, Advice, ClassAdvice, DirectionAdvice, Restrictions, SensorStatus, advise }
import ./cause { Cause, CitedReading }
import ./fixtures { class, noon }
import ./history { History }
import ./reading { Reading }
import ./reopening { Need, Reopening }
import ./screening { Standing }
import ./site { Direction, Sensor, Site }
import ./vehicles { Pavement }
import ./wind { Bearing, Sector, Speed, Wind }

const sensor_names: List<Text> = ["tower_1", "tower_2", "mast_1", "mast_2", "mast_3", "spare"]
const class_names: List<Text> = ["motorcycle", "truck", "bus"]
const calm_minutes = 3
const minutes_kept = 5

// Each class's sustained limit for closing, on dry, wet and icy pavement.
const closing_limits = [[14, 12, 6], [18, 16, 12], [22, 20, 15]]

type Way = outbound | inbound

// The two directions share two sensors, in different orders, and neither relies on the spare.
fn Way.sensors(self) -> List<SensorIndex> {
  if self == :outbound { [0, 1, 2, 3] } else { [4, 2, 0] }
}

// Where the wind comes from, in degrees clockwise from the deck, whatever its bearing is.
table Angle | degrees: Int | halves_across: Int {
  right     | 90           | 2
  left      | 270          | 2
  oblique   | 150          | 1
  along     | 0            | 0
}

// The angles from which each sensor is sheltered.
const shelter: List<List<Angle>> = [[:oblique, :left], [:left], [], [], [], []]

type Mean = Int where 0 <= it <= 24
type Gustiness = Int where 0 <= it <= 7
type Age = Int where 0 <= it < minutes_kept
type SensorIndex = Int where 0 <= it < 6
type SmallQuorum = Int where 1 <= it <= 3

data Blow { mean: Mean, gustiness: Gustiness, angle: Angle }
type Measurement = mean | gust | bearing

pub data Minute {
  blows: [Blow?; 6],
  pavements: [Pavement?; 2],
  blanks: [Measurement?; 6] = [none; 6],
}

type Change =
  | sensor(Age, SensorIndex, Blow?)
  | all_sensors(Age, Blow)
  | pavement(Age, Way, Pavement?)
  | blank(Age, SensorIndex, Measurement)

// Steady weather with a few changes, since readings that are all random would never be calm.
pub data Scene {
  deck: Bearing,
  usual: Blow,
  pavements: [Pavement; 2],
  changes: [Change?; 4],
  in_force: [[Bool; 3]; 2],
  quorum: SmallQuorum,
}

// The latest minute is first.
pub fn Scene.minutes(self) -> List<Minute> {
  usual = Minute { blows: [some(@usual); 6], pavements: [@pavements[0], @pavements[1]] }
  var minutes = List.filled(minutes_kept, usual)
  for change in @changes {
    match change else continue {
      :sensor(age, sensor, blow) => minutes[age].blows[sensor] = blow
      :all_sensors(age, blow) => minutes[age].blows = [some(blow); 6]
      :pavement(age, way, pavement) => minutes[age].pavements[Int(way)] = pavement
      :blank(age, sensor, measurement) => minutes[age].blanks[sensor] = measurement
    }
  }

  minutes
}

fn Scene.holds(self, way: Way, rank: Int) -> Bool { @in_force[Int(way)][rank..].has(true) }

fn speed(whole: Int) -> Speed { Speed.units(100 * whole) }

fn Scene.bearing(self, degrees_from_deck: Int) -> Bearing {
  Bearing.units((@deck.units + 100 * degrees_from_deck).floor_mod(36_000))
}

pub fn Scene.site(self) -> Site {
  Site {
    deck_bearing: @deck,
    calm_minutes,
    quorum: @quorum,
    peer_tolerance: 4,
    sensors: List.filled_by(sensor_names.size, sensor => Sensor {
      name: sensor_names[sensor],
      sheltered_from: shelter[sensor].map(angle => Sector {
        from: @bearing(angle.degrees - 10),
        to: @bearing(angle.degrees + 10),
      }),
    }),
    directions: Way.all.map(way => Direction {
      name: way.name,
      sensors: way.sensors().map(sensor => sensor_names[sensor]),
    }),
    classes: List.filled_by(3, rank => {
      limits = closing_limits[rank]
      class(class_names[rank], speed(limits[0]), speed(limits[1]), speed(limits[2]))
    }),
  }
}

// The latest minute is first, and is at noon.
pub fn Scene.history(self, minutes: [Minute]) -> History {
  var history = History()
  for age, minute in minutes {
    time = noon() - 1m * age
    for way in Way.all {
      history.add_pavement(way.name, time, minute.pavements[Int(way)] else continue)
    }

    for sensor, reported in minute.blows {
      blow = reported else continue
      blank = minute.blanks[sensor]
      history.add_wind(sensor_names[sensor], time, Reading {
        sustained: if blank == :mean { none } else { speed(blow.mean) },
        gust: if blank == :gust { none } else { speed(blow.mean + blow.gustiness) },
        from: if blank == :bearing { none } else { @bearing(blow.angle.degrees) },
      })
    }
  }

  history
}

pub fn Scene.restrictions(self) -> Restrictions {
  var restrictions: Restrictions = Map()
  for way in Way.all {
    var barred = List<Text>()
    for rank, name in class_names {
      if @in_force[Int(way)][rank] { barred.push(name) }
    }

    restrictions[way.name] = barred
  }

  restrictions
}

// What the library says about these minutes.
fn Scene.advice(self, minutes: [Minute]) -> Advice {
  advise(@site(), @history(minutes), @restrictions(), noon())
}

fn Scene.classes(self, way: Way, minutes: [Minute]) -> List<ClassAdvice> {
  @advice(minutes).directions[Int(way)].classes
}

fn Blow.mean_across(self) -> Int { @mean * @angle.halves_across }
fn Blow.gust_across(self) -> Int { (@mean + @gustiness) * @angle.halves_across }

// A crosswind.
data Across { mean: Int, gust: Int }

fn Blow.across(self, blank: Measurement? = none) -> Across {
  match blank {
    none => Across { mean: @mean_across(), gust: @gust_across() }
    some(:mean) => Across { mean: @gust_across(), gust: @gust_across() }
    some(:gust) => Across { mean: @mean_across(), gust: @mean_across() }
    some(:bearing) => Across { mean: 2 * @mean, gust: 2 * (@mean + @gustiness) }
  }
}

fn halves(mean: Int, gust: Int) -> Wind {
  Wind { sustained: Speed.units(50 * mean), gust: Speed.units(50 * gust) }
}

// What one direction saw in one minute.
data View {
  lacking: List<SensorIndex>,
  partial: Map<SensorIndex, Standing>,  // those that aren't outvoted
  trusted: List<Blow>,
  outvoted: Map<SensorIndex, Across>,  // those that are whole
  heeded: List<Across>,
  pavement: Pavement?,
  quorum: Int,
}

// A reading whose gust is 0 is judged as if its row were missing.
fn Minute.without_frozen(self) -> Minute {
  var minute = self
  for sensor, blow in @blows {
    if blow is some(it) and it.mean + it.gustiness == 0 and @blanks[sensor] != :gust {
      minute.blows[sensor] = none
    }
  }

  minute
}

fn model_view(reported: Minute, way: Way, quorum: Int) -> View {
  minute = reported.without_frozen()
  lacking = way.sensors()
    .filter(sensor => minute.blows[sensor] is none or minute.blanks[sensor] is not none)
  var exposed = List<Blow>(), sheltered = List<Blow>()
  for sensor in way.sensors() {
    if lacking.has(sensor) { continue }
    blow = minute.blows[sensor] else continue
    if shelter[sensor].has(blow.angle) { sheltered.push(blow) } else { exposed.push(blow) }
  }

  seats = exposed.size + lacking.size
  var partial = Map<SensorIndex, Standing>(), heeded = List<Across>()
  for sensor in lacking {
    blow = minute.blows[sensor] else continue
    blank = minute.blanks[sensor]
    wind = blow.across(blank)
    if blank != :bearing and shelter[sensor].has(blow.angle) {
      partial[sensor] = :sheltered_partial(halves(wind.mean, wind.gust))
      if exposed.size < quorum { heeded.push(wind) }
    } else if blank == :mean or not model_is_outvoted(wind.mean, exposed, seats) {
      partial[sensor] = :partial(halves(wind.mean, wind.gust))
      heeded.push(wind)
    }
  }

  trusted = exposed.filter(blow => not model_is_outvoted(blow.mean_across(), exposed, seats))
  whole = if exposed.size < quorum { trusted + sheltered } else { trusted }
  heeded += whole.map(blow => blow.across())

  var outvoted = Map<SensorIndex, Across>()
  for sensor in way.sensors() {
    blow = minute.blows[sensor] else continue
    if lacking.has(sensor) or shelter[sensor].has(blow.angle) or trusted.has(blow) { continue }
    outvoted[sensor] = blow.across()
  }

  View { lacking, partial, trusted, outvoted, heeded, pavement: minute.pavements[Int(way)], quorum }
}

fn View.closing_limit(self, rank: Int) -> Int { 2 * closing_limits[rank][Int(@pavement else :icy)] }

fn View.is_windy(self, rank: Int) -> Bool {
  limit = @closing_limit(rank)
  @heeded.any(wind => wind.mean >= limit or wind.gust >= limit + 10)
}

fn View.is_complete(self) -> Bool {
  @pavement is not none and @lacking.is_empty() and @trusted.size >= @quorum
}

fn View.is_calm(self, rank: Int) -> Bool {
  limit = @closing_limit(rank)
  @is_complete()
    and @trusted.all(blow => blow.mean_across() < limit - 6 and blow.gust_across() < limit + 4)
    and @outvoted.all((_, wind) => wind.mean < limit - 6 and wind.gust < limit + 4)
}

fn View.leaves_doubt(self, rank: Int) -> Bool {
  limit = @closing_limit(rank)
  not @is_complete() or @outvoted.any((_, wind) => wind.mean >= limit or wind.gust >= limit + 10)
}

// Returns "wind", "gap" or "waiting" for a minute in which the class is barred.
pub fn Scene.model_reason(self, minute: Minute, direction: Size, rank: Int) -> Str {
  view = model_view(minute, Way.all[direction], @quorum)
  limit = 2 * closing_limits[rank][Int(view.pavement else :dry)]
  winds = view.heeded + view.outvoted.values()
  if winds.any(wind => wind.mean >= limit - 6 or wind.gust >= limit + 4) { return "wind" }
  if view.is_calm(rank) { "waiting" } else { "gap" }
}

fn View.reopening(self, rank: Int, wait: Int) -> Reopening {
  limit = @closing_limit(rank)
  var needs = @lacking.map(sensor => Need.reading_from(sensor_names[sensor]))
  if @pavement is none { needs.push(:pavement_reading) }
  if @trusted.size < @quorum { needs.push(:more_trusted_sensors(@quorum - @trusted.size)) }
  if @heeded.any(wind => wind.mean >= limit - 6) { needs.push(:lower_sustained_wind) }
  if @heeded.any(wind => wind.gust >= limit + 4) { needs.push(:lower_gusts) }
  for sensor, wind in @outvoted {
    if wind.mean >= limit - 6 or wind.gust >= limit + 4 {
      needs.push(:lower_wind_at(sensor_names[sensor]))
    }
  }

  below = halves(limit - 6, limit + 4)
  Reopening { below, calm_minutes: calm_minutes - wait, minutes_to_go: wait, needs }
}

fn View.crosswind(self) -> Wind? {
  mean = try @heeded.map(wind => wind.mean).max()
  gust = try @heeded.map(wind => wind.gust).max()
  halves(mean, gust)
}

fn View.standing(self, sensor: SensorIndex, reported: Blow?) -> Standing {
  if @partial.get(sensor) is some(standing) { return standing }
  blow = reported else return :silent
  if @lacking.has(sensor) { return :silent }
  wind = halves(blow.mean_across(), blow.gust_across())
  if shelter[sensor].has(blow.angle) { return :sheltered(wind) }
  if @trusted.has(blow) { :trusted(wind) } else { :outvoted(wind) }
}

// Tries every group of the exposed sensors.
fn model_is_outvoted(mean: Int, exposed: [Blow], seats: Int) -> Bool {
  for members in 0..(1 << exposed.size) {
    var group = List<Int>()
    for at, peer in exposed {
      if ((members >> at) & 1) == 1 { group.push(peer.mean_across()) }
    }

    agrees = group.all(a => group.all(b => (a - b).abs() <= 8))
    objects = group.all(vote => (vote - mean).abs() > 8)
    if 2 * group.size > seats and agrees and objects { return true }
  }

  false
}

// Lives through the minutes in order. Returns how many calm ones are still to go, if it's barred.
fn Scene.model_wait(self, way: Way, rank: Int) -> Int? {
  var is_barred = @holds(way, rank), run = 0
  for minute in reverse @minutes()[..calm_minutes] {
    view = model_view(minute, way, @quorum)
    run = if view.is_calm(rank) { run + 1 } else { 0 }
    if view.is_windy(rank) { is_barred = true }
    if run == calm_minutes { is_barred = false }
  }

  if is_barred { calm_minutes - run } else { none }
}

// Ranks the readings that would close the class, or else the outvoted ones at its closing limit,
// and returns the first.
fn Scene.model_cited(self, way: Way, rank: Int, is_outvoted: Bool) -> CitedReading? {
  var found = List<CitedReading>()
  for age, minute in @minutes()[..calm_minutes] {
    view = model_view(minute, way, @quorum)
    limit = halves(view.closing_limit(rank), view.closing_limit(rank) + 10)
    lacks_exposure = view.trusted.size + view.outvoted.size < @quorum
    for sensor in way.sensors() {
      crosswind = match view.standing(sensor, minute.blows[sensor]) {
        :outvoted(wind) if is_outvoted => wind
        :trusted(wind) | :partial(wind) if not is_outvoted => wind
        :sheltered(wind) | :sheltered_partial(wind) if lacks_exposure and not is_outvoted => wind
        else => continue
      }

      if crosswind.sustained < limit.sustained and crosswind.gust < limit.gust { continue }
      found.push(CitedReading {
        at: noon() - 1m * age,
        sensor: sensor_names[sensor],
        crosswind,
        pavement: view.pavement,
        limit,
      })
    }
  }

  found.sort_by(cited => (noon() - cited.at, -cited.crosswind.gust.units))
  try found.first()
}

fn Scene.model_cause(self, way: Way, rank: Int, action: Action) -> Cause? {
  if action == :stay_open_unconfirmed {
    return :outvoted(try @model_cited(way, rank, is_outvoted: true))
  }

  if action != :close { return none }
  if @model_cited(way, rank, is_outvoted: false) is some(cited) { return :reading(cited) }
  :held_by(if @in_force[Int(way)][2] { "bus" } else { "truck" })
}

fn Scene.model_class(self, way: Way, rank: Int, latest: View) -> ClassAdvice {
  wait = @model_wait(way, rank)
  action: Action = if @in_force[Int(way)][rank] {
    if wait is none { :reopen } else { :stay_closed }
  } else if wait is none {
    views = @minutes()[..calm_minutes].map(minute => model_view(minute, way, @quorum))
    if views.any(view => view.leaves_doubt(rank)) { :stay_open_unconfirmed } else { :stay_open }
  } else {
    :close
  }

  reopening = wait.map(minutes => latest.reopening(rank, minutes))
  ClassAdvice { name: class_names[rank], action, cause: @model_cause(way, rank, action), reopening }
}

fn Scene.model_direction(self, way: Way) -> DirectionAdvice {
  minute = @minutes()[0]
  latest = model_view(minute, way, @quorum)
  DirectionAdvice {
    name: way.name,
    pavement: latest.pavement,
    crosswind: latest.crosswind(),
    sensors: way.sensors().map(sensor => SensorStatus {
      name: sensor_names[sensor],
      standing: latest.standing(sensor, minute.blows[sensor]),
    }),
    classes: List.filled_by(3, rank => @model_class(way, rank, latest)),
  }
}

fn expect_model(scene: Scene) {
  directions = Way.all.map(way => scene.model_direction(way))
  expect scene.advice(scene.minutes()) == Advice { at: noon(), later_readings: 0, directions }
}

test "the advice matches the model" (scenes: [Scene; 20]) {
  for scene in scenes { expect_model(scene) }
}

// The towers' sectors turn with the deck, so on the way round they meet north and pass through it.
test "the advice matches the model at every bearing of the deck" {
  usual = Blow { mean: 18, gustiness: 4, angle: each(Angle.all) }
  in_force = [[false, false, true], [false; 3]]
  for degrees in 0..=360 by 5 {
    deck = Bearing.units(100 * degrees)
    expect_model(Scene {
      deck,
      usual,
      pavements: [:dry, :icy],
      changes: [none; 4],
      in_force,
      quorum: 3,
    })
  }
}

// Generated weather seldom lands on a limit just as the pavement changes.
test "the advice matches the model at every speed, as the pavement changes" {
  before = each(Pavement.all)
  change =
    Change.pavement(each(0, 2), each(Way.all), each(none, some(:dry), some(:wet), some(:icy)))
  for mean in 0..=24 {
    for gustiness in [0, 7] {
      expect_model(Scene {
        deck: 120,
        usual: Blow { mean, gustiness, angle: :right },
        pavements: [before; 2],
        changes: [change, none, none, none],
        in_force: [[false, true, false], [false; 3]],
        quorum: 2,
      })
    }
  }
}

// Generated weather seldom has an outvoted reading just at a limit.
test "the advice matches the model at every speed of an outvoted sensor" {
  age: Age = each(0, 2, 3)
  pavement = Change.pavement(age, :outbound, each(Pavement.all))
  in_force = [[false, false, each(false, true)]; 2]
  for mean in 0..=24 {
    for gustiness in [0, 7] {
      odd = Change.sensor(age, 2, Blow { mean, gustiness, angle: :right })
      expect_model(Scene {
        deck: 120,
        usual: Blow { mean: 1, gustiness: 0, angle: :right },
        pavements: [:dry; 2],
        changes: [odd, pavement, none, none],
        in_force,
        quorum: 2,
      })
    }
  }
}

fn any_change(sensor: SensorIndex, choices: [Blow?]) -> Change? {
  Change.sensor(0, sensor, choices[each(0..choices.size)])
}

// Generated weather seldom has several sensors lost, sheltered and outvoted at once.
test "the advice matches the model for any mix of lost, frozen, sheltered and disagreeing sensors" {
  var choices: List<Blow?> = [none, Blow { mean: 0, gustiness: 0, angle: :left }]
  for angle in [Angle.right, Angle.left] {
    for mean in [1, 24] { choices.push(Blow { mean, gustiness: 0, angle }) }
  }

  changes = [
    any_change(0, choices),
    any_change(1, choices),
    any_change(2, choices),
    any_change(3, choices),
  ]
  usual = Blow { mean: 1, gustiness: 0, angle: :right }
  in_force = [[true, false, false]; 2]
  for quorum in 1..=3 {
    expect_model(Scene { deck: 180, usual, pavements: [:dry, :dry], changes, in_force, quorum })
  }
}

// Generated weather seldom blanks a measurement of the very sensor that differs from the others.
test "the advice matches the model when the odd sensor out lacks a measurement" {
  sensor: SensorIndex = each(0, 2)
  odd = Blow { mean: each(0, 13, 24), gustiness: each(0, 7), angle: each(Angle.all) }
  blank = Change.blank(0, sensor, each(Measurement.all))
  for peer in [none, some(Change.sensor(0, 4, none))] {
    expect_model(Scene {
      deck: 120,
      usual: Blow { mean: 10, gustiness: 0, angle: :right },
      pavements: [:dry, :wet],
      changes: [Change.sensor(0, sensor, odd), blank, peer, none],
      in_force: [[true, false, false], [false; 3]],
      quorum: 2,
    })
  }
}

test "losing a reading never lifts a restriction" (
  scene: Scene,
  age: Age,
  sensor: SensorIndex?,
  frozen_at: Angle?,
) {
  for way in Way.all {
    var fewer = scene.minutes()
    match sensor {
      some(lost) =>
        fewer[age].blows[lost] = frozen_at.map(angle => Blow { mean: 0, gustiness: 0, angle })
      none => fewer[age].pavements[Int(way)] = none
    }

    before = scene.classes(way, scene.minutes())
    for rank, after in scene.classes(way, fewer) {
      if before[rank].action == :stay_closed { expect after.action == :stay_closed }
      if before[rank].action == :close and (sensor is none or scene.holds(way, rank)) {
        expect after.action == :close
      }
    }
  }
}

test "worse pavement never relaxes the advice" (scene: Scene, way: Way, age: Age) {
  var worse = scene.minutes()
  edit pavement = worse[age].pavements[Int(way)]
  pavement = pavement.map(it => if it == :dry { Pavement.wet } else { :icy })

  before = scene.classes(way, scene.minutes())
  for rank, after in scene.classes(way, worse) {
    expect after.action.is_barred or not before[rank].action.is_barred
  }
}

test "when every sensor that still works shows a gale, everything is barred" (
  scene: Scene,
  way: Way,
  gales: [Bool?; 6],
) {
  var minutes = scene.minutes()
  for sensor, is_from_left in gales {
    minutes[0].blows[sensor] = is_from_left.map(it => Blow {
      mean: 24,
      gustiness: 0,
      angle: if it { :left } else { :right },
    })
  }

  if way.sensors().any(sensor => gales[sensor] is not none) {
    expect scene.classes(way, minutes).all(advised => advised.action.is_barred)
  }
}

test "a barred class reopens after just the minutes that it was told" (scene: Scene, way: Way) {
  no_wind = Blow { mean: 0, gustiness: 1, angle: :right }
  still = Minute { blows: [some(no_wind); 6], pavements: [some(Pavement.dry); 2] }
  advice = scene.classes(way, scene.minutes())
  var followed = copy scene
  for rank, advised in advice { followed.in_force[Int(way)][rank] = advised.action.is_barred }

  for rank, advised in advice {
    wait = advised.reopening?.minutes_to_go else continue
    expect followed.classes(way, List.filled(wait - 1, still) + scene.minutes())[rank].action
      == :stay_closed
    expect followed.classes(way, List.filled(wait, still) + scene.minutes())[rank].action == :reopen
  }
}
