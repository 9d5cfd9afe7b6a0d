// Compares `advise` with the model on generated weather, and tries the rules on that weather.
import ../advice { Advice, ClassAdvice, advise }
import ../fixtures { noon }
import ../vehicles { Pavement }
import ../wind { Bearing }
import ./model { model_direction }
import ./weather { Age, Angle, Blow, Measurement, Minute, Scene, SensorIndex, Upset, Way }

// What the library says about these minutes.
fn Scene.advice(self, minutes: [Minute]) -> Advice {
  advise(@site(), @history(minutes), @restrictions(), noon())
}

fn Scene.classes(self, way: Way, minutes: [Minute]) -> List<ClassAdvice> {
  @advice(minutes).directions[Int(way)].classes
}

fn expect_model(scene: Scene) {
  directions = Way.all.map(way => model_direction(scene, way))
  expect scene.advice(scene.minutes()) == Advice { at: noon(), later_readings: 0, directions }
}

test "the advice matches the model" (scenes: [Scene; 20]) {
  for scene in scenes { expect_model(scene) }
}

// The towers' sectors turn with the deck, so on the way round they meet north and pass through it.
test "the advice matches the model at every bearing of the deck" {
  usual = Blow { mean: 18, gustiness: 4, angle: each(Angle.all) }
  in_force = [[false, false, true], [false; 3]]
  for degrees in 0..=360 by 5 {
    deck = Bearing.units(100 * degrees)
    expect_model(Scene {
      deck,
      usual,
      pavements: [:dry, :icy],
      upsets: [none; 4],
      in_force,
      quorum: 3,
    })
  }
}

// Generated weather seldom lands on a limit just as the pavement changes.
test "the advice matches the model at every speed, as the pavement changes" {
  before = each(Pavement.all)
  upset = Upset.pavement(each(0, 2), each(Way.all), each(none, some(:dry), some(:wet), some(:icy)))
  for mean in 0..=24 {
    for gustiness in [0, 7] {
      expect_model(Scene {
        deck: 120,
        usual: Blow { mean, gustiness, angle: :right },
        pavements: [before; 2],
        upsets: [upset, none, none, none],
        in_force: [[false, true, false], [false; 3]],
        quorum: 2,
      })
    }
  }
}

// Generated weather seldom has an outvoted reading just at a limit.
test "the advice matches the model at every speed of an outvoted sensor" {
  age: Age = each(0, 2, 3)
  pavement = Upset.pavement(age, :outbound, each(Pavement.all))
  in_force = [[false, false, each(false, true)]; 2]
  for mean in 0..=24 {
    for gustiness in [0, 7] {
      odd = Upset.sensor(age, 2, Blow { mean, gustiness, angle: :right })
      expect_model(Scene {
        deck: 120,
        usual: Blow { mean: 1, gustiness: 0, angle: :right },
        pavements: [:dry; 2],
        upsets: [odd, pavement, none, none],
        in_force,
        quorum: 2,
      })
    }
  }
}

fn any_upset(sensor: SensorIndex, choices: [Blow?]) -> Upset? {
  Upset.sensor(0, sensor, choices[each(0..choices.size)])
}

// Generated weather seldom has several sensors lost, sheltered and outvoted at once.
test "the advice matches the model for any mix of lost, frozen, sheltered and disagreeing sensors" {
  var choices: List<Blow?> = [none, Blow { mean: 0, gustiness: 0, angle: :left }]
  for angle in [Angle.right, Angle.left] {
    for mean in [1, 24] { choices.push(Blow { mean, gustiness: 0, angle }) }
  }

  upsets = [
    any_upset(0, choices),
    any_upset(1, choices),
    any_upset(2, choices),
    any_upset(3, choices),
  ]
  usual = Blow { mean: 1, gustiness: 0, angle: :right }
  in_force = [[true, false, false]; 2]
  for quorum in 1..=3 {
    expect_model(Scene { deck: 180, usual, pavements: [:dry, :dry], upsets, in_force, quorum })
  }
}

// Generated weather seldom blanks a measurement of the very sensor that differs from the others.
test "the advice matches the model when the odd sensor out lacks a measurement" {
  sensor: SensorIndex = each(0, 2)
  odd = Blow { mean: each(0, 13, 24), gustiness: each(0, 7), angle: each(Angle.all) }
  blank = Upset.blank(0, sensor, each(Measurement.all))
  for peer in [none, some(Upset.sensor(0, 4, none))] {
    expect_model(Scene {
      deck: 120,
      usual: Blow { mean: 10, gustiness: 0, angle: :right },
      pavements: [:dry, :wet],
      upsets: [Upset.sensor(0, sensor, odd), blank, peer, none],
      in_force: [[true, false, false], [false; 3]],
      quorum: 2,
    })
  }
}

test "losing a reading never lifts a restriction" (
  scene: Scene,
  age: Age,
  sensor: SensorIndex?,
  frozen_at: Angle?,
) {
  for way in Way.all {
    var fewer = scene.minutes()
    match sensor {
      some(lost) =>
        fewer[age].blows[lost] = frozen_at.map(angle => Blow { mean: 0, gustiness: 0, angle })
      none => fewer[age].pavements[Int(way)] = none
    }

    before = scene.classes(way, scene.minutes())
    for rank, after in scene.classes(way, fewer) {
      if before[rank].action == :stay_closed { expect after.action == :stay_closed }
      if before[rank].action == :close and (sensor is none or scene.is_held(way, rank)) {
        expect after.action == :close
      }
    }
  }
}

test "worse pavement never relaxes the advice" (scene: Scene, way: Way, age: Age) {
  var worse = scene.minutes()
  edit pavement = worse[age].pavements[Int(way)]
  pavement = pavement.map(it => if it == :dry { Pavement.wet } else { :icy })

  before = scene.classes(way, scene.minutes())
  for rank, after in scene.classes(way, worse) {
    expect after.action.is_barred or not before[rank].action.is_barred
  }
}

test "when every sensor that still works shows a gale, everything is barred" (
  scene: Scene,
  way: Way,
  gales: [Bool?; 6],
) {
  var minutes = scene.minutes()
  for sensor, is_from_left in gales {
    minutes[0].blows[sensor] = is_from_left.map(it => Blow {
      mean: 24,
      gustiness: 0,
      angle: if it { :left } else { :right },
    })
  }

  if way.sensors().any(sensor => gales[sensor] is not none) {
    expect scene.classes(way, minutes).all(advised => advised.action.is_barred)
  }
}

test "a barred class reopens after just the minutes that it was told" (scene: Scene, way: Way) {
  no_wind = Blow { mean: 0, gustiness: 1, angle: :right }
  still = Minute { blows: [some(no_wind); 6], pavements: [some(Pavement.dry); 2] }
  advice = scene.classes(way, scene.minutes())
  var followed = copy scene
  for rank, advised in advice { followed.in_force[Int(way)][rank] = advised.action.is_barred }

  for rank, advised in advice {
    wait = advised.reopening?.minutes_to_go else continue
    expect followed.classes(way, List.filled(wait - 1, still) + scene.minutes())[rank].action
      == :stay_closed
    expect followed.classes(way, List.filled(wait, still) + scene.minutes())[rank].action == :reopen
  }
}
