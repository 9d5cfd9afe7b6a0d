import ./fixtures { steady }

fn exposed(speed: Speed) -> Sample { :exposed(steady(speed)) }

// Returns the positions of the sensors that are outvoted, with a tolerance of 4 m/s.
fn outvoted(samples: [Sample]) -> List<Int> {
  standings = screen(samples, 4)
  var positions = List<Int>()
  for at, standing in standings {
    if standing is :outvoted(_) { positions.push(at) }
  }

  positions
}

test "each sensor keeps its place and its reading" {
  expect screen([:silent, :sheltered(steady(3)), exposed(9)], 4)
    == [:silent, :sheltered(steady(3)), :trusted(steady(9))]
}

test "two that agree outvote a third, whether it's high or low" {
  expect outvoted([exposed(10), exposed(each(0, 25)), exposed(11)]) == [1]
}

test "a difference of exactly the tolerance is agreement" {
  expect outvoted([exposed(10), exposed(10), exposed(14)]) == []
  expect outvoted([exposed(10), exposed(10), exposed(14.01)]) == [2]
  expect outvoted([exposed(6), exposed(10), exposed(25)]) == [2]
  expect outvoted([exposed(5.99), exposed(10), exposed(25)]) == []
}

test "nobody is outvoted without a majority" {
  expect outvoted([]) == []
  expect outvoted([exposed(25)]) == []
  expect outvoted([exposed(5), exposed(25)]) == []
  expect outvoted([exposed(5), exposed(15), exposed(25)]) == []
  expect outvoted([exposed(5), exposed(5), exposed(25), exposed(25)]) == []
}

test "losing a windy sensor doesn't get the other one outvoted" {
  expect outvoted([exposed(5), exposed(5), exposed(25), :silent]) == []
}

test "a sheltered sensor has neither a vote nor a seat" {
  expect outvoted([exposed(5), :sheltered(steady(5)), exposed(25)]) == []
  expect outvoted([exposed(5), exposed(5), :sheltered(steady(25)), exposed(25)]) == [3]
}

test "a high gust alone isn't disagreement" {
  expect outvoted([exposed(5), exposed(5), :exposed(Wind { sustained: 6, gust: 30 })]) == []
}

// Few speeds, so that generated sensors often agree.
table Choice | sample: Sample {
  silent     | :silent
  sheltered  | :sheltered(steady(5))
  still      | exposed(2)
  light      | exposed(6)
  fresh      | exposed(10)
  strong     | exposed(13)
  storm      | exposed(25)
}

test "what most exposed sensors reach, a trusted one reaches too" (choices: List<Choice>) {
  samples = choices.map(choice => choice.sample)
  level: Speed = each(0, 6, 10, 13, 25)
  reaching = samples.count(sample => sample is :exposed(wind) and wind.sustained >= level)
  if 2 * reaching > samples.count(sample => sample is :exposed(_)) {
    expect screen(samples, 4).any(it => it is :trusted(wind) and wind.sustained >= level)
  }
}

test "losing sensors never gets another set aside" (sensors: List<(Choice, Bool)>) {
  all = sensors.map(((choice, _)) => choice.sample)
  fewer = sensors.map(((choice, is_lost)) => if is_lost { Sample.silent } else { choice.sample })
  expect outvoted(fewer).all(at => outvoted(all).has(at))
}
