import ./fixtures { steady, truck }
import ./wind { Speed }

type Verdict = closes | between | calm

// What a minute means for a truck, with a quorum of two.
fn verdict(sensors: [Standing], pavement: Pavement? = :dry) -> Verdict {
  minute = Evidence { sensors, pavement }
  expect not (minute.closes(truck(), 2) and minute.is_calm(truck(), 2))
  if minute.closes(truck(), 2) { return :closes }
  if minute.is_calm(truck(), 2) { :calm } else { :between }
}

fn trusted(speed: Speed) -> Standing { :trusted(steady(speed)) }
fn gusting(gust: Speed) -> Standing { :trusted(Wind { sustained: 5, gust }) }

test "the windiest trusted sensor decides" {
  expect verdict([trusted(14), trusted(14.99)]) == :calm
  expect verdict([trusted(14), trusted(15)]) == :between
  expect verdict([trusted(17.99), trusted(14)]) == :between
  expect verdict([trusted(18), trusted(14)]) == :closes
}

test "gusts have their own limits" {
  expect verdict([trusted(5), gusting(19.99)]) == :calm
  expect verdict([trusted(5), gusting(each(20, 22.99))]) == :between
  expect verdict([trusted(5), gusting(23)]) == :closes
}

test "wet and icy pavement lower the limits" {
  expect verdict([trusted(13), trusted(13)], :dry) == :calm
  expect verdict([trusted(13), trusted(13)], :wet) == :between
  expect verdict([trusted(13), trusted(13)], :icy) == :closes
  expect verdict([trusted(16), trusted(16)], :wet) == :closes
  expect verdict([trusted(8), trusted(8)], :icy) == :calm
}

test "unknown pavement closes as ice does, and is never calm" {
  expect verdict([trusted(12), trusted(12)], none) == :closes
  expect verdict([trusted(each(0, 11.99)), trusted(0)], none) == :between
}

test "one sensor can close, but a silent one spoils a calm" {
  expect verdict([trusted(18), :silent, :silent]) == :closes
  expect verdict([trusted(1), trusted(1), :silent]) == :between
  expect verdict([:silent, :silent]) == :between
}

test "a sheltered sensor neither closes nor spoils a calm" {
  expect verdict([trusted(1), trusted(1), :sheltered(steady(30))]) == :calm
}

test "an outvoted sensor closes nothing, but spoils a calm at the limit for reopening" {
  expect verdict([trusted(1), trusted(1), :outvoted(steady(14.99))]) == :calm
  expect verdict([trusted(1), trusted(1), :outvoted(steady(each(15, 30)))]) == :between
  expect verdict([trusted(1), trusted(1), :outvoted(steady(13))], :wet) == :between
}

test "without a quorum a sheltered sensor can close, but can't show a calm" {
  expect verdict([trusted(1), :sheltered(steady(1))]) == :between
  expect verdict([trusted(1), :sheltered(steady(18))]) == :closes
  expect verdict([:sheltered(steady(18))]) == :closes
}

test "the crosswind is the highest of what's heeded" {
  sensors: List<Standing> = [trusted(7), gusting(12), :outvoted(steady(30)), :sheltered(steady(9))]
  expect Evidence { sensors, pavement: none }.crosswind(2) == Wind { sustained: 7, gust: 12 }
  expect Evidence { sensors, pavement: none }.crosswind(4) == Wind { sustained: 9, gust: 12 }
  expect Evidence { sensors: [:silent], pavement: :dry }.crosswind(1) is none
}
