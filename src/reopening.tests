import ./evidence { Evidence }
import ./fixtures { steady, truck }
import ./screening { Standing }
import ./vehicles { Pavement }

const calm: Standing = :trusted(steady(5))

fn needs(sensors: [Standing], pavement: Pavement? = :dry) -> List<Need> {
  window = Window { minutes: [Evidence { sensors, pavement }], quorum: 2 }
  reopening(truck(), window, ["a", "b", "c"]).needs
}

test "a class that's calm now needs only time, below its pavement's limit" {
  quiet = Evidence { sensors: [calm], pavement: :wet }
  gap = Evidence { sensors: [:silent], pavement: :dry }
  window = Window { minutes: [quiet, quiet, gap, quiet, quiet], quorum: 1 }
  expect reopening(truck(), window, ["a"]) == Reopening {
    below: Wind { sustained: 13, gust: 18 },
    calm_minutes: 2,
    minutes_to_go: 3,
    needs: [],
  }
}

test "the limit is that of the latest pavement, whether it has got better or worse" {
  dry = Evidence { sensors: [:trusted(steady(10))], pavement: :dry }
  icy = Evidence { ..dry, pavement: :icy }

  frozen = reopening(truck(), Window { minutes: [icy, dry, dry], quorum: 1 }, ["a"])
  expect frozen.below == truck().icy.reopen
  expect frozen.needs == [:lower_sustained_wind]

  thawed = reopening(truck(), Window { minutes: [dry, icy, icy], quorum: 1 }, ["a"])
  expect thawed.below == truck().dry.reopen
  expect thawed.needs == []
}

test "each thing that's in the way is named" {
  expect needs([calm, :silent, calm]) == [:reading_from("b")]
  expect needs([calm, calm, calm], none) == [:pavement_reading]
  expect needs([calm, :sheltered(steady(1)), :sheltered(steady(1))]) == [:more_trusted_sensors(1)]
  expect needs([calm, calm, :trusted(steady(15))]) == [:lower_sustained_wind]
  expect needs([calm, calm, :trusted(Wind { sustained: 5, gust: 20 })]) == [:lower_gusts]
}

test "each outvoted sensor that's at the limit is named" {
  gusty: Standing = :outvoted(Wind { sustained: 0, gust: 20 })
  expect needs([calm, calm, :outvoted(Wind { sustained: 14.99, gust: 19.99 })]) == []
  expect needs([gusty, calm, :outvoted(steady(15))])
    == [:more_trusted_sensors(1), :lower_wind_at("a"), :lower_wind_at("c")]
}

test "they're all named at once" {
  expect needs([:silent, :trusted(steady(30)), :silent], none) == [
    :reading_from("a"),
    :reading_from("c"),
    :pavement_reading,
    :more_trusted_sensors(1),
    :lower_sustained_wind,
    :lower_gusts,
  ]
}

test "something is named exactly when the latest minute isn't calm" (
  sensors: [Standing; 3],
  pavement: Pavement?,
) {
  expect needs(sensors, pavement).is_empty() == Evidence { sensors, pavement }.is_calm(truck(), 2)
}
