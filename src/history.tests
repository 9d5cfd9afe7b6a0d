import ./fixtures { noon, steady_from }
import ./wind { Speed }

fn northerly(speed: Speed) -> Reading { steady_from(0, speed) }

test "a minute lasts until the next begins, before 1970 too" {
  expect minute_number(Moment.epoch() + each(0s, 1m - 1us)) == 0
  expect minute_number(Moment.epoch() - each(1us, 1m)) == -1
}

test "a reading that's refused leaves the earlier one in place" {
  var history = History()
  history.add_wind("a", noon(), northerly(30))
  history.add_pavement("a", noon(), :icy)
  before = copy history

  expect history.add_wind("a", noon(), northerly(1)) fails Refusal.conflicting
  expect history.add_wind("b", noon() + 1us, northerly(1)) fails Refusal.not_on_minute
  expect history.add_pavement("a", noon(), :dry) fails Refusal.conflicting
  expect history.add_pavement("b", noon() + 1us, :dry) fails Refusal.not_on_minute
  expect history == before
}

test "the earliest time that there is doesn't pass for a whole minute" {
  earliest = Moment.epoch() - Duration.from_ms(Int.max_value())
  expect earliest.round_down(1m) == earliest

  var history = History()
  expect history.add_wind("a", earliest, northerly(1)) fails Refusal.not_on_minute
}
