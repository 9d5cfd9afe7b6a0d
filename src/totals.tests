// A truck's sustained limit for reopening is 15 on dry pavement, 13 on wet and 9 on ice.
import ./fixtures { steady, truck }
import ./screening { Standing }
import ./vehicles { Pavement }
import ./wind { Wind }

fn reason(sensors: [Standing], pavement: Pavement? = :dry) -> Reason {
  why_barred(Evidence { sensors, pavement }, truck(), quorum: 1)
}

const calm = Standing.trusted(steady(5))

test "a reading at the limit for reopening is wind, whatever else is missing" {
  wind = each(steady(15), Wind { sustained: 5, gust: 20 })
  windy = each(Standing.trusted(wind), :outvoted(wind), :partial(wind))
  expect reason([calm, windy]) == :wind
  expect reason([:silent, windy], none) == :wind
}

test "the limit is for the minute's pavement, or for dry if that's unknown" {
  breeze = [Standing.trusted(steady(14.99))]
  expect reason(breeze) == :waiting
  expect reason(breeze, each(Pavement.wet, :icy)) == :wind
  expect reason(breeze, none) == :gap
}

test "a sheltered reading is wind only when it could close a class" {
  gale = steady(30)
  expect reason([each(Standing.sheltered(gale), :sheltered_partial(gale))]) == :wind
  expect reason([calm, :sheltered(gale)]) == :waiting
  expect reason([calm, :sheltered_partial(gale)]) == :gap
}

test "a minute that lacks a whole reading or a quorum is a gap" {
  expect reason([calm, each(Standing.silent, :partial(steady(5)))]) == :gap
  expect reason([:sheltered(steady(5))]) == :gap
}

test longest_barred {
  [:stay_open, :stay_open_unconfirmed]                  => 0
  [:stay_closed, :stay_closed, :reopen, :close]         => 2
  [:close, :reopen, :close, :stay_closed, :stay_closed] => 3
}
