fn crosswind(from: Bearing, deck: Bearing) -> Wind {
  Wind { sustained: 20, gust: 30 }.across(from, deck)
}

test "a wind that's square to the deck counts in full, from either side" {
  expect crosswind(each(30, 210), deck: 120) == Wind { sustained: 20, gust: 30 }
}

test "a wind along the deck has no crosswind" {
  expect crosswind(each(0, 180, 360), deck: each(0, 180, 360)) == Wind { sustained: 0, gust: 0 }
}

test "a wind at 30 degrees to the deck counts for exactly half" {
  expect crosswind(each(20, 140, 200, 320), deck: 350) == Wind { sustained: 10, gust: 15 }
}

test "a crosswind is rounded up" {
  // These are 14.142 and 21.213.
  expect crosswind(45, deck: 0) == Wind { sustained: 14.15, gust: 21.22 }
}

test "a crosswind is never more than the wind" (wind: Wind, from: Bearing, deck: Bearing) {
  expect wind.across(from, deck).is_at_most(wind)
}

test "a crosswind is the wind's projection on the deck's normal" (from: Bearing, deck: Bearing) {
  wind_angle = (F64(from.units) / 100.0).to_radians()
  normal = (F64(deck.units) / 100.0 + 90.0).to_radians()
  exact = 20.0 * (wind_angle.cos() * normal.cos() + wind_angle.sin() * normal.sin()).abs()
  excess = F64(crosswind(from, deck).sustained.units) / 100.0 - exact
  expect -0.000001 < excess < 0.010001
}

test "a wind of any strength counts in full across the deck, and for half at 30 degrees" (
  wind: Wind,
) {
  expect wind.across(90, deck: 0) == wind

  half = wind.across(30, deck: 0)
  expect half.sustained.units == wind.sustained.units.ceil_div(2)
  expect half.gust.units == wind.gust.units.ceil_div(2)
}

test "a gust is resolved just as a mean is" (speed: Speed, from: Bearing, deck: Bearing) {
  resolved = Wind { sustained: speed, gust: speed }.across(from, deck)
  expect resolved.gust == resolved.sustained
}

test "a wind is below a limit only if its mean and its gust both are" {
  limit = Wind { sustained: 10, gust: 15 }
  expect Wind { sustained: 9.99, gust: 14.99 }.is_below(limit)
  expect not Wind { sustained: 10, gust: 14.99 }.is_below(limit)
  expect not Wind { sustained: 9.99, gust: 15 }.is_below(limit)
}

test "a sector has both its ends" {
  sector = Sector { from: 40, to: 70 }
  expect sector.contains(each(40, 55, 70))
  expect not sector.contains(each(0, 39.99, 70.01, 360))
}

test "a sector may pass through north" {
  sector = Sector { from: 350, to: 10 }
  expect sector.contains(each(350, 360, 0, 10))
  expect not sector.contains(each(349.99, 10.01, 180))
}

test "0 and 360 are the same bearing" {
  expect Sector { from: each(0, 360), to: 20 }.contains(each(0, 10, 360))
  expect Sector { from: 340, to: each(0, 360) }.contains(each(0, 350, 360))
  expect Sector { from: 0, to: 360 }.contains(each(0, 180, 360))
}
