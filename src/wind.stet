// Wind speeds and bearings, and the part of a wind that blows across the deck.
import json { Json }

pub type Hundredths = Decimal(2)

// In meters per second.
pub type Speed = Hundredths where it >= 0, "can't be negative"

// In degrees clockwise from north. Both 0 and 360 are north.
pub type Bearing = Hundredths where 0 <= it <= 360, "must be from 0 to 360"

// A minute's mean speed and its highest gust, or a limit on each of them.
pub data Wind { sustained: Speed, gust: Speed }

pub Wind is Json

// A wind that equals a limit has reached it, and isn't below it.
pub fn Wind.is_below(self, limit: Wind) -> Bool {
  @sustained < limit.sustained and @gust < limit.gust
}

pub fn Wind.is_at_most(self, other: Wind) -> Bool {
  @sustained <= other.sustained and @gust <= other.gust
}

// Returns the crosswind, whichever side it comes from.
pub fn Wind.across(self, from: Bearing, deck: Bearing) -> Wind {
  degrees = F64(from.units - deck.units) / 100.0

  // Nine places drop the float's error, so that the sine of 30 degrees is exactly a half.
  sine =
    Sine.from_float(degrees.to_radians().sin().abs(), :half_even) else panic("a sine is at most 1")
  Wind { sustained: scaled(@sustained, sine), gust: scaled(@gust, sine) }
}

type Sine = Decimal(9)

// Rounds up, so that rounding can't make a wind look calm.
fn scaled(speed: Hundredths, sine: Sine) -> Speed {
  speed.mul(sine, :up) else panic("a part of a speed is no more than the speed")
}

// The bearings clockwise from `from` to `to`, with both ends. It may pass through north.
pub data Sector { from: Bearing, to: Bearing }

pub Sector is Json

// Whether a vane that turns clockwise from `from` gets to `bearing` no later than to `to`.
pub spec fn Sector.sweeps(self, bearing: Bearing) -> Bool {
  full_turn = 36_000
  width = @to.units - @from.units + if @to < @from { full_turn } else { 0 }
  (bearing.units - @from.units).floor_mod(full_turn) <= width
}

pub fn Sector.contains(self, bearing: Bearing) -> Bool {
  claim result == @sweeps(bearing)

  if bearing == 0 or bearing == 360 { return @from == 0 or @to == 360 or @passes_north() }
  if @passes_north() { bearing >= @from or bearing <= @to } else { @from <= bearing <= @to }
}

fn Sector.passes_north(self) -> Bool { @from > @to }
