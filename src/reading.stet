// What one anemometer measured in one minute. Any of its measurements may have been lost.
import ./wind { Bearing, Speed, Wind }

pub data Reading { sustained: Speed?, gust: Speed?, from: Bearing? }

pub spec fn Reading.is_whole(self) -> Bool {
  @sustained is not none and @gust is not none and @from is not none
}

// An iced anemometer reads 0 gusting 0, and can't be told from dead still air.
pub fn Reading.is_frozen(self) -> Bool { @gust is some(gust) and gust == 0 }

// Returns the crosswind, or none if both speeds were lost. One speed stands in for the other, and a
// lost bearing is taken as square to the deck, so an iced vane can't hide a gale.
pub fn Reading.across(self, deck: Bearing) -> Wind? {
  wind = Wind { sustained: try (@sustained else @gust), gust: try (@gust else @sustained) }
  if @from is some(from) { wind.across(from, deck) } else { wind }
}

// Whether `other` has each of this reading's measurements.
pub spec fn Reading.is_part_of(self, other: Reading) -> Bool {
  (@sustained is none or @sustained == other.sustained)
    and (@gust is none or @gust == other.gust)
    and (@from is none or @from == other.from)
}

pub spec fn Reading.contradicts(self, other: Reading) -> Bool {
  (@sustained is not none and other.sustained is not none and @sustained != other.sustained)
    or (@gust is not none and other.gust is not none and @gust != other.gust)
    or (@from is not none and other.from is not none and @from != other.from)
}

// Puts two reports of the same minute together, unless they contradict each other.
pub fn Reading.merged(self, other: Reading) -> Reading? {
  claim (result is none) == @contradicts(other)

  // No measurement is dropped, and none is made up.
  claim if result is some(both) { @is_part_of(both) and other.is_part_of(both) }
  claim every whole: Reading {
    if @is_part_of(whole) and other.is_part_of(whole) {
      result is some(both) and both.is_part_of(whole)
    }
  }

  both = @filled_from(other)
  if both == other.filled_from(self) { both } else { none }
}

fn Reading.filled_from(self, other: Reading) -> Reading {
  Reading {
    sustained: @sustained else other.sustained,
    gust: @gust else other.gust,
    from: @from else other.from,
  }
}
