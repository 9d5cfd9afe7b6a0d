// Decides which of one direction's sensors to believe in one minute. Every Wind here is a
// crosswind.
import ./wind { Speed, Wind }

part proofs/screening

// What a sensor gave, before it's compared with its peers.
pub type Sample =
  | silent
  | sheltered(Wind)
  | exposed(Wind)
  // It lacks a measurement, and isn't known to be sheltered. It has no vote.
  | partial(wind: Wind, has_mean: Bool)
  | sheltered_partial(Wind)

pub spec fn Sample.is_gap(self) -> Bool { self is not :exposed(_) | :sheltered(_) }

// What a sensor's reading is worth. A partial one can close a class, but is otherwise a gap, so
// it's just silent if it's outvoted.
pub type Standing =
  | silent
  | sheltered(Wind)
  | outvoted(Wind)
  | trusted(Wind)
  | partial(Wind)
  | sheltered_partial(Wind)

pub fn Standing.is_gap(self) -> Bool { self is :silent | :partial(_) | :sheltered_partial(_) }

// `tolerance` is how far apart two sustained crosswinds may be and still agree. Gusts are local,
// so they aren't compared.
pub fn screen(samples: [Sample], tolerance: Speed) -> List<Standing> {
  // Each sensor keeps its place and its reading, and is trusted unless it's sheltered or outvoted.
  claim result.size == samples.size
  claim every at, sample in samples {
    match result[at] {
      :silent =>
        sample is :silent | :partial(_, _) and not stands_in_part(sample, samples, tolerance)
      :partial(wind) => sample is :partial(given, _)
        and given == wind
        and stands_in_part(sample, samples, tolerance)
      :sheltered(wind) => sample == :sheltered(wind)
      :sheltered_partial(wind) => sample == :sheltered_partial(wind)
      :outvoted(wind) =>
        sample == :exposed(wind) and has_majority_against(wind.sustained, samples, tolerance)
      :trusted(wind) =>
        sample == :exposed(wind) and not has_majority_against(wind.sustained, samples, tolerance)
    }
  }

  samples.map(sample => standing(sample, samples, tolerance))
}

// Whether more than half of the sensors, apart from those that are `:sheltered`, are in one band
// of speeds, as wide as the tolerance, and are each further than that from `speed`.
pub spec fn has_majority_against(speed: Speed, samples: [Sample], tolerance: Speed) -> Bool {
  any low: Speed { band_outvotes(speed, samples, low, tolerance) }
}

// Whether it's a partial reading that isn't outvoted. One with no mean can't be compared.
pub spec fn stands_in_part(sample: Sample, samples: [Sample], tolerance: Speed) -> Bool {
  sample is :partial(wind, has_mean)
    and not (has_mean and has_majority_against(wind.sustained, samples, tolerance))
}

spec fn band_outvotes(speed: Speed, samples: [Sample], low: Speed, tolerance: Speed) -> Bool {
  2 * samples.count(sample => objects_from_band(sample, speed, low, tolerance))
    > samples.count(sample => sample is not :sheltered(_))
}

spec fn objects_from_band(sample: Sample, speed: Speed, low: Speed, tolerance: Speed) -> Bool {
  sample is :exposed(vote)
    and low.units <= vote.sustained.units <= low.units + tolerance.units
    and (vote.sustained.units - speed.units).abs() > tolerance.units
}

fn standing(sample: Sample, peers: [Sample], tolerance: Speed) -> Standing {
  match sample {
    :silent => :silent
    :sheltered(wind) => :sheltered(wind)
    :exposed(wind) if is_outvoted(wind.sustained, peers, tolerance) => :outvoted(wind)
    :exposed(wind) => :trusted(wind)
    :partial(wind, has_mean) if has_mean and is_outvoted(wind.sustained, peers, tolerance) =>
      :silent
    :partial(wind, _) => :partial(wind)
    :sheltered_partial(wind) => :sheltered_partial(wind)
  }
}

// A reading is outvoted by a majority that agree with each other and disagree with it.
fn is_outvoted(speed: Speed, peers: [Sample], tolerance: Speed) -> Bool {
  claim result == has_majority_against(speed, peers, tolerance)

  proof only_bands_at_sensors_matter(speed, peers, tolerance)

  // A silent sensor keeps its seat, as it might have agreed. If it didn't, losing one sensor could
  // get a windy one set aside.
  seats = peers.count(peer => peer is not :sheltered(_))
  peers.any(
    lowest => peers.count(peer => votes_against(speed, peer, lowest, tolerance)) > seats / 2
  )
}

// Whether `peer` disagrees with `speed`, and is in the group of agreeing sensors that `lowest` is
// at the bottom of.
fn votes_against(speed: Speed, peer: Sample, lowest: Sample, tolerance: Speed) -> Bool {
  :exposed(vote) = peer else return false
  :exposed(bottom) = lowest else return false
  0 <= vote.sustained - bottom.sustained <= tolerance and (vote.sustained - speed).abs() > tolerance
}

// Losing sensors never gets a reading set aside that was trusted beside them.
pub proof fn losing_peers_outvotes_nobody(
  speed: Speed,
  all: [Sample],
  fewer: [Sample],
  tolerance: Speed,
) {
  require fewer.size == all.size
  require every at in 0..all.size { fewer[at].is_gap() or fewer[at] == all[at] }

  claim if is_outvoted(speed, fewer, tolerance) { is_outvoted(speed, all, tolerance) }

  // A loss takes votes away, and never a seat.
  prove every low: Speed {
    if band_outvotes(speed, fewer, low, tolerance) { band_outvotes(speed, all, low, tolerance) }
  }
}

// Screening never hides a sustained wind that most of the exposed sensors show.
pub proof fn common_wind_is_trusted(samples: [Sample], tolerance: Speed, level: Speed) {
  require most_reach(samples, level)

  claim trusted_one_reaches(samples, tolerance, level)

  prove every speed: Speed, low: Speed {
    if band_outvotes(speed, samples, low, tolerance) {
      trusted_one_reaches(samples, tolerance, level)
    }
  } by {
    majorities_overlap(samples, tolerance, level, speed, low)
  }
}

pub spec fn most_reach(samples: [Sample], level: Speed) -> Bool {
  2 * samples.count(sample => sample is :exposed(wind) and wind.sustained >= level)
    > samples.count(sample => sample is :exposed(_))
}

spec fn trusted_one_reaches(samples: [Sample], tolerance: Speed, level: Speed) -> Bool {
  any sample in samples {
    sample is :exposed(wind)
      and wind.sustained >= level
      and not has_majority_against(wind.sustained, samples, tolerance)
  }
}
