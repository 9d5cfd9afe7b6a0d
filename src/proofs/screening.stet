// Lemmas for the claims in screening.stet.
part of screening

// The code tries only the bands that start at a sensor's speed, and the rule speaks of any band.
proof fn only_bands_at_sensors_matter(speed: Speed, peers: [Sample], tolerance: Speed) {
  claim has_majority_against(speed, peers, tolerance) == any lowest in peers {
    2 * peers.count(peer => votes_against(speed, peer, lowest, tolerance))
      > peers.count(peer => peer is not :sheltered(_))
  }

  prove every lowest in peers {
    if lowest is :exposed(bottom) {
      peers.count(peer => votes_against(speed, peer, lowest, tolerance))
        == peers.count(peer => objects_from_band(peer, speed, bottom.sustained, tolerance))
    } else {
      peers.count(peer => votes_against(speed, peer, lowest, tolerance)) == 0
    }
  }

  prove every low: Speed {
    if peers.count(peer => objects_from_band(peer, speed, low, tolerance)) > 0 {
      any lowest in peers {
        peers.count(peer => votes_against(speed, peer, lowest, tolerance))
          >= peers.count(peer => objects_from_band(peer, speed, low, tolerance))
      }
    }
  } by {
    band_can_start_at_a_sensor(speed, peers, low, tolerance)
  }
}

// Moving a band up to the lowest sensor that objects from it loses no vote.
proof fn band_can_start_at_a_sensor(speed: Speed, peers: [Sample], low: Speed, tolerance: Speed) {
  require peers.count(peer => objects_from_band(peer, speed, low, tolerance)) > 0

  claim any lowest in peers {
    peers.count(peer => votes_against(speed, peer, lowest, tolerance))
      >= peers.count(peer => objects_from_band(peer, speed, low, tolerance))
  }

  objectors = peers.filter(peer => objects_from_band(peer, speed, low, tolerance))
  if objectors.min_by(peer => if peer is :exposed(vote) { vote.sustained.units } else { 0 })
      is some(lowest) {
    prove every peer in peers {
      if objects_from_band(peer, speed, low, tolerance) {
        votes_against(speed, peer, lowest, tolerance)
      }
    }
  }
}

// Two majorities share a sensor, and too many agree with that one for it to be outvoted.
proof fn majorities_overlap(
  samples: [Sample],
  tolerance: Speed,
  level: Speed,
  speed: Speed,
  low: Speed,
) {
  require most_reach(samples, level) and band_outvotes(speed, samples, low, tolerance)

  claim trusted_one_reaches(samples, tolerance, level)

  spec band = samples.count(sample => objects_from_band(sample, speed, low, tolerance))
  spec windy = samples.count(sample => sample is :exposed(wind) and wind.sustained >= level)
  spec both = samples.count(
    sample => sample is :exposed(wind)
      and wind.sustained >= level
      and objects_from_band(sample, speed, low, tolerance)
  )
  prove band + windy <= both + samples.count(sample => sample is :exposed(_))
  prove both > 0
  prove every member: Speed, other_low: Speed {
    if low.units <= member.units <= low.units + tolerance.units {
      band + samples.count(sample => objects_from_band(sample, member, other_low, tolerance))
        <= samples.count(sample => sample is not :sheltered(_))
    }
  }
}
