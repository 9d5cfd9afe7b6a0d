// Decides which of one direction's sensors to believe in one minute. Every Wind here is a
// crosswind.
import ./wind { Speed, Wind }

// What a sensor gave, before it's compared with its peers.
pub type Sample = silent | sheltered(Wind) | exposed(Wind)

// What a sensor's reading is worth.
pub type Standing = silent | sheltered(Wind) | outvoted(Wind) | trusted(Wind)

// `tolerance` is how far apart two sustained crosswinds may be and still agree. Gusts are local,
// so they aren't compared.
pub fn screen(samples: [Sample], tolerance: Speed) -> List<Standing> {
  samples.map(sample => standing(sample, samples, tolerance))
}

fn standing(sample: Sample, peers: [Sample], tolerance: Speed) -> Standing {
  match sample {
    :silent => :silent
    :sheltered(wind) => :sheltered(wind)
    :exposed(wind) if is_outvoted(wind.sustained, peers, tolerance) => :outvoted(wind)
    :exposed(wind) => :trusted(wind)
  }
}

// A reading is outvoted by a majority that agree with each other and disagree with it.
fn is_outvoted(speed: Speed, peers: [Sample], tolerance: Speed) -> Bool {
  // A silent sensor keeps its seat, as it might have agreed. If it didn't, losing one sensor could
  // get a windy one set aside.
  seats = peers.count(peer => peer is not :sheltered(_))
  peers.any(
    lowest => peers.count(peer => votes_against(speed, peer, lowest, tolerance)) > seats / 2
  )
}

// Whether `peer` disagrees with `speed`, and is in the group of agreeing sensors that `lowest` is
// at the bottom of.
fn votes_against(speed: Speed, peer: Sample, lowest: Sample, tolerance: Speed) -> Bool {
  :exposed(vote) = peer else return false
  :exposed(bottom) = lowest else return false
  0 <= vote.sustained - bottom.sustained <= tolerance and (vote.sustained - speed).abs() > tolerance
}

// Losing sensors never gets a reading set aside that was trusted beside them.
pub proof fn losing_peers_outvotes_nobody(
  speed: Speed,
  all: [Sample],
  fewer: [Sample],
  tolerance: Speed,
) {
  require fewer.size == all.size
  require every at in 0..all.size { fewer[at] is :silent or fewer[at] == all[at] }

  claim if is_outvoted(speed, fewer, tolerance) { is_outvoted(speed, all, tolerance) }
}
