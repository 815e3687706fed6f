// Finds the nearest offer on each side of a position. offers.stet says what an offer is.

import ./catalog { ProviderId }

// For each position, the nearest offer on either side, counting the one at the position itself.
pub data Neighbors { before: List<ProviderId?>, after: List<ProviderId?> }

// `offers` has none for each cluster that should be passed over.
pub fn Neighbors.of(offers: [ProviderId?]) -> Neighbors {
  claim result.before.size == offers.size and result.after.size == offers.size
  claim every at in 0..offers.size { result.before[at] == last_up_to(offers, at) }
  claim every at in 0..offers.size { result.after[at] == first_from(offers, at) }

  var before = copy offers, after = copy offers
  for at in 1..offers.size {
    if before[at] is none { before[at] = before[at - 1] }
  }

  for at in reverse 1..offers.size {
    invariant every i in 0..offers.size {
      after[i]
        == if offers[i] is none and at <= i + 1 < offers.size { after[i + 1] } else { offers[i] }
    }

    if after[at - 1] is none { after[at - 1] = after[at] }
  }

  Neighbors { before, after }
}

// The claims are written in terms of these definitions.

pub spec fn last_up_to(offers: [ProviderId?], at: Int) -> ProviderId? {
  if not (0 <= at < offers.size) { return none }
  offers[at] else last_up_to(offers, at - 1)
}

pub spec fn first_from(offers: [ProviderId?], at: Int) -> ProviderId? {
  if not (0 <= at < offers.size) { return none }
  offers[at] else first_from(offers, at + 1)
}
