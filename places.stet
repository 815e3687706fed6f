// Finds where a provider is next offered. Reading through the input for that would be quadratic for
// nested brackets. offers.stet says what an offer is.

import ./catalog { ProviderId }

// Returns the positions where each provider is offered, in order. `offers` has none for each
// cluster that should be passed over.
pub fn by_provider(offers: [ProviderId?]) -> Map<ProviderId, List<Size>> {
  claim are_listed(result, offers, offers.size)

  var found = Map<ProviderId, List<Size>>()
  for at, offer in offers {
    invariant are_listed(found, offers, at)

    if offer is some(provider) { found.get_or_insert(provider, []).push(at) }
  }

  found
}

// Returns the first of the positions that isn't before `start`.
pub fn next_from(positions: [Size], start: Size) -> Size? {
  claim if are_in_order(positions) and result is some(next) {
    next >= start and positions.has(next)
  }

  claim if are_in_order(positions) {
    every at in positions { at < start or (result is some(next) and next <= at) }
  }

  positions.get(positions.partition_point(at => at < start))
}

// The claims are written in terms of these definitions.

// Each provider's list has exactly its positions before `end`, in order.
pub spec fn are_listed(
  found: Map<ProviderId, List<Size>>,
  offers: [ProviderId?],
  end: Int,
) -> Bool {
  (every provider, positions in found {
    are_in_order(positions) and every at in positions { at < end and offers[at] == provider }
  })
    and every at in 0..end {
      if offers[at] is some(provider) { found.has(provider) and found[provider].has(at) }
    }
}

spec fn are_in_order(positions: [Size]) -> Bool {
  every i in 0..positions.size {
    every j in 0..i { positions[j] < positions[i] }
  }
}
