// What a cluster offers to the neutral clusters and the brackets near it.
//
// A cluster's *offer* is its provider, if it has one and that attracts neutrals, and is otherwise
// none.

import ./catalog { Catalog, ProviderId }
import ./neighbors { Neighbors, first_from, last_up_to }
import ./places

// Returns a cluster's offer, given its provider.
pub fn offer_of<Class: Key + Owned>(catalog: Catalog<Class>, choice: ProviderId?) -> ProviderId? {
  provider = try choice
  if catalog.attracts_neutrals(provider) { provider } else { none }
}

// The strong clusters' offers, with two indexes that save reading through them for each choice.
pub type StrongOffers {
  // There's one for each cluster, and it's none if that cluster isn't strong.
  pub readonly offers: List<ProviderId?>,
  pub readonly nearest: Neighbors,
  pub readonly positions: Map<ProviderId, List<Size>>,
}
  claim @nearest.before.size == @offers.size and @nearest.after.size == @offers.size
  claim every at in 0..@offers.size { @nearest.before[at] == last_up_to(@offers, at) }
  claim every at in 0..@offers.size { @nearest.after[at] == first_from(@offers, at) }
  claim places.are_listed(@positions, @offers, @offers.size)

// `chosen` has each strong cluster's provider, and none for the other clusters.
pub inline fn StrongOffers.of<Class: Key + Owned>(
  catalog: Catalog<Class>,
  chosen: [ProviderId?],
) -> StrongOffers {
  claim catalog.has_all(result.nearest.before) and catalog.has_all(result.nearest.after)

  offers = chosen.map(choice => offer_of(catalog, choice))
  prove catalog.has_all(offers)
  nearest = Neighbors.of(offers)
  positions = places.by_provider(offers)
  StrongOffers { offers, nearest, positions }
}
