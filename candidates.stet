// README.md's table of candidates, as definitions for the claims. None of this is built, and it
// shares nothing with the code that chooses.

import ./brackets
import ./catalog { Catalog, ProviderId }
import ./cluster { Cluster }
import ./coverage { Symbol }
import ./neighbors { first_from, last_up_to }

// Each cluster has the first of its candidates that covers it, or has none if none does.
pub spec fn are_followed<Class: Key + Owned>(
  catalog: Catalog<Class>,
  clusters: [Cluster<Class>],
  partners: [Size?],
  chosen: [ProviderId?],
) -> Bool {
  every at, cluster in clusters {
    chosen[at]
      == if cluster.role is :strong {
        first_listed(catalog, cluster.class, cluster.symbols)
      } else if partners[at] is some(other)
          and for_pair(
            catalog,
            clusters,
            min(at, other),
            max(at, other),
            just_before(chosen, min(at, other)),
            just_outside(partners, chosen, min(at, other)),
          ) is some(provider) {
            some(provider)
          } else {
            for_neutral(
              catalog,
              clusters,
              at,
              just_before(chosen, at),
              just_outside(partners, chosen, at),
            )
          }
  }
}

pub spec fn for_neutral<Class: Key + Owned>(
  catalog: Catalog<Class>,
  clusters: [Cluster<Class>],
  at: Int,
  previous: ProviderId?,
  outer: ProviderId?,
) -> ProviderId? {
  strong = strong_offers(catalog, clusters)
  symbols = clusters[at].symbols
  offers = [
    if_attracting(catalog, previous),
    first_from(strong, at),
    last_up_to(strong, at),
    if_attracting(catalog, outer),
  ]
  first_covering(catalog, offers, symbols) else first_listed(catalog, clusters[at].class, symbols)
}

pub spec fn for_pair<Class: Key + Owned>(
  catalog: Catalog<Class>,
  clusters: [Cluster<Class>],
  opener: Int,
  closer: Int,
  previous: ProviderId?,
  outer: ProviderId?,
) -> ProviderId? {
  strong = strong_offers(catalog, clusters)
  symbols = clusters[opener].symbols + clusters[closer].symbols
  offers = [
    if_attracting(catalog, previous),
    last_up_to(strong, opener),
    first_from(strong, closer),
    first_from(strong, opener),
    last_up_to(strong, closer),
    if_attracting(catalog, outer),
  ]
  first_covering(catalog, offers, symbols)
    else first_listed(catalog, clusters[opener].class, symbols)
    else first_listed(catalog, clusters[closer].class, symbols)
    else first_covering(catalog, strong[opener..closer], symbols)
}

// The provider of each strong cluster, if that attracts neutrals, and none for all the others.
pub spec fn strong_offers<Class: Key + Owned>(
  catalog: Catalog<Class>,
  clusters: [Cluster<Class>],
) -> [ProviderId?] {
  clusters.map(cluster => if cluster.role is :strong {
    if_attracting(catalog, first_listed(catalog, cluster.class, cluster.symbols))
  } else {
    none
  })
}

pub spec fn first_listed<Class: Key + Owned>(
  catalog: Catalog<Class>,
  class: Class,
  symbols: [Symbol],
) -> ProviderId? {
  catalog.preferred(class).first_where(provider => catalog.suits(provider, symbols))
}

pub spec fn just_before(chosen: [ProviderId?], at: Int) -> ProviderId? {
  if at > 0 { chosen[at - 1] } else { none }
}

pub spec fn just_outside(partners: [Size?], chosen: [ProviderId?], at: Int) -> ProviderId? {
  chosen[try brackets.opener_around(partners, at)]
}

pub spec fn if_attracting<Class: Key + Owned>(
  catalog: Catalog<Class>,
  offer: ProviderId?,
) -> ProviderId? {
  if offer is some(provider) and catalog.has(provider) and catalog.attracts_neutrals(provider) {
    offer
  } else {
    none
  }
}

pub spec fn first_covering<Class: Key + Owned>(
  catalog: Catalog<Class>,
  offers: [ProviderId?],
  symbols: [Symbol],
) -> ProviderId? {
  at = try offers.find_where(offer => offer is some(id) and catalog.suits(id, symbols))
  offers[at]
}
