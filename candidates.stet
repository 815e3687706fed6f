// README.md's table of candidates, as definitions for the claims. None of this is built, and it
// shares nothing with the code that chooses. offers.stet says what an offer is.

import ./brackets
import ./catalog { Catalog, Fit, ProviderId }
import ./cluster { Cluster }
import ./coverage { Symbol }
import ./neighbors { first_from, last_up_to }

// Each cluster has the first of its candidates that covers it, or else the first that lacks only
// optional symbols, or else none.
pub spec fn are_followed<Class: Key + Owned>(
  catalog: Catalog<Class>,
  clusters: [read Cluster<Class>],
  partners: [Size?],
  chosen: [ProviderId?],
) -> Bool {
  every at, cluster in clusters {
    chosen[at]
      == if cluster.role is :strong {
        for_strong(catalog, cluster)
      } else if partners[at] is some(other)
          and for_pair(
            catalog,
            clusters,
            min(at, other),
            max(at, other),
            just_before(chosen, min(at, other)),
            just_outside(partners, chosen, min(at, other)),
          ) is some(provider) {
            some(provider)
          } else {
            for_neutral(
              catalog,
              clusters,
              at,
              just_before(chosen, at),
              just_outside(partners, chosen, at),
            )
          }
  }
}

pub spec fn for_strong<Class: Key + Owned>(
  catalog: Catalog<Class>,
  cluster: Cluster<Class>,
) -> ProviderId? {
  first_suited_on_list(catalog, cluster.class, cluster.symbols, :full)
    else first_suited_on_list(catalog, cluster.class, cluster.symbols, :approximate)
}

pub spec fn for_neutral<Class: Key + Owned>(
  catalog: Catalog<Class>,
  clusters: [read Cluster<Class>],
  at: Int,
  previous: ProviderId?,
  outer: ProviderId?,
) -> ProviderId? {
  strong = strong_offers(catalog, clusters)
  offers = [
    if_attracting(catalog, previous),
    first_from(strong, at),
    last_up_to(strong, at),
    if_attracting(catalog, outer),
  ]
  first_for_single(catalog, clusters[at], offers, :full)
    else first_for_single(catalog, clusters[at], offers, :approximate)
}

// The first candidate that suits a cluster by itself, as opposed to a pair. A strong cluster has no
// offers.
pub spec fn first_for_single<Class: Key + Owned>(
  catalog: Catalog<Class>,
  cluster: Cluster<Class>,
  offers: [ProviderId?],
  fit: Fit,
) -> ProviderId? {
  first_suited_offer(catalog, offers, cluster.symbols, fit)
    else first_suited_on_list(catalog, cluster.class, cluster.symbols, fit)
}

pub spec fn for_pair<Class: Key + Owned>(
  catalog: Catalog<Class>,
  clusters: [read Cluster<Class>],
  opener: Int,
  closer: Int,
  previous: ProviderId?,
  outer: ProviderId?,
) -> ProviderId? {
  strong = strong_offers(catalog, clusters)
  offers = [
    if_attracting(catalog, previous),
    last_up_to(strong, opener),
    first_from(strong, closer),
    first_from(strong, opener),
    last_up_to(strong, closer),
    if_attracting(catalog, outer),
  ]
  inside = strong[opener..closer]
  first_for_pair(catalog, clusters[opener], clusters[closer], offers, inside, :full)
    else first_for_pair(catalog, clusters[opener], clusters[closer], offers, inside, :approximate)
}

pub spec fn first_for_pair<Class: Key + Owned>(
  catalog: Catalog<Class>,
  opener: Cluster<Class>,
  closer: Cluster<Class>,
  offers: [ProviderId?],
  inside: [ProviderId?],
  fit: Fit,
) -> ProviderId? {
  symbols = opener.symbols + closer.symbols
  first_suited_offer(catalog, offers, symbols, fit)
    else first_suited_on_list(catalog, opener.class, symbols, fit)
    else first_suited_on_list(catalog, closer.class, symbols, fit)
    else first_suited_offer(catalog, inside, symbols, fit)
}

// The provider of each strong cluster, if that attracts neutrals, and none for all the others.
pub spec fn strong_offers<Class: Key + Owned>(
  catalog: Catalog<Class>,
  clusters: [read Cluster<Class>],
) -> [ProviderId?] {
  clusters.map(cluster => if cluster.role is :strong {
    if_attracting(catalog, for_strong(catalog, cluster))
  } else {
    none
  })
}

pub spec fn first_suited_on_list<Class: Key + Owned>(
  catalog: Catalog<Class>,
  class: Class,
  symbols: [Symbol],
  fit: Fit,
) -> ProviderId? {
  catalog.preferred(class).first_where(provider => catalog.suits(provider, symbols, fit))
}

pub spec fn just_before(chosen: [ProviderId?], at: Int) -> ProviderId? {
  if at > 0 { chosen[at - 1] } else { none }
}

pub spec fn just_outside(partners: [Size?], chosen: [ProviderId?], at: Int) -> ProviderId? {
  chosen[try brackets.opener_around(partners, at)]
}

pub spec fn if_attracting<Class: Key + Owned>(
  catalog: Catalog<Class>,
  offer: ProviderId?,
) -> ProviderId? {
  if offer is some(provider) and catalog.has(provider) and catalog.attracts_neutrals(provider) {
    offer
  } else {
    none
  }
}

pub spec fn first_suited_offer<Class: Key + Owned>(
  catalog: Catalog<Class>,
  offers: [ProviderId?],
  symbols: [Symbol],
  fit: Fit,
) -> ProviderId? {
  at = try offers.find_where(offer => offer is some(id) and catalog.suits(id, symbols, fit))
  offers[at]
}
