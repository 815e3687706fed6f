part of eligibility

// Following the table of candidates keeps all three rules.
pub proof fn follows_from_candidates<Class: Key + Owned>(
  catalog: Catalog<Class>,
  clusters: [read Cluster<Class>],
  partners: [Size?],
  given: [ProviderId?],
) {
  require given.size == clusters.size, brackets.are_pairs(clusters, partners)
  require candidates.are_followed(catalog, clusters, partners, given)
  claim only_eligible_are_used(catalog, clusters, partners, given)
  claim none_is_wasted(catalog, clusters, partners, given)
  claim neighbors_come_first(catalog, clusters, partners, given)

  prove every at in 0..clusters.size {
    every provider: ProviderId {
      if clusters[at].role is not :strong and given[at] == provider {
        is_eligible(catalog, clusters, partners, given, at, partners[at] else at, provider)
          or is_eligible(catalog, clusters, partners, given, at, at, provider)
      }
    }
  } by {
    choice_is_eligible(catalog, clusters, partners, given, at, provider)
  }

  prove every at in 0..clusters.size {
    every provider: ProviderId {
      every fit: Fit {
        other = partners[at] else at
        if clusters[at].role is not :strong
            and is_eligible_and_suits(
              catalog, clusters, partners, given, at, other, provider, fit,
            ) {
          given[at] is some(taker)
            and given[other] == taker
            and catalog.suits(taker, clusters[at].symbols, fit)
        }
      }
    }
  } by {
    eligible_is_tried(catalog, clusters, partners, given, at, provider, fit)
  }

  prove every at in 0..clusters.size {
    every provider: ProviderId {
      other = partners[at] else at
      if clusters[at].role is not :strong
          and is_eligible_and_suits(catalog, clusters, partners, given, at, other, provider, :full)
          and is_neighbor(catalog, clusters, partners, given, at, other, provider) {
        given[at] is some(taker)
          and is_neighbor(catalog, clusters, partners, given, at, other, taker)
      }
    }
  } by {
    neighbor_is_first(catalog, clusters, partners, given, at, provider)
  }
}

proof fn choice_is_eligible<Class: Key + Owned>(
  catalog: Catalog<Class>,
  clusters: [read Cluster<Class>],
  partners: [Size?],
  given: [ProviderId?],
  at: Int,
  provider: ProviderId,
) {
  require given.size == clusters.size, brackets.are_pairs(clusters, partners)
  require candidates.are_followed(catalog, clusters, partners, given)
  require strong_are_settled(catalog, clusters, given), 0 <= at < clusters.size
  require clusters[at].role is not :strong, given[at] == provider
  claim is_eligible(catalog, clusters, partners, given, at, partners[at] else at, provider)
    or is_eligible(catalog, clusters, partners, given, at, at, provider)

  strong_neighbors_are_nearest(catalog, clusters, given, at, provider)
  strong_neighbors_are_nearest(catalog, clusters, given, partners[at] else at, provider)
  offers_between(catalog, clusters, given, at, partners[at] else at, provider)
}

proof fn eligible_is_tried<Class: Key + Owned>(
  catalog: Catalog<Class>,
  clusters: [read Cluster<Class>],
  partners: [Size?],
  given: [ProviderId?],
  at: Int,
  provider: ProviderId,
  fit: Fit,
) {
  require given.size == clusters.size, brackets.are_pairs(clusters, partners)
  require candidates.are_followed(catalog, clusters, partners, given)
  require strong_are_settled(catalog, clusters, given), 0 <= at < clusters.size

  spec other = partners[at] else at
  claim if clusters[at].role is not :strong
      and is_eligible_and_suits(catalog, clusters, partners, given, at, other, provider, fit) {
    given[at] is some(taker)
      and given[other] == taker
      and catalog.suits(taker, clusters[at].symbols, fit)
  }

  if clusters[at].role is not :strong
      and is_eligible_and_suits(catalog, clusters, partners, given, at, other, provider, fit) {
    strong_neighbors_are_nearest(catalog, clusters, given, at, provider)
    strong_neighbors_are_nearest(catalog, clusters, given, other, provider)
    offers_between(catalog, clusters, given, at, other, provider)
    opener = min(at, other)
    closer = max(at, other)
    previous = candidates.just_before(given, opener)
    outer = candidates.just_outside(partners, given, opener)
    if partners[at] is not none {
      prove catalog.suits(provider, clusters[opener].symbols + clusters[closer].symbols, fit)
      prove candidates.for_pair(catalog, clusters, opener, closer, previous, outer) is not none
    }
  }
}

proof fn neighbor_is_first<Class: Key + Owned>(
  catalog: Catalog<Class>,
  clusters: [read Cluster<Class>],
  partners: [Size?],
  given: [ProviderId?],
  at: Int,
  provider: ProviderId,
) {
  require given.size == clusters.size, brackets.are_pairs(clusters, partners)
  require candidates.are_followed(catalog, clusters, partners, given)
  require strong_are_settled(catalog, clusters, given), 0 <= at < clusters.size

  spec other = partners[at] else at
  spec is_offered = clusters[at].role is not :strong
    and is_eligible_and_suits(catalog, clusters, partners, given, at, other, provider, :full)
    and is_neighbor(catalog, clusters, partners, given, at, other, provider)
  claim if is_offered {
    given[at] is some(taker) and is_neighbor(catalog, clusters, partners, given, at, other, taker)
  }

  eligible_is_tried(catalog, clusters, partners, given, at, provider, :full)
  if is_offered and given[at] is some(taker) {
    strong_neighbors_are_nearest(catalog, clusters, given, at, provider)
    strong_neighbors_are_nearest(catalog, clusters, given, other, provider)
    strong_neighbors_are_nearest(catalog, clusters, given, at, taker)
    strong_neighbors_are_nearest(catalog, clusters, given, other, taker)
    both = clusters[min(at, other)].symbols + clusters[max(at, other)].symbols
    prove catalog.suits(provider, both, :full)
  }
}

spec fn strong_are_settled<Class: Key + Owned>(
  catalog: Catalog<Class>,
  clusters: [read Cluster<Class>],
  given: [ProviderId?],
) -> Bool {
  every at, cluster in clusters {
    if cluster.role is :strong { given[at] == candidates.for_strong(catalog, cluster) }
  }
}

proof fn strong_neighbors_are_nearest<Class: Key + Owned>(
  catalog: Catalog<Class>,
  clusters: [read Cluster<Class>],
  given: [ProviderId?],
  at: Int,
  provider: ProviderId,
) {
  require given.size == clusters.size, strong_are_settled(catalog, clusters, given)
  require 0 <= at < clusters.size, clusters[at].role is not :strong

  spec offers = candidates.strong_offers(catalog, clusters)
  claim (attracts(catalog, provider) and is_strong_neighbor(catalog, clusters, given, at, provider))
    == (last_up_to(offers, at) == provider or first_from(offers, at) == provider)

  prove every i, cluster in clusters {
    offers[i]
      == if cluster.role is :strong and attracts(catalog, given[i]) { given[i] } else { none }
  }

  last_is_nearest(offers, at, provider)
  first_is_nearest(offers, at, provider)
}

proof fn offers_between<Class: Key + Owned>(
  catalog: Catalog<Class>,
  clusters: [read Cluster<Class>],
  given: [ProviderId?],
  at: Int,
  other: Int,
  provider: ProviderId,
) {
  require given.size == clusters.size, strong_are_settled(catalog, clusters, given)
  require 0 <= at < clusters.size, 0 <= other < clusters.size

  spec offers = candidates.strong_offers(catalog, clusters)
  claim (attracts(catalog, provider) and is_between(clusters, given, at, other, provider))
    == offers[min(at, other)..max(at, other)].has(provider)
}

proof fn last_is_nearest(offers: [ProviderId?], at: Int, provider: ProviderId) {
  require 0 <= at < offers.size
  claim (last_up_to(offers, at) == provider) == any source in 0..=at {
    offers[source] == provider and every between in source + 1..=at { offers[between] is none }
  }

  if at > 0 { last_is_nearest(offers, at - 1, provider) }
}

proof fn first_is_nearest(offers: [ProviderId?], at: Int, provider: ProviderId) {
  require 0 <= at < offers.size
  claim (first_from(offers, at) == provider) == any source in at..offers.size {
    offers[source] == provider and every between in at..source { offers[between] is none }
  }

  if at + 1 < offers.size { first_is_nearest(offers, at + 1, provider) }
}
