// Who may get a neutral cluster or a bracket at all, whatever the order of the candidates. It's
// worded in terms of what a caller sees, so that a mistake in candidates.stet doesn't carry over.

import ./brackets
import ./candidates
import ./catalog { Catalog, Fit, ProviderId }
import ./cluster { Cluster }
import ./neighbors { first_from, last_up_to }

part proofs/eligibility

// No neutral cluster or bracket has a provider that isn't eligible for it. A bracket is judged
// alone too, since it's treated as neutral if its pair has to be split.
pub spec fn only_eligible_are_used<Class: Key + Owned>(
  catalog: Catalog<Class>,
  clusters: [read Cluster<Class>],
  partners: [Size?],
  given: [ProviderId?],
) -> Bool {
  opaque
  every at, cluster in clusters {
    if cluster.role is not :strong and given[at] is some(provider) {
      is_eligible(catalog, clusters, partners, given, at, partners[at] else at, provider)
        or is_eligible(catalog, clusters, partners, given, at, at, provider)
    }
  }
}

// If an eligible provider covers both brackets of a pair, they have one provider. If one covers a
// cluster that has no partner, that doesn't go without. The same goes for one that lacks only
// optional symbols, but those aren't given up if an eligible provider has them.
pub spec fn none_is_wasted<Class: Key + Owned>(
  catalog: Catalog<Class>,
  clusters: [read Cluster<Class>],
  partners: [Size?],
  given: [ProviderId?],
) -> Bool {
  opaque
  every at, cluster in clusters {
    every provider: ProviderId {
      every fit: Fit {
        other = partners[at] else at
        if cluster.role is not :strong
            and is_eligible_and_suits(
              catalog, clusters, partners, given, at, other, provider, fit,
            ) {
          given[at] is some(taker)
            and given[other] == taker
            and catalog.suits(taker, cluster.symbols, fit)
        }
      }
    }
  }
}

// If a neighbor that attracts neutrals covers a neutral cluster or a pair, then a neighbor gets it.
// So no list brings in another provider for it.
pub spec fn neighbors_come_first<Class: Key + Owned>(
  catalog: Catalog<Class>,
  clusters: [read Cluster<Class>],
  partners: [Size?],
  given: [ProviderId?],
) -> Bool {
  opaque
  every at, cluster in clusters {
    every provider: ProviderId {
      other = partners[at] else at
      if cluster.role is not :strong
          and is_eligible_and_suits(catalog, clusters, partners, given, at, other, provider, :full)
          and is_neighbor(catalog, clusters, partners, given, at, other, provider) {
        given[at] is some(taker)
          and is_neighbor(catalog, clusters, partners, given, at, other, taker)
      }
    }
  }
}

spec fn is_eligible_and_suits<Class: Key + Owned>(
  catalog: Catalog<Class>,
  clusters: [read Cluster<Class>],
  partners: [Size?],
  given: [ProviderId?],
  at: Int,
  other: Int,
  provider: ProviderId,
  fit: Fit,
) -> Bool {
  is_eligible(catalog, clusters, partners, given, at, other, provider)
    and catalog.suits(provider, clusters[at].symbols, fit)
    and catalog.suits(provider, clusters[other].symbols, fit)
}

// `other` is the cluster's partner, or the cluster itself if it has none.
spec fn is_eligible<Class: Key + Owned>(
  catalog: Catalog<Class>,
  clusters: [read Cluster<Class>],
  partners: [Size?],
  given: [ProviderId?],
  at: Int,
  other: Int,
  provider: ProviderId,
) -> Bool {
  catalog.preferred(clusters[at].class).has(provider)
    or catalog.preferred(clusters[other].class).has(provider)
    or is_neighbor(catalog, clusters, partners, given, at, other, provider)
    or (attracts(catalog, provider) and is_between(clusters, given, at, other, provider))
}

// The provider has a strong cluster between the two positions.
spec fn is_between<Class>(
  clusters: [read Cluster<Class>],
  given: [ProviderId?],
  at: Int,
  other: Int,
  provider: ProviderId,
) -> Bool {
  opaque
  any source in min(at, other)..max(at, other) {
    clusters[source].role is :strong and given[source] == provider
  }
}

// Only a provider that attracts neutrals counts as a neighbor.
spec fn is_neighbor<Class: Key + Owned>(
  catalog: Catalog<Class>,
  clusters: [read Cluster<Class>],
  partners: [Size?],
  given: [ProviderId?],
  at: Int,
  other: Int,
  provider: ProviderId,
) -> Bool {
  start = min(at, other)
  is_near = (start > 0 and given[start - 1] == provider)
    or is_strong_neighbor(catalog, clusters, given, at, provider)
    or is_strong_neighbor(catalog, clusters, given, other, provider)
    or (brackets.opener_around(partners, start) is some(opener) and given[opener] == provider)

  is_near and attracts(catalog, provider)
}

// The provider has a strong cluster, and no strong one between that and `at` attracts neutrals.
spec fn is_strong_neighbor<Class: Key + Owned>(
  catalog: Catalog<Class>,
  clusters: [read Cluster<Class>],
  given: [ProviderId?],
  at: Int,
  provider: ProviderId,
) -> Bool {
  opaque
  any source in 0..clusters.size {
    clusters[source].role is :strong
      and given[source] == provider
      and every between in min(source, at) + 1..max(source, at) {
        not (clusters[between].role is :strong and attracts(catalog, given[between]))
      }
  }
}

spec fn attracts<Class: Key + Owned>(catalog: Catalog<Class>, choice: ProviderId?) -> Bool {
  choice is some(provider) and catalog.has(provider) and catalog.attracts_neutrals(provider)
}
