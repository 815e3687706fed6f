// Chooses each cluster's provider.

import ./brackets
import ./candidates { first_suited_on_list, for_strong, just_before, just_outside }
import ./catalog { Catalog, Fit, ProviderId }
import ./cluster { Cluster }
import ./eligibility
import ./offers { StrongOffers, offer_of }
import ./places

// Returns each cluster's provider, or none for one that nobody covers.
pub fn choose<Class: Key + Owned>(
  catalog: Catalog<Class>,
  clusters: [read Cluster<Class>],
) -> List<ProviderId?> {
  claim never panics
  claim result.size == clusters.size
  claim catalog.has_all(result)
  claim every at, cluster in clusters { is_allowed(catalog, cluster, result[at]) }
  claim every at in 1..clusters.size { stays(catalog, clusters[at], result[at], result[at - 1]) }

  spec pairs = brackets.partners(clusters)
  claim candidates.are_followed(catalog, clusters, pairs, result)
  claim eligibility.only_eligible_are_used(catalog, clusters, pairs, result)
  claim eligibility.none_is_wasted(catalog, clusters, pairs, result)
  claim eligibility.neighbors_come_first(catalog, clusters, pairs, result)

  var chosen = clusters.map(cluster => choose_if_strong(catalog, cluster))
  strong = StrongOffers.of(catalog, chosen)
  prove strong.offers == candidates.strong_offers(catalog, clusters)
  prove catalog.has_all(strong.nearest.before) and catalog.has_all(strong.nearest.after)
  partners = brackets.partners(clusters)
  around = brackets.openers_around(partners)
  for at, cluster in clusters {
    invariant chosen.size == clusters.size and catalog.has_all(chosen)
    invariant every i in 0..clusters.size {
      if i < at or clusters[i].role is :strong or chosen[i] is not none {
        is_allowed(catalog, clusters[i], chosen[i])
      }
    }

    invariant every i in at..clusters.size {
      clusters[i].role is :strong | :close(_) or chosen[i] is none
    }

    invariant every i in 1..at { stays(catalog, clusters[i], chosen[i], chosen[i - 1]) }
    invariant every i in 0..clusters.size {
      chosen[i] == settled(catalog, clusters, partners, chosen, i, at)
    }

    // A closing bracket may have been given a provider along with its partner.
    if cluster.role is :strong or chosen[at] is not none { continue }
    previous = if at > 0 { offer_of(catalog, chosen[at - 1]) } else { none }
    outer = if around[at] is some(opener) { offer_of(catalog, chosen[opener]) } else { none }

    if partners[at] is some(closer) and closer > at {
      // Brackets belong to the text around them, so that comes before the text inside.
      offers = [
        previous,
        strong.nearest.before[at],
        strong.nearest.after[closer],
        strong.nearest.after[at],
        strong.nearest.before[closer],
        outer,
      ]
      for_both = choose_for_pair(catalog, clusters, strong, at, closer, offers)
      if for_both is some(provider) {
        chosen[at] = provider
        chosen[closer] = provider
        continue
      }
    }

    // Joining the text that follows may save a run, and going back to earlier text never does.
    chosen[at] = choose_alone(catalog, cluster, [
      previous,
      strong.nearest.after[at],
      strong.nearest.before[at],
      outer,
    ])
  }

  proof eligibility.follows_from_candidates(catalog, clusters, partners, chosen)
  chosen
}

fn choose_if_strong<Class: Key + Owned>(
  catalog: Catalog<Class>,
  cluster: Cluster<Class>,
) -> ProviderId? {
  claim result == if cluster.role is :strong { for_strong(catalog, cluster) } else { none }
  claim if cluster.role is :strong { is_allowed(catalog, cluster, result) }

  if cluster.role is :strong { choose_alone(catalog, cluster, []) } else { none }
}

// Tries a cluster's candidates in full, and then without its optional symbols.
fn choose_alone<Class: Key + Owned>(
  catalog: Catalog<Class>,
  cluster: Cluster<Class>,
  offers: [ProviderId?],
) -> ProviderId? {
  claim result
    == (candidates.first_for_single(catalog, cluster, offers, :full)
      else candidates.first_for_single(catalog, cluster, offers, :approximate))

  if first_to_fit(catalog, cluster, offers, :full) is some(provider) { return provider }
  if not catalog.any_in_optional_set(cluster.symbols) { return none }
  first_to_fit(catalog, cluster, offers, :approximate)
}

// Tries the neighbors' providers in order, and then the cluster's own list.
fn first_to_fit<Class: Key + Owned>(
  catalog: Catalog<Class>,
  cluster: Cluster<Class>,
  offers: [ProviderId?],
  fit: Fit,
) -> ProviderId? {
  claim result == candidates.first_for_single(catalog, cluster, offers, fit)

  for offer in offers {
    if offer is some(provider) and catalog.suits_in_split(provider, cluster.symbols, fit) {
      return provider
    }
  }

  catalog.first_suited_in_split(cluster.class, cluster.symbols, fit)
}

// Tries a pair's candidates in full, and then without its optional symbols.
fn choose_for_pair<Class: Key + Owned>(
  catalog: Catalog<Class>,
  clusters: [read Cluster<Class>],
  strong: StrongOffers,
  opener: Size,
  closer: Size,
  offers: [ProviderId?],
) -> ProviderId? {
  require opener < closer < clusters.size, strong.offers.size == clusters.size

  spec inside = strong.offers[opener..closer]
  claim result
    == (candidates.first_for_pair(
      catalog,
      clusters[opener],
      clusters[closer],
      offers,
      inside,
      :full,
    )
      else candidates.first_for_pair(
        catalog,
        clusters[opener],
        clusters[closer],
        offers,
        inside,
        :approximate,
      ))

  in_full = first_to_fit_both(catalog, clusters[opener], clusters[closer], offers, :full)
    else choose_from_inside(catalog, clusters, strong, opener, closer, :full)
  if in_full is some(provider) { return provider }
  if not catalog.any_in_optional_set(clusters[opener].symbols)
      and not catalog.any_in_optional_set(clusters[closer].symbols) {
    return none
  }

  first_to_fit_both(catalog, clusters[opener], clusters[closer], offers, :approximate)
    else choose_from_inside(catalog, clusters, strong, opener, closer, :approximate)
}

// Tries the neighbors' providers in order, and then each bracket's own list. Returns none if none
// of those covers both brackets.
fn first_to_fit_both<Class: Key + Owned>(
  catalog: Catalog<Class>,
  opener: Cluster<Class>,
  closer: Cluster<Class>,
  offers: [ProviderId?],
  fit: Fit,
) -> ProviderId? {
  spec both = opener.symbols + closer.symbols
  claim result
    == (candidates.first_suited_offer(catalog, offers, both, fit)
      else first_suited_on_list(catalog, opener.class, both, fit)
      else first_suited_on_list(catalog, closer.class, both, fit))

  for offer in offers {
    if offer is some(provider) and can_take_both(catalog, provider, opener, closer, fit) {
      return provider
    }
  }

  for provider in catalog.preferred(opener.class) {
    if can_take_both(catalog, provider, opener, closer, fit) { return provider }
  }

  for provider in catalog.preferred(closer.class) {
    if can_take_both(catalog, provider, opener, closer, fit) { return provider }
  }

  none
}

// Returns the provider of the first strong cluster inside a pair that covers both brackets.
fn choose_from_inside<Class: Key + Owned>(
  catalog: Catalog<Class>,
  clusters: [read Cluster<Class>],
  strong: StrongOffers,
  opener: Size,
  closer: Size,
  fit: Fit,
) -> ProviderId? {
  require opener < closer < clusters.size, strong.offers.size == clusters.size

  spec both = clusters[opener].symbols + clusters[closer].symbols
  claim result == candidates.first_suited_offer(catalog, strong.offers[opener..closer], both, fit)

  var first = closer
  for provider, positions in strong.positions {
    invariant first <= closer
    invariant if first < closer {
      first >= opener and strong.offers[first] is some(best) and catalog.suits(best, both, fit)
    }

    invariant every i in opener..first {
      if strong.offers[i] is some(other) { _rest.has(other) or not catalog.suits(other, both, fit) }
    }

    if places.next_from(positions, opener) is some(at)
        and at < first
        and can_take_both(catalog, provider, clusters[opener], clusters[closer], fit) {
      first = at
    }
  }

  if first < closer { strong.offers[first] } else { none }
}

fn can_take_both<Class: Key + Owned>(
  catalog: Catalog<Class>,
  provider: ProviderId,
  a: Cluster<Class>,
  b: Cluster<Class>,
  fit: Fit,
) -> Bool {
  catalog.suits_in_split(provider, a.symbols, fit)
    and catalog.suits_in_split(provider, b.symbols, fit)
}

// The claims are written in terms of these definitions.

// A strong cluster has the best provider on its list. Any other has one that fits it at least
// approximately, or has none because none that it prefers does.
pub spec fn is_allowed<Class: Key + Owned>(
  catalog: Catalog<Class>,
  cluster: Cluster<Class>,
  choice: ProviderId?,
) -> Bool {
  if cluster.role is not :strong and choice is some(provider) {
    catalog.suits(provider, cluster.symbols, :approximate)
  } else {
    catalog.is_best_listed(choice, cluster.class, cluster.symbols)
  }
}

// A neutral cluster has the provider of the cluster before it, if that covers and attracts it.
pub spec fn stays<Class: Key + Owned>(
  catalog: Catalog<Class>,
  cluster: Cluster<Class>,
  choice: ProviderId?,
  previous: ProviderId?,
) -> Bool {
  if cluster.role is :neutral
      and previous is some(provider)
      and catalog.attracts_neutrals(provider)
      and catalog.suits(provider, cluster.symbols, :full) {
    choice == previous
  } else {
    true
  }
}

// What a cluster has been given once `choose` has dealt with those before `end`.
spec fn settled<Class: Key + Owned>(
  catalog: Catalog<Class>,
  clusters: [read Cluster<Class>],
  partners: [Size?],
  chosen: [ProviderId?],
  at: Int,
  end: Int,
) -> ProviderId? {
  cluster = clusters[at]
  if cluster.role is :strong { return for_strong(catalog, cluster) }
  if partners[at] is some(other)
      and min(at, other) < end
      and candidates.for_pair(
        catalog,
        clusters,
        min(at, other),
        max(at, other),
        just_before(chosen, min(at, other)),
        just_outside(partners, chosen, min(at, other)),
      ) is some(provider) {
    return provider
  }

  if at < end {
    candidates.for_neutral(
      catalog,
      clusters,
      at,
      just_before(chosen, at),
      just_outside(partners, chosen, at),
    )
  } else {
    none
  }
}
