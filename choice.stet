// Chooses each cluster's provider, by README.md's table of candidates. Each row of that table has a
// function here: `choose_if_strong`, `choose_for_neutral` and `first_for_pair`.

import ./brackets
import ./candidates { first_suited_offer, first_suited_on_list, just_before, just_outside }
import ./catalog { Catalog, Fit, ProviderId }
import ./cluster { Cluster }
import ./coverage { Symbol }
import ./eligibility
import ./offers { StrongOffers, offer_of }
import ./places

// All that a choice depends on, apart from the choices before it. Its methods are inline, since
// calling them for each cluster takes up to 3% more instructions.
type Context<Class: Key + Owned> {
  catalog: read Catalog<Class>,
  clusters: [read Cluster<Class>],
  strong: StrongOffers,
  partners: List<Size?>,
  openers_around: List<Size?>,
}
  claim @strong.offers.size == @clusters.size and @partners.size == @clusters.size
  claim @strong.offers == candidates.strong_offers(@catalog, @clusters)
  claim @catalog.has_all(@strong.nearest.before) and @catalog.has_all(@strong.nearest.after)
  claim brackets.are_pairs(@clusters, @partners)
  claim @openers_around.size == @clusters.size
  claim every at, opener in @openers_around { opener == brackets.opener_around(@partners, at) }

// The positions of two brackets that are partners.
type Pair { opener: Size, closer: Size }

// Returns each cluster's provider, or none for one that nobody covers.
pub fn choose<Class: Key + Owned>(
  catalog: Catalog<Class>,
  clusters: [read Cluster<Class>],
) -> List<ProviderId?> {
  claim never panics
  claim result.size == clusters.size
  claim catalog.has_all(result)
  claim every at, cluster in clusters { is_allowed(catalog, cluster, result[at]) }
  claim every at in 1..clusters.size { stays(catalog, clusters[at], result[at], result[at - 1]) }

  spec pairs = brackets.partners(clusters)
  claim candidates.are_followed(catalog, clusters, pairs, result)
  claim eligibility.only_eligible_are_used(catalog, clusters, pairs, result)
  claim eligibility.none_is_wasted(catalog, clusters, pairs, result)
  claim eligibility.neighbors_come_first(catalog, clusters, pairs, result)

  // A strong cluster's provider depends on no other cluster, so those are all chosen first.
  var chosen = clusters.map(cluster => choose_if_strong(catalog, cluster))
  context = Context.of(catalog, clusters, chosen)

  // The rest go from first to last, since a pair or a neutral cluster may follow any earlier
  // choice.
  for at, cluster in clusters {
    invariant chosen.size == clusters.size and catalog.has_all(chosen)
    invariant every i in 0..clusters.size {
      if i < at or clusters[i].role is :strong or chosen[i] is not none {
        is_allowed(catalog, clusters[i], chosen[i])
      }
    }

    invariant every i in at..clusters.size {
      clusters[i].role is :strong | :close(_) or chosen[i] is none
    }

    invariant every i in 1..at { stays(catalog, clusters[i], chosen[i], chosen[i - 1]) }
    invariant every i in 0..clusters.size {
      chosen[i] == settled(catalog, clusters, context.partners, chosen, i, at)
    }

    // A closing bracket may have been given a provider along with its partner.
    if cluster.role is :strong or chosen[at] is not none { continue }

    if context.pair_opened_at(at) is some(pair)
        and context.choose_for_pair(pair, chosen) is some(provider) {
      chosen[pair.opener] = provider
      chosen[pair.closer] = provider
    } else {
      chosen[at] = context.choose_for_neutral(at, chosen)
    }
  }

  proof eligibility.follows_from_candidates(catalog, clusters, context.partners, chosen)
  chosen
}

fn choose_if_strong<Class: Key + Owned>(
  catalog: Catalog<Class>,
  cluster: Cluster<Class>,
) -> ProviderId? {
  claim result
    == if cluster.role is :strong { candidates.for_strong(catalog, cluster) } else { none }
  claim if cluster.role is :strong { is_allowed(catalog, cluster, result) }

  if cluster.role is :strong { choose_for_single(catalog, cluster, neighbors: []) } else { none }
}

// This is also for a bracket that has no partner, or can't share a provider with it.
inline fn Context.choose_for_neutral(self, at: Size, chosen: [ProviderId?]) -> ProviderId? {
  require at < @clusters.size, chosen.size == @clusters.size
  claim if @catalog.has_all(chosen) and result is some(provider) { @catalog.has(provider) }
  claim result == candidates.for_neutral(
    @catalog,
    @clusters,
    at,
    just_before(chosen, at),
    just_outside(@partners, chosen, at),
  )

  previous = @offer_just_before(at, chosen)
  next_strong = @strong.nearest.after[at]
  last_strong = @strong.nearest.before[at]
  pair_around = @offer_of_pair_around(at, chosen)

  // Joining the text that follows may save a run, and going back to earlier text never does.
  choose_for_single(@catalog, @clusters[at], [previous, next_strong, last_strong, pair_around])
}

// Tries a cluster's candidates in full, and then without its optional symbols.
fn choose_for_single<Class: Key + Owned>(
  catalog: Catalog<Class>,
  cluster: Cluster<Class>,
  neighbors: [ProviderId?],
) -> ProviderId? {
  claim result
    == (candidates.first_for_single(catalog, cluster, neighbors, :full)
      else candidates.first_for_single(catalog, cluster, neighbors, :approximate))

  if first_for_single(catalog, cluster, neighbors, :full) is some(provider) { return provider }
  if not catalog.any_in_optional_set(cluster.symbols) { return none }
  first_for_single(catalog, cluster, neighbors, :approximate)
}

// Tries the neighbors' offers in order, and then the cluster's own list.
fn first_for_single<Class: Key + Owned>(
  catalog: Catalog<Class>,
  cluster: Cluster<Class>,
  neighbors: [ProviderId?],
  fit: Fit,
) -> ProviderId? {
  claim result == candidates.first_for_single(catalog, cluster, neighbors, fit)

  for offer in neighbors {
    if offer is some(provider) and catalog.suits_in_split(provider, cluster.symbols, fit) {
      return provider
    }
  }

  catalog.first_suited_in_split(cluster.class, cluster.symbols, fit)
}

// Tries a pair's candidates in full, and then without its optional symbols.
inline fn Context.choose_for_pair(self, pair: Pair, chosen: [ProviderId?]) -> ProviderId? {
  require pair.opener < pair.closer < @clusters.size, chosen.size == @clusters.size
  claim if @catalog.has_all(chosen) and result is some(provider) { @catalog.has(provider) }
  claim result == candidates.for_pair(
    @catalog,
    @clusters,
    pair.opener,
    pair.closer,
    just_before(chosen, pair.opener),
    just_outside(@partners, chosen, pair.opener),
  )

  if @first_for_pair(pair, chosen, :full) is some(provider) { return provider }
  if not @catalog.any_in_optional_set(@clusters[pair.opener].symbols)
      and not @catalog.any_in_optional_set(@clusters[pair.closer].symbols) {
    return none
  }

  @first_for_pair(pair, chosen, :approximate)
}

// Returns the first of a pair's candidates that suits both brackets.
inline fn Context.first_for_pair(self, pair: Pair, chosen: [ProviderId?], fit: Fit) -> ProviderId? {
  require pair.opener < pair.closer < @clusters.size, chosen.size == @clusters.size

  previous = @offer_just_before(pair.opener, chosen)
  pair_around = @offer_of_pair_around(pair.opener, chosen)
  strong_before = @strong.nearest.before[pair.opener]
  strong_after = @strong.nearest.after[pair.closer]

  // If no strong cluster inside makes an offer, these two just repeat the two above.
  first_inside = @strong.nearest.after[pair.opener]
  last_inside = @strong.nearest.before[pair.closer]

  // Brackets belong to the text around them, so that comes before the text inside.
  neighbors = [previous, strong_before, strong_after, first_inside, last_inside, pair_around]
  @pair_from_neighbors(pair, neighbors, fit)
    else @pair_from_list(pair, @clusters[pair.opener].class, fit)
    else @pair_from_list(pair, @clusters[pair.closer].class, fit)
    else @pair_from_inside(pair, fit)
}

inline fn Context.pair_from_neighbors(
  self,
  pair: Pair,
  neighbors: [ProviderId?],
  fit: Fit,
) -> ProviderId? {
  require pair.opener < pair.closer < @clusters.size
  claim result == first_suited_offer(@catalog, neighbors, @symbols_of(pair), fit)

  for offer in neighbors {
    if offer is some(provider) and @suits_both(provider, pair, fit) { return provider }
  }

  none
}

inline fn Context.pair_from_list(self, pair: Pair, class: Class, fit: Fit) -> ProviderId? {
  require pair.opener < pair.closer < @clusters.size
  claim result == first_suited_on_list(@catalog, class, @symbols_of(pair), fit)

  for provider in @catalog.preferred(class) {
    if @suits_both(provider, pair, fit) { return provider }
  }

  none
}

// Returns the first offer from a strong cluster inside the pair that suits both brackets. It goes
// through the providers and not the clusters, which would be quadratic for nested pairs.
inline fn Context.pair_from_inside(self, pair: Pair, fit: Fit) -> ProviderId? {
  require pair.opener < pair.closer < @clusters.size

  spec both = @symbols_of(pair)
  claim result == first_suited_offer(@catalog, @strong.offers[pair.opener..pair.closer], both, fit)

  var first = pair.closer
  for provider, positions in @strong.positions {
    invariant first <= pair.closer
    invariant if first < pair.closer {
      first >= pair.opener
        and @strong.offers[first] is some(best)
        and @catalog.suits(best, both, fit)
    }

    invariant every i in pair.opener..first {
      if @strong.offers[i] is some(other) {
        _rest.has(other) or not @catalog.suits(other, both, fit)
      }
    }

    if places.next_from(positions, pair.opener) is some(at)
        and at < first
        and @suits_both(provider, pair, fit) {
      first = at
    }
  }

  if first < pair.closer { @strong.offers[first] } else { none }
}

inline fn Context.suits_both(self, provider: ProviderId, pair: Pair, fit: Fit) -> Bool {
  @catalog.suits_in_split(provider, @clusters[pair.opener].symbols, fit)
    and @catalog.suits_in_split(provider, @clusters[pair.closer].symbols, fit)
}

// `chosen` has each strong cluster's provider, and none for the other clusters.
inline fn Context.of<Class: Key + Owned>(
  catalog: Catalog<Class>,
  clusters: [read Cluster<Class>],
  chosen: [ProviderId?],
) -> Context<Class> {
  from catalog, clusters
  proved require chosen == clusters.map(cluster => if cluster.role is :strong {
    candidates.for_strong(catalog, cluster)
  } else {
    none
  })

  claim identical(result.catalog, catalog) and identical(result.clusters, clusters)
  claim result.partners == brackets.partners(clusters)

  strong = StrongOffers.of(catalog, chosen)
  prove strong.offers == candidates.strong_offers(catalog, clusters)
  partners = brackets.partners(clusters)
  openers_around = brackets.openers_around(partners)
  Context { catalog, clusters, strong, partners, openers_around }
}

inline fn Context.pair_opened_at(self, at: Size) -> Pair? {
  closer = try @partners[at]
  if closer > at { Pair { opener: at, closer } } else { none }
}

inline fn Context.offer_just_before(self, at: Size, chosen: [ProviderId?]) -> ProviderId? {
  if at > 0 { offer_of(@catalog, chosen[at - 1]) } else { none }
}

// A pair's provider is that of its opening bracket.
inline fn Context.offer_of_pair_around(self, at: Size, chosen: [ProviderId?]) -> ProviderId? {
  offer_of(@catalog, chosen[try @openers_around[at]])
}

// The claims are written in terms of these definitions.

spec fn Context.symbols_of(self, pair: Pair) -> [Symbol] {
  @clusters[pair.opener].symbols + @clusters[pair.closer].symbols
}

// A strong cluster has the best provider on its list. Any other has one that fits it at least
// approximately, or has none because none that it prefers does.
pub spec fn is_allowed<Class: Key + Owned>(
  catalog: Catalog<Class>,
  cluster: Cluster<Class>,
  choice: ProviderId?,
) -> Bool {
  if cluster.role is not :strong and choice is some(provider) {
    catalog.suits(provider, cluster.symbols, :approximate)
  } else {
    catalog.is_best_listed(choice, cluster.class, cluster.symbols)
  }
}

// A neutral cluster has the provider of the cluster before it, if that covers and attracts it.
pub spec fn stays<Class: Key + Owned>(
  catalog: Catalog<Class>,
  cluster: Cluster<Class>,
  choice: ProviderId?,
  previous: ProviderId?,
) -> Bool {
  if cluster.role is :neutral
      and previous is some(provider)
      and catalog.attracts_neutrals(provider)
      and catalog.suits(provider, cluster.symbols, :full) {
    choice == previous
  } else {
    true
  }
}

// What a cluster has been given once `choose` has dealt with those before `end`.
spec fn settled<Class: Key + Owned>(
  catalog: Catalog<Class>,
  clusters: [read Cluster<Class>],
  partners: [Size?],
  chosen: [ProviderId?],
  at: Int,
  end: Int,
) -> ProviderId? {
  cluster = clusters[at]
  if cluster.role is :strong { return candidates.for_strong(catalog, cluster) }
  if partners[at] is some(other)
      and min(at, other) < end
      and candidates.for_pair(
        catalog,
        clusters,
        min(at, other),
        max(at, other),
        just_before(chosen, min(at, other)),
        just_outside(partners, chosen, min(at, other)),
      ) is some(provider) {
    return provider
  }

  if at < end {
    candidates.for_neutral(
      catalog,
      clusters,
      at,
      just_before(chosen, at),
      just_outside(partners, chosen, at),
    )
  } else {
    none
  }
}
