// Splits a sequence into runs, and gives each run to a preferred provider that covers it. A
// provider is whatever handles only some symbols, such as a font, a speech voice or an encoding.

pub module

import ./blanks
import ./brackets
import ./candidates
import ./catalog as catalogs
import ./choice
import ./cluster as clustering
import ./coverage
import ./eligibility
import ./rules
import ./runs

pub type Symbol = coverage.Symbol
pub type Range = coverage.Range
pub type Provider = catalogs.Provider
pub type ProviderId = catalogs.ProviderId
pub type Catalog<Class: Key + Owned> = catalogs.Catalog<Class>
pub type CatalogError = catalogs.CatalogError
pub type Cluster<Class> = clustering.Cluster<Class>
pub type Role = clustering.Role
pub type Run = runs.Run
pub type Fit = catalogs.Fit  // Only claims need this.

// `uncovered` has the position of each cluster that got no provider, in order. Those clusters are
// in `runs` too, so that the runs have no gaps. `approximate` has the position of each cluster
// whose provider lacks one of its optional symbols, in order.
pub data Split { runs: List<Run>, uncovered: List<Size>, approximate: List<Size> = [] }

// Gives each cluster to a provider, and groups the clusters into runs.
pub fn split<Class: Key + Owned>(catalog: Catalog<Class>, clusters: [Cluster<Class>]) -> Split {
  claim never panics
  claim terminates
  claim runs.cover_exactly(result.runs, clusters.size)
  claim runs.neighbors_differ(result.runs)
  claim rules.providers_suit_their_runs(catalog, clusters, result.runs)
  claim rules.strong_get_best_listed(catalog, clusters, result.runs)
  claim rules.neutrals_stay_in_runs(catalog, clusters, result.runs)
  claim rules.reports_uncovered(result.runs, result.uncovered)
  claim rules.no_list_covers_uncovered(catalog, clusters, result.uncovered)
  claim rules.reports_approximate(catalog, clusters, result.runs, result.approximate)
  claim rules.no_list_covers_strong_approximate(catalog, clusters, result.approximate)

  // A blank cluster follows the one before it, or else the next that isn't blank, or else its list.
  spec given = runs.providers_of(result.runs)
  claim given.size == clusters.size and runs.agree(result.runs, given)
  claim blanks.are_filled_in(catalog, clusters, given)

  // The rules for neighbors and pairs are about the nonblank clusters, as if there were no others.
  spec nonblank = blanks.leave_out(catalog, clusters)
  spec given_to_nonblank = blanks.nonblank_providers(catalog, clusters, given)
  claim if choice.choose(catalog, nonblank) returns alone { given_to_nonblank == alone }
  claim if brackets.partners(nonblank) returns pairs {
    candidates.are_followed(catalog, nonblank, pairs, given_to_nonblank)
      and eligibility.only_eligible_are_used(catalog, nonblank, pairs, given_to_nonblank)
      and eligibility.none_is_wasted(catalog, nonblank, pairs, given_to_nonblank)
      and eligibility.neighbors_come_first(catalog, nonblank, pairs, given_to_nonblank)
  }

  for_nonblank = choice.choose(catalog, blanks.leave_out(catalog, clusters))
  chosen = blanks.fill_in(catalog, clusters, for_nonblank)
  Split {
    runs: runs.group(chosen),
    uncovered: positions_of_uncovered(chosen),
    approximate: positions_of_approximate(catalog, clusters, chosen),
  }
}

// Adding or removing blank clusters never changes the provider of a cluster that isn't blank.
pub proof fn blanks_change_no_other<Class: Key + Owned>(
  catalog: Catalog<Class>,
  a: [Cluster<Class>],
  b: [Cluster<Class>],
) {
  require identical(blanks.leave_out(catalog, a), blanks.leave_out(catalog, b))
  claim blanks.nonblank_providers(catalog, a, runs.providers_of(split(catalog, a).runs))
    == blanks.nonblank_providers(catalog, b, runs.providers_of(split(catalog, b).runs))
}

fn positions_of_uncovered(chosen: [ProviderId?]) -> List<Size> {
  claim rules.is_rising(result)
  claim every at: Size { result.has(at) == (at < chosen.size and chosen[at] is none) }

  var positions = List<Size>()
  for at, provider in chosen {
    if provider is none { positions.push(at) }
  }

  positions
}

fn positions_of_approximate<Class: Key + Owned>(
  catalog: Catalog<Class>,
  clusters: [Cluster<Class>],
  chosen: [ProviderId?],
) -> List<Size> {
  require chosen.size == clusters.size
  claim rules.is_rising(result)
  claim every at: Size {
    result.has(at)
      == (at < clusters.size and catalog.loses_optional(chosen[at], clusters[at].symbols))
  }

  var positions = List<Size>()
  if not catalog.has_optional_set() { return positions }
  for at, cluster in clusters {
    if chosen[at] is some(provider) and catalog.loses_optional_in_split(provider, cluster.symbols) {
      positions.push(at)
    }
  }

  positions
}
