// Splits a sequence into runs, and gives each run to a preferred provider that covers it. A
// provider is whatever handles only some symbols, such as a font, a speech voice or an encoding.

pub module

import ./blanks
import ./brackets
import ./candidates
import ./catalog as catalogs
import ./choice
import ./cluster as clustering
import ./coverage
import ./eligibility
import ./runs

pub type Symbol = coverage.Symbol
pub type Range = coverage.Range
pub type Provider = catalogs.Provider
pub type ProviderId = catalogs.ProviderId
pub type Catalog<Class: Key + Owned> = catalogs.Catalog<Class>
pub type CatalogError = catalogs.CatalogError
pub type Cluster<Class> = clustering.Cluster<Class>
pub type Role = clustering.Role
pub type Run = runs.Run
pub type Fit = catalogs.Fit  // Only claims need this.

// `uncovered` has the position of each cluster that got no provider, in order. Those clusters are
// in `runs` too, so that the runs have no gaps. `approximate` has the position of each cluster
// whose provider lacks one of its optional symbols, in order.
pub data Split { runs: List<Run>, uncovered: List<Size>, approximate: List<Size> = [] }

// Gives each cluster to a provider, and groups the clusters into runs.
pub fn split<Class: Key + Owned>(catalog: Catalog<Class>, clusters: [Cluster<Class>]) -> Split {
  claim never panics
  claim terminates
  claim runs.cover_exactly(result.runs, clusters.size)
  claim runs.neighbors_differ(result.runs)

  // A strong cluster goes to the first preferred provider that covers all of it, or else to the
  // first that lacks only optional symbols.
  claim every run in result.runs {
    every at in run.start..run.end {
      if clusters[at].role is :strong and not catalog.is_blank(clusters[at].symbols) {
        catalog.is_best_listed(run.provider, clusters[at].class, clusters[at].symbols)
      }
    }
  }

  // No provider is given a symbol that it lacks, unless that's ignorable or optional.
  claim every run in result.runs {
    if run.provider is some(provider) {
      every at in run.start..run.end { catalog.suits(provider, clusters[at].symbols, :approximate) }
    }
  }

  // No cluster goes without if one of its preferred providers covers it.
  claim every at in result.uncovered {
    at < clusters.size and catalog.is_best_listed(none, clusters[at].class, clusters[at].symbols)
  }

  // A neutral cluster doesn't end a run whose provider covers it and attracts neutrals, unless all
  // of the run is blank.
  claim every run in result.runs {
    if run.provider is some(provider)
        and clusters.get(run.end) is some(next)
        and next.role is :neutral
        and (any at in run.start..run.end { not catalog.is_blank(clusters[at].symbols) }) {
      not (catalog.attracts_neutrals(provider) and catalog.suits(provider, next.symbols, :full))
    }
  }

  // A blank cluster follows the one before it, or else the next that isn't blank, or else its list.
  spec given = runs.providers_of(result.runs)
  claim given.size == clusters.size and runs.agree(result.runs, given)
  claim blanks.are_filled_in(catalog, clusters, given)

  // The rules for neighbors and pairs are about the nonblank clusters, as if there were no others.
  spec nonblank = blanks.leave_out(catalog, clusters)
  spec given_to_nonblank = blanks.nonblank_providers(catalog, clusters, given)
  claim if choice.choose(catalog, nonblank) returns alone { given_to_nonblank == alone }

  // Every cluster goes to the first of its candidates that covers it.
  claim if brackets.partners(nonblank) returns pairs {
    candidates.are_followed(catalog, nonblank, pairs, given_to_nonblank)
  }

  // Neutral clusters and brackets only go to preferred providers, and to neighbors and text inside
  // the pair that attract them. A pair stays together if any of those covers both brackets.
  claim if brackets.partners(nonblank) returns pairs {
    eligibility.only_eligible_are_used(catalog, nonblank, pairs, given_to_nonblank)
      and eligibility.none_is_wasted(catalog, nonblank, pairs, given_to_nonblank)
      and eligibility.neighbors_come_first(catalog, nonblank, pairs, given_to_nonblank)
  }

  // Exactly the clusters with no provider are reported, in order and once each.
  claim is_rising(result.uncovered)
  claim every run in result.runs {
    every at in run.start..run.end { result.uncovered.has(at) == (run.provider is none) }
  }

  // So are exactly the clusters that lose an optional symbol.
  claim is_rising(result.approximate)
  claim every at in result.approximate { at < clusters.size }
  claim every run in result.runs {
    every at in run.start..run.end {
      result.approximate.has(at) == catalog.loses_optional(run.provider, clusters[at].symbols)
    }
  }

  // A strong cluster is never approximate if a provider on its list covers all of it.
  claim every at in result.approximate {
    if clusters[at].role is :strong {
      every provider in catalog.preferred(clusters[at].class) {
        not catalog.suits(provider, clusters[at].symbols, :full)
      }
    }
  }

  for_nonblank = choice.choose(catalog, blanks.leave_out(catalog, clusters))
  spec before = for_nonblank
  chosen = blanks.fill_in(catalog, clusters, for_nonblank)
  grouped = runs.group(chosen)
  prove identical(runs.providers_of(grouped), chosen)
  prove identical(blanks.nonblank_providers(catalog, clusters, chosen), before)
  prove identical(blanks.nonblank_providers(catalog, clusters, runs.providers_of(grouped)), before)
  prove catalog.has_all(chosen)
  Split {
    runs: grouped,
    uncovered: positions_of_uncovered(chosen),
    approximate: positions_of_approximate(catalog, clusters, chosen),
  }
}

// Adding or removing blank clusters never changes the provider of a cluster that isn't blank.
pub proof fn blanks_change_no_other<Class: Key + Owned>(
  catalog: Catalog<Class>,
  a: [Cluster<Class>],
  b: [Cluster<Class>],
) {
  require identical(blanks.leave_out(catalog, a), blanks.leave_out(catalog, b))
  claim blanks.nonblank_providers(catalog, a, runs.providers_of(split(catalog, a).runs))
    == blanks.nonblank_providers(catalog, b, runs.providers_of(split(catalog, b).runs))
}

fn positions_of_uncovered(chosen: [ProviderId?]) -> List<Size> {
  claim is_rising(result)
  claim every at: Size { result.has(at) == (at < chosen.size and chosen[at] is none) }

  var positions = List<Size>()
  for at, provider in chosen {
    if provider is none { positions.push(at) }
  }

  positions
}

fn positions_of_approximate<Class: Key + Owned>(
  catalog: Catalog<Class>,
  clusters: [Cluster<Class>],
  chosen: [ProviderId?],
) -> List<Size> {
  require chosen.size == clusters.size
  claim is_rising(result)
  claim every at: Size {
    result.has(at)
      == (at < clusters.size and catalog.loses_optional(chosen[at], clusters[at].symbols))
  }

  var positions = List<Size>()
  if not catalog.has_optional_set() { return positions }
  for at, cluster in clusters {
    if chosen[at] is some(provider) and catalog.loses_optional_in_split(provider, cluster.symbols) {
      positions.push(at)
    }
  }

  positions
}

spec fn is_rising(positions: [Size]) -> Bool {
  every i in 1..positions.size { positions[i - 1] < positions[i] }
}
