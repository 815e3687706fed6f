// Splits a sequence into runs, and gives each run to a preferred provider that covers it. A
// provider is whatever handles only some symbols, such as a font, a speech voice or an encoding.

pub module

import ./catalog as catalogs
import ./cluster as clustering
import ./coverage
import ./runs

pub type Symbol = coverage.Symbol
pub type Range = coverage.Range
pub type Provider = catalogs.Provider
pub type ProviderId = catalogs.ProviderId
pub type Catalog<Class: Key + Owned> = catalogs.Catalog<Class>
pub type CatalogError = catalogs.CatalogError
pub type Cluster<Class> = clustering.Cluster<Class>
pub type Run = runs.Run

// `uncovered` has the position of each cluster that got no provider, in order. Those clusters are
// in `runs` too, so that the runs have no gaps.
pub data Split { runs: List<Run>, uncovered: List<Size> }

// Gives each cluster to a provider, and groups the clusters into runs.
pub fn split<Class: Key + Owned>(catalog: Catalog<Class>, clusters: [Cluster<Class>]) -> Split {
  claim runs.cover_exactly(result.runs, clusters.size)
  claim runs.neighbors_differ(result.runs)
  claim every run in result.runs {
    every at in run.start..run.end {
      catalog.is_first_choice(run.provider, clusters[at].class, clusters[at].symbols)
    }
  }

  // Exactly the clusters with no provider are reported.
  claim every run in result.runs {
    every at in run.start..run.end { result.uncovered.has(at) == (run.provider is none) }
  }

  chosen = clusters.map(cluster => catalog.first_choice(cluster.class, cluster.symbols))
  Split { runs: runs.group(chosen), uncovered: positions_of_uncovered(chosen) }
}

fn positions_of_uncovered(chosen: [ProviderId?]) -> List<Size> {
  claim every at: Size { result.has(at) == (at < chosen.size and chosen[at] is none) }

  var positions = List<Size>()
  for at, provider in chosen {
    if provider is none { positions.push(at) }
  }

  positions
}
