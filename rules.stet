// The rules that `split` claims of its runs and its two reports, in terms of what a caller sees.
// None of this is built. The rules for neighbors and pairs are in candidates.stet and
// eligibility.stet.

import ./catalog { Catalog }
import ./cluster { Cluster }
import ./runs { Run }

// A strong cluster goes to the first preferred provider that covers all of it, or else to the first
// that lacks only optional symbols.
pub spec fn strong_get_best_listed<Class: Key + Owned>(
  catalog: Catalog<Class>,
  clusters: [Cluster<Class>],
  runs: [Run],
) -> Bool {
  every run in runs {
    every at in run.start..run.end {
      if clusters[at].role is :strong and not catalog.is_blank(clusters[at].symbols) {
        catalog.is_best_listed(run.provider, clusters[at].class, clusters[at].symbols)
      }
    }
  }
}

// No provider is given a symbol that it lacks, unless that's ignorable or optional.
pub spec fn providers_suit_their_runs<Class: Key + Owned>(
  catalog: Catalog<Class>,
  clusters: [Cluster<Class>],
  runs: [Run],
) -> Bool {
  every run in runs {
    if run.provider is some(provider) {
      every at in run.start..run.end { catalog.suits(provider, clusters[at].symbols, :approximate) }
    }
  }
}

// A neutral cluster doesn't end a run whose provider covers it and attracts neutrals, unless all of
// the run is blank.
pub spec fn neutrals_stay_in_runs<Class: Key + Owned>(
  catalog: Catalog<Class>,
  clusters: [Cluster<Class>],
  runs: [Run],
) -> Bool {
  every run in runs {
    if run.provider is some(provider)
        and clusters.get(run.end) is some(next)
        and next.role is :neutral
        and (any at in run.start..run.end { not catalog.is_blank(clusters[at].symbols) }) {
      not (catalog.attracts_neutrals(provider) and catalog.suits(provider, next.symbols, :full))
    }
  }
}

// Exactly the clusters with no provider are reported, in order and once each.
pub spec fn reports_uncovered(runs: [Run], uncovered: [Size]) -> Bool {
  is_rising(uncovered) and every run in runs {
    every at in run.start..run.end { uncovered.has(at) == (run.provider is none) }
  }
}

// No cluster goes without if one of its preferred providers covers it, or lacks only optional
// symbols.
pub spec fn no_list_covers_uncovered<Class: Key + Owned>(
  catalog: Catalog<Class>,
  clusters: [Cluster<Class>],
  uncovered: [Size],
) -> Bool {
  every at in uncovered {
    at < clusters.size and catalog.is_best_listed(none, clusters[at].class, clusters[at].symbols)
  }
}

// Exactly the clusters that lose an optional symbol are reported, in order and once each.
pub spec fn reports_approximate<Class: Key + Owned>(
  catalog: Catalog<Class>,
  clusters: [Cluster<Class>],
  runs: [Run],
  approximate: [Size],
) -> Bool {
  is_rising(approximate)
    and (every at in approximate { at < clusters.size })
    and every run in runs {
      every at in run.start..run.end {
        approximate.has(at) == catalog.loses_optional(run.provider, clusters[at].symbols)
      }
    }
}

// A strong cluster is never approximate if a provider on its list covers all of it.
pub spec fn no_list_covers_strong_approximate<Class: Key + Owned>(
  catalog: Catalog<Class>,
  clusters: [Cluster<Class>],
  approximate: [Size],
) -> Bool {
  every at in approximate {
    if clusters[at].role is :strong {
      every provider in catalog.preferred(clusters[at].class) {
        not catalog.suits(provider, clusters[at].symbols, :full)
      }
    }
  }
}

pub spec fn is_rising(positions: [Size]) -> Bool {
  every i in 1..positions.size { positions[i - 1] < positions[i] }
}
