// Blank clusters, such as line breaks. They're left out while the others get their providers, so
// that they can't affect those, and then they join a run.

import ./catalog { Catalog, ProviderId }
import ./cluster { Cluster }

// The clusters that aren't blank, and where each of them is in the input. They're borrowed, since a
// caller's class needn't be one that can be copied.
pub data Others<Class> { clusters: List<read Cluster<Class>>, positions: List<Size> }

pub fn leave_out<Class: Key + Owned>(
  catalog: Catalog<Class>,
  clusters: [Cluster<Class>],
) -> Others<Class> {
  from clusters
  claim never panics
  claim terminates
  claim are_others(catalog, clusters, result.positions, clusters.size)
  claim result.clusters.size == result.positions.size
  claim every i, at in result.positions { identical(result.clusters[i], clusters[at]) }

  var others = Others<Class> { clusters: [], positions: [] }
  others.clusters.reserve(clusters.size)
  others.positions.reserve(clusters.size)
  for at, cluster in clusters {
    if catalog.ignores_all(cluster.symbols) { continue }
    others.clusters.push(cluster)
    others.positions.push(at)
  }

  others
}

// Returns every cluster's provider. `chosen` has the providers of those at `positions`, and the
// rest are blank.
pub fn fill_in<Class: Key + Owned>(
  catalog: Catalog<Class>,
  clusters: [Cluster<Class>],
  positions: [Size],
  chosen: [ProviderId?],
) -> List<ProviderId?> {
  require chosen.size == positions.size

  spec are_known = are_others(catalog, clusters, positions, clusters.size)
  claim result.size == clusters.size
  claim if are_known {
    every i, at in positions { result[at] == chosen[i] }
  }

  claim if are_known { are_filled_in(catalog, clusters, result) }

  var given = List<ProviderId?>(), next = 0
  given.reserve(clusters.size)
  for at, cluster in clusters {
    if positions.get(next) == at {
      given.push(chosen[next])
      next += 1
    } else {
      before = if at > 0 { given[at - 1] } else { none }
      after = if next < chosen.size { chosen[next] } else { none }
      given.push(before else after else catalog.preferred(cluster.class).first())
    }
  }

  given
}

// The claims are written in terms of these definitions.

// The positions are exactly those before `end` of the clusters that aren't blank, in order.
pub spec fn are_others<Class: Key + Owned>(
  catalog: Catalog<Class>,
  clusters: [Cluster<Class>],
  positions: [Size],
  end: Int,
) -> Bool {
  (every i, at in positions {
    at < end
      and not catalog.is_blank(clusters[at].symbols)
      and every j in 0..i { positions[j] < at }
  }) and every at in 0..end { catalog.is_blank(clusters[at].symbols) or positions.has(at) }
}

// Each blank cluster has the provider of the cluster just before it, or else of the next one that
// isn't blank, or else the first on its list.
pub spec fn are_filled_in<Class: Key + Owned>(
  catalog: Catalog<Class>,
  clusters: [Cluster<Class>],
  given: [ProviderId?],
) -> Bool {
  every at, cluster in clusters {
    if catalog.is_blank(cluster.symbols) {
      before = if at > 0 { given[at - 1] } else { none }
      after = if clusters[at..].find_where(next => not catalog.is_blank(next.symbols))
          is some(distance) {
        given[at + distance]
      } else {
        none
      }

      given[at] == (before else after else catalog.preferred(cluster.class).first())
    }
  }
}
