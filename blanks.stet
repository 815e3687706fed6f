// Blank clusters, such as line breaks. They're left out while the nonblank ones get their
// providers, so that they can't affect those, and then they join a run.

import ./catalog { Catalog, ProviderId }
import ./cluster { Cluster }

// Returns the clusters that aren't blank. They're borrowed, since a caller's class needn't be one
// that can be copied.
pub fn leave_out<Class: Key + Owned>(
  catalog: Catalog<Class>,
  clusters: [Cluster<Class>],
) -> List<read Cluster<Class>> {
  from clusters
  claim never panics
  claim terminates

  spec positions = nonblank_positions(catalog, clusters, clusters.size)
  claim result.size == positions.size
  claim every i, at in positions { identical(result[i], clusters[at]) }

  var nonblank = List<read Cluster<Class>>()
  nonblank.reserve(clusters.size)
  for at, cluster in clusters {
    invariant are_before(positions, nonblank.size, at)
    invariant every i, kept in nonblank { identical(kept, clusters[positions[i]]) }

    if not catalog.is_blank_in_split(cluster.symbols) { nonblank.push(cluster) }
  }

  nonblank
}

// Returns every cluster's provider, given in `chosen` those of the clusters that aren't blank.
pub fn fill_in<Class: Key + Owned>(
  catalog: Catalog<Class>,
  clusters: [Cluster<Class>],
  take chosen: List<ProviderId?>,
) -> List<ProviderId?> {
  spec positions = nonblank_positions(catalog, clusters, clusters.size)
  spec is_complete = (old chosen).size == positions.size
  claim result.size == clusters.size
  claim if catalog.has_all(old chosen) { catalog.has_all(result) }
  claim if is_complete {
    every i, at in positions { result[at] == (old chosen)[i] }
  }

  claim if is_complete { are_filled_in(catalog, clusters, result) }

  // If there's already a provider for every cluster, none is blank, so there's nothing to fill in.
  // That's always so for a catalog with no ignorable set, and this saves its callers a copy.
  if chosen.size == clusters.size {
    proof full_count_skips_none(catalog, clusters, clusters.size)
    return chosen
  }

  var given = List<ProviderId?>(), next = 0
  given.reserve(clusters.size)
  for at, cluster in clusters {
    invariant given.size == at and 0 <= next <= chosen.size
    invariant if catalog.has_all(chosen) { catalog.has_all(given) }
    invariant if is_complete { are_before(positions, next, at) }
    invariant if is_complete {
      every i in 0..next { given[positions[i]] == chosen[i] }
    }

    invariant if is_complete {
      every i in 0..at {
        if catalog.is_blank(clusters[i].symbols) {
          given[i]
            == ((if i > 0 { given[i - 1] } else { none })
              else next_chosen(positions, chosen, i)
              else catalog.preferred(clusters[i].class).first())
        }
      }
    }

    if catalog.is_blank_in_split(cluster.symbols) {
      before = if at > 0 { given[at - 1] } else { none }
      after = if next < chosen.size { chosen[next] } else { none }
      given.push(before else after else catalog.preferred(cluster.class).first())
    } else {
      given.push(chosen[next])
      next += 1
    }
  }

  given
}

// The claims are written in terms of these definitions.

// The positions before `end` of the clusters that aren't blank, in order.
pub spec fn nonblank_positions<Class: Key + Owned>(
  catalog: Catalog<Class>,
  clusters: [Cluster<Class>],
  end: Int,
) -> [Int] {
  claim every i, at in result {
    0 <= at < min(end, clusters.size)
      and not catalog.is_blank(clusters[at].symbols)
      and every j in 0..i { result[j] < at }
  }

  claim if end <= clusters.size {
    every at in 0..end { catalog.is_blank(clusters[at].symbols) or result.has(at) }
  }

  if not (0 < end <= clusters.size) { return [] }
  earlier = nonblank_positions(catalog, clusters, end - 1)
  if catalog.is_blank(clusters[end - 1].symbols) { earlier } else { earlier + [end - 1] }
}

// The providers in `given` of the clusters that aren't blank.
pub spec fn nonblank_providers<Class: Key + Owned>(
  catalog: Catalog<Class>,
  clusters: [Cluster<Class>],
  given: [ProviderId?],
) -> [ProviderId?] {
  require given.size == clusters.size
  claim result.size == nonblank_positions(catalog, clusters, clusters.size).size

  nonblank_positions(catalog, clusters, clusters.size).map(at => given[at])
}

// What was chosen for the first of the positions that's after `at`.
spec fn next_chosen(positions: [Int], chosen: [ProviderId?], at: Int) -> ProviderId? {
  chosen[try positions.find_where(other => other > at)]
}

// Exactly the first `count` positions are before `end`.
spec fn are_before(positions: [Int], count: Int, end: Int) -> Bool {
  0 <= count <= positions.size and every i, at in positions { (i < count) == (at < end) }
}

// Each blank cluster has the provider of the cluster just before it, or else of the next one that
// isn't blank, or else the first on its list.
pub spec fn are_filled_in<Class: Key + Owned>(
  catalog: Catalog<Class>,
  clusters: [Cluster<Class>],
  given: [ProviderId?],
) -> Bool {
  every at, cluster in clusters {
    if catalog.is_blank(cluster.symbols) {
      before = if at > 0 { given[at - 1] } else { none }
      after = if clusters[at..].find_where(next => not catalog.is_blank(next.symbols))
          is some(distance) {
        given[at + distance]
      } else {
        none
      }

      given[at] == (before else after else catalog.preferred(cluster.class).first())
    }
  }
}

// If there are as many nonblank clusters as clusters, each is at its own position.
proof fn full_count_skips_none<Class: Key + Owned>(
  catalog: Catalog<Class>,
  clusters: [Cluster<Class>],
  end: Int,
) {
  require 0 <= end <= clusters.size

  spec positions = nonblank_positions(catalog, clusters, end)
  claim positions.size <= end
  claim if positions.size == end {
    every i, at in positions { at == i }
  }

  if end > 0 { full_count_skips_none(catalog, clusters, end - 1) }
}
