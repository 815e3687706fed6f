// Finds which brackets are pairs.

import ./cluster { Cluster, Role }
import ./coverage { Symbol }

type Opener { at: Size, kind: Symbol }

// Returns the position of each cluster's partner, if it has one.
//
// A closing bracket pairs with the latest one of its kind that's still open, and any that were
// opened since then stay unpaired. That's rule BD16 of Unicode's bidirectional algorithm, without
// its limit on depth.
pub fn partners<Class>(clusters: [Cluster<Class>]) -> List<Size?> {
  claim are_pairs(clusters, result)

  var found = List<Size?>.filled(clusters.size, none)
  var unclosed = List<Opener>()

  // This saves searching all of `unclosed` for each stray closing bracket, which would be
  // quadratic.
  var open_counts = Map<Symbol, Int>()
  for at, cluster in clusters {
    invariant are_pairs(clusters, found) and are_waiting(clusters, found, unclosed, at)
    invariant every i in at..clusters.size { found[i] is none }

    match cluster.role {
      :strong | :neutral => {}
      :open(kind) => {
        unclosed.push(Opener { at, kind })
        open_counts.increment(kind)
      }
      :close(kind) => if open_counts.get(kind) is some(count) and count > 0 {
        depth = unclosed.find_last_where(opener => opener.kind == kind)
          else panic("a bracket that's counted is still open")
        found[at] = unclosed[depth].at
        found[unclosed[depth].at] = at
        for opener in unclosed[depth..] { open_counts[opener.kind] -= 1 }
        unclosed.truncate(depth)
      }
    }
  }

  found
}

// Partners point to each other, and are an opening bracket and then a closing one of its kind.
pub spec fn are_pairs<Class>(clusters: [Cluster<Class>], found: [Size?]) -> Bool {
  found.size == clusters.size and every at in 0..found.size {
    if found[at] is some(other) {
      other < found.size
        and found[other] == at
        and do_match(clusters[min(at, other)].role, clusters[max(at, other)].role)
    }
  }
}

spec fn do_match(first: Role, second: Role) -> Bool {
  first is :open(opened) and second is :close(closed) and opened == closed
}

// The unclosed brackets are in order, are before `end`, and have no partners yet.
spec fn are_waiting<Class>(
  clusters: [Cluster<Class>],
  found: [Size?],
  unclosed: [Opener],
  end: Int,
) -> Bool {
  every i, opener in unclosed {
    opener.at < end
      and found[opener.at] is none
      and clusters[opener.at].role == :open(opener.kind)
      and every j in 0..i { unclosed[j].at < opener.at }
  }
}
