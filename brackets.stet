// Finds which brackets are pairs.

import ./cluster { Cluster, Role }
import ./coverage { Symbol }

type Opener { at: Size, kind: Symbol }

// The brackets that are still open, oldest first. Counting each kind saves searching all of them
// for each stray closing bracket, which would be quadratic.
type Unclosed { openers: List<Opener> = [], counts: Map<Symbol, Int> = Map() }
  claim are_counted(@openers, @counts)

// Returns the position of each cluster's partner, if it has one.
//
// A closing bracket pairs with the latest one of its kind that's still open, and any that were
// opened since then stay unpaired. That's rule BD16 of Unicode's bidirectional algorithm, without
// its limit on depth.
pub fn partners<Class>(clusters: [read Cluster<Class>]) -> List<Size?> {
  claim never panics
  claim terminates
  claim are_pairs(clusters, result)
  claim closers_take_latest(clusters, result, clusters.size)

  // Matching brackets with no others between them are always a pair.
  claim every closer in 0..clusters.size {
    every opener in 0..closer {
      if do_match(clusters[opener].role, clusters[closer].role)
          and (every at in opener + 1..closer { clusters[at].role is :strong | :neutral }) {
        result[opener] == closer
      }
    }
  }

  claim are_nested(result)

  var found = List<Size?>.filled(clusters.size, none)
  var unclosed = Unclosed {}
  for at, cluster in clusters {
    invariant are_pairs(clusters, found) and are_waiting(clusters, found, unclosed.openers, at)
    invariant every i in at..clusters.size { found[i] is none }
    invariant every opener in unclosed.openers { is_still_open(found, opener.at, at) }
    invariant every i in 0..at {
      if clusters[i].role is :open(_) and is_still_open(found, i, at) {
        any opener in unclosed.openers { opener.at == i }
      }
    }

    invariant closers_take_latest(clusters, found, at)

    match cluster.role {
      :strong | :neutral => {}
      :open(kind) => unclosed.open(Opener { at, kind })
      :close(kind) => if unclosed.close(kind) is some(opener) {
        found[at] = opener
        found[opener] = at
      }
    }
  }

  found
}

// Returns the opening bracket of the innermost pair around each cluster. A pair isn't around its
// own brackets.
pub fn openers_around(found: [Size?]) -> List<Size?> {
  claim result.size == found.size
  claim if are_nested(found) {
    every at, opener in result { opener == opener_around(found, at) }
  }

  var around = List<Size?>(), innermost: Size? = none
  around.reserve(found.size)
  for at, partner in found {
    invariant around.size == at
    invariant if are_nested(found) {
      every i, opener in around { opener == opener_around(found, i) }
    }

    invariant if are_nested(found) {
      innermost == found[..at].find_last_where(other => other is some(closer) and closer >= at)
    }

    if partner is some(opener) and opener < at { innermost = around[opener] }
    around.push(innermost)
    if partner is some(closer) and closer > at { innermost = at }
  }

  around
}

fn Unclosed.open(edit self, opener: Opener) {
  claim @openers == old @openers + [opener]

  @openers.push(opener)
  @counts.increment(opener.kind)
}

// Removes the latest bracket of this kind and all that were opened since, and returns its position.
fn Unclosed.close(edit self, kind: Symbol) -> Size? {
  spec before = old @openers
  claim if before.find_last_where(opener => opener.kind == kind) is some(latest) {
    result == before[latest].at and @openers == before[..latest]
  } else {
    result is none and @openers == before
  }

  if (@counts.get(kind) else 0) == 0 { return none }
  loop {
    invariant @openers.size <= before.size and @openers == before[..@openers.size]
    invariant every i in @openers.size..before.size { before[i].kind != kind }
    invariant are_counted(@openers, @counts)
    invariant (@counts.get(kind) else 0) > 0

    opener = @openers.pop() else panic("a bracket that's counted is still open")
    @counts[opener.kind] -= 1
    if opener.kind == kind { return opener.at }
  }
}

// The claims are written in terms of these definitions.

// Partners point to each other, and are an opening bracket and then a closing one of its kind.
pub spec fn are_pairs<Class>(clusters: [read Cluster<Class>], found: [Size?]) -> Bool {
  found.size == clusters.size and every at in 0..found.size {
    if found[at] is some(other) {
      other < found.size
        and found[other] == at
        and do_match(clusters[min(at, other)].role, clusters[max(at, other)].role)
    }
  }
}

// Partners point to each other, and pairs never cross.
spec fn are_nested(found: [Size?]) -> Bool {
  every at, partner in found {
    if partner is some(other) {
      other < found.size and other != at and found[other] == at and every inner in at + 1..other {
        if found[inner] is some(end) { at < end < other }
      }
    }
  }
}

// The opening bracket of the innermost pair that a cluster is inside.
pub spec fn opener_around(found: [Size?], at: Int) -> Size? {
  found[..at].find_last_where(partner => partner is some(closer) and closer > at)
}

spec fn do_match(first: Role, second: Role) -> Bool {
  first is :open(opened) and second is :close(closed) and opened == closed
}

// Each closing bracket before `end` has the latest of its kind that's still open as its partner,
// and only goes without if there's no such bracket. Along with `are_pairs`, this allows just one
// answer.
spec fn closers_take_latest<Class>(
  clusters: [read Cluster<Class>],
  found: [Size?],
  end: Int,
) -> Bool {
  every closer in 0..end {
    if clusters[closer].role is :close(kind) {
      (if found[closer] is some(opener) { is_still_open(found, opener, closer) } else { true })
        and every at in 0..closer {
          if clusters[at].role == :open(kind) and is_still_open(found, at, closer) {
            found[closer] is some(opener) and opener >= at
          }
        }
    }
  }
}

// Nothing before `end` has closed this bracket, or a pair around it.
spec fn is_still_open(found: [Size?], opener: Int, end: Int) -> Bool {
  every at in opener + 1..end {
    if found[at] is some(other) { other > opener }
  }
}

spec fn are_counted(openers: [Opener], counts: Map<Symbol, Int>) -> Bool {
  every kind: Symbol {
    (counts.get(kind) else 0) == openers.count(opener => opener.kind == kind)
  }
}

// The unclosed brackets are in order, are before `end`, and have no partners yet.
spec fn are_waiting<Class>(
  clusters: [read Cluster<Class>],
  found: [Size?],
  unclosed: [Opener],
  end: Int,
) -> Bool {
  every i, opener in unclosed {
    opener.at < end
      and found[opener.at] is none
      and clusters[opener.at].role == :open(opener.kind)
      and every j in 0..i { unclosed[j].at < opener.at }
  }
}
