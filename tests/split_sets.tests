// Worked examples of `split` with ignorable and optional symbols.

import fallback { Catalog, Cluster, Provider, Role, Split, Symbol }
import ./helpers { given, range }

const a = 0
const b = 1

// 9 is optional. 8 is in both sets, which makes it ignorable. Only the class 0 has a list.
fn catalog() -> Catalog<Int> {
  providers = [
    Provider { name: "A", ranges: [range(1, 3)] },
    Provider { name: "B", ranges: [range(2, 2), range(9, 9)] },
  ]

  var preferences = Map<Int, List<Text>>()
  preferences[0] = ["A", "B"]
  Catalog.new(providers, preferences, ignorable: [range(8, 8)], optional: [range(8, 9)]) catch e {
    panic("{e}")
  }
}

fn cluster(role: Role, symbols: [Symbol], class: Int = 0) -> Cluster<Int> {
  Cluster { symbols, class, role }
}

fn split(clusters: [Cluster<Int>]) -> Split { fallback.split(catalog(), clusters) }

test "an ignorable symbol doesn't count against a provider, in any role" {
  found = split([
    cluster(:strong, [1, 8]),
    cluster(:open(2), [8, 2]),
    cluster(:neutral, [2, 8, 8]),
    cluster(:close(2), [3, 8]),
  ])
  expect given(found) == [a, a, a, a]
}

test "the rest of a cluster still has to be covered" {
  found = split([cluster(:strong, [9, 8]), cluster(:strong, [4, 8])])
  expect given(found) == [b, none]
}

test "a list that has an optional symbol beats a neighbor that lacks it" {
  found = split([cluster(:strong, [1, 8]), cluster(:neutral, [2, 9])])
  expect given(found) == [a, b] and found.approximate == []
}

test "an approximate cluster is reported, and serves as a neighbor" {
  found =
    split([cluster(:neutral, [2], class: 1), cluster(:strong, [1, 9, 9]), cluster(:strong, [4, 9])])
  expect given(found) == [a, a, none]
  expect found.approximate == [1] and found.uncovered == [2]
}

test "a pair does without an optional symbol before it's split" {
  found = split([cluster(:open(2), [2, 9]), cluster(:strong, [1]), cluster(:close(2), [3])])
  expect given(found) == [a, a, a] and found.approximate == [0]
}

test "a pair keeps an optional symbol if a candidate covers both brackets in full" {
  found = split([cluster(:open(2), [2]), cluster(:strong, [1]), cluster(:close(2), [2, 9])])
  expect given(found) == [b, a, b] and found.approximate == []
}

test "a blank cluster follows the one before it, or else the next, or else its list" {
  blank = cluster(each(:strong, :neutral, :open(2), :close(2)), [8, 8])
  of_a = cluster(:strong, [1])
  of_b = cluster(:strong, [9])
  missing = cluster(:strong, [4])
  expect given(split([of_b, blank, blank, of_a])) == [b, b, b, a]
  expect given(split([blank, blank, of_b])) == [b, b, b]
  expect given(split([of_a, missing, blank, of_b])) == [a, none, b, b]
  expect given(split([blank, missing, of_b])) == [a, none, b]
}

test "a blank cluster with no list is uncovered, unless it follows one that has a list" {
  unlisted = cluster(:neutral, [8], class: 1)
  found = split([unlisted, cluster(:neutral, [8]), unlisted])
  expect given(found) == [none, a, a] and found.uncovered == [0] and found.approximate == []
}

test "a blank cluster is nobody's neighbor" {
  blank = cluster(:strong, [8])
  expect given(split([blank, cluster(:neutral, [2], class: 1)])) == [a, none]
  expect given(split([cluster(:neutral, [9]), blank, cluster(:neutral, [2])])) == [b, b, b]
}

test "a blank cluster isn't paired" {
  opener = cluster(:open(2), [2])
  found = split([opener, cluster(:close(2), [8]), cluster(:close(2), [9])])
  expect given(found) == [b, b, b]
}

test "a cluster with no symbols isn't blank" {
  expect given(split([cluster(:strong, [9]), cluster(:strong, [])])) == [b, a]
}
