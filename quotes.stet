// Makes brackets of the quotation marks “ ” and ‘ ’, for callers who want them paired.

import ./blanks
import ./catalog { Catalog }
import ./classify { TextClass }
import ./cluster { Cluster, Role }
import ./coverage { Symbol }
import ./fallback
import ./runs

// Returns the clusters with a bracket's role for each of those marks that isn't an apostrophe.
pub fn as_brackets(
  catalog: Catalog<TextClass>,
  take clusters: List<Cluster<TextClass>>,
) -> List<Cluster<TextClass>> {
  spec plain = old clusters
  claim never panics
  claim terminates
  claim differ_only_in_roles(result, plain)
  claim every at, cluster in plain {
    if not starts_with_mark(cluster.symbols) { result[at].role == cluster.role }
  }

  // The rule for the marks is about the clusters that aren't blank, as if there were no others.
  spec positions = blanks.nonblank_positions(catalog, plain, plain.size)
  claim every i, at in positions { result[at].role == role_among(plain, positions, i) }

  for at in 0..clusters.size {
    invariant every i, cluster in plain {
      if i >= at or not starts_with_mark(cluster.symbols) { clusters[i].role == cluster.role }
    }

    invariant every i, done in positions {
      if done < at { clusters[done].role == role_among(plain, positions, i) }
    }

    first = clusters[at].symbols.first() else continue
    role = bracket_role(first) else continue

    // A blank mark's role doesn't count. Since any other ends the searches from its neighbors, no
    // cluster is passed over more than twice.
    if catalog.is_blank_in_split(clusters[at].symbols) { continue }
    if first == '’' and is_between_latin(catalog, clusters, at) { continue }
    clusters[at].role = role
  }

  clusters
}

// With the marks paired, adding or removing blank clusters still changes no other's provider.
pub proof fn blanks_change_no_other(
  catalog: Catalog<TextClass>,
  a: List<Cluster<TextClass>>,
  b: List<Cluster<TextClass>>,
) {
  require identical(blanks.leave_out(catalog, a), blanks.leave_out(catalog, b))

  spec paired_a = as_brackets(catalog, a)
  spec paired_b = as_brackets(catalog, b)
  claim blanks.nonblank_providers(
    catalog,
    paired_a,
    runs.providers_of(fallback.split(catalog, paired_a).runs),
  )
    == blanks.nonblank_providers(
      catalog,
      paired_b,
      runs.providers_of(fallback.split(catalog, paired_b).runs),
    )

  same_positions(catalog, a, paired_a, a.size)
  same_positions(catalog, b, paired_b, b.size)

  // The clusters that aren't blank get the same roles in both, so the rule for `split` applies.
  prove identical(blanks.leave_out(catalog, paired_a), blanks.leave_out(catalog, paired_b))
  fallback.blanks_change_no_other(catalog, paired_a, paired_b)
}

fn bracket_role(symbol: Symbol) -> Role? {
  match symbol {
    '“' => :open('“')
    '”' => :close('“')
    '‘' => :open('‘')
    '’' => :close('‘')
    else => none
  }
}

// Blank clusters are passed over, or adding a soft hyphen to "it’s" could change other providers.
fn is_between_latin(catalog: Catalog<TextClass>, clusters: [Cluster<TextClass>], at: Size) -> Bool {
  spec positions = blanks.nonblank_positions(catalog, clusters, clusters.size)
  claim every i, other in positions {
    if other == at {
      result == (is_latin(clusters, positions, i - 1) and is_latin(clusters, positions, i + 1))
    }
  }

  clusters[..at].last_where(other => not catalog.is_blank_in_split(other.symbols)) is some(before)
    and before.class == :script(:latin)
    and clusters[at + 1..].first_where(other => not catalog.is_blank_in_split(other.symbols))
      is some(after)
    and after.class == :script(:latin)
}

// The claims are written in terms of these definitions.

pub spec fn starts_with_mark(symbols: [Symbol]) -> Bool {
  symbols.first() is some(first) and first is 0x2018 | 0x2019 | 0x201c | 0x201d
}

// The role of the cluster at `positions[i]`, in the sequence of just those at `positions`.
spec fn role_among(clusters: [Cluster<TextClass>], positions: [Int], i: Int) -> Role {
  cluster = clusters[positions[i]]
  is_in_word = is_latin(clusters, positions, i - 1) and is_latin(clusters, positions, i + 1)
  match cluster.symbols.first() {
    some(0x201c) => :open(0x201c)
    some(0x201d) => :close(0x201c)
    some(0x2018) => :open(0x2018)
    some(0x2019) if not is_in_word => :close(0x2018)
    else => cluster.role
  }
}

spec fn is_latin(clusters: [Cluster<TextClass>], positions: [Int], i: Int) -> Bool {
  0 <= i < positions.size and clusters[positions[i]].class == :script(:latin)
}

spec fn differ_only_in_roles(a: [Cluster<TextClass>], b: [Cluster<TextClass>]) -> Bool {
  a.size == b.size and every at in 0..a.size {
    a[at].symbols == b[at].symbols and a[at].class == b[at].class
  }
}

proof fn same_positions(
  catalog: Catalog<TextClass>,
  a: [Cluster<TextClass>],
  b: [Cluster<TextClass>],
  end: Int,
) {
  require differ_only_in_roles(a, b), 0 <= end <= a.size
  claim blanks.nonblank_positions(catalog, a, end) == blanks.nonblank_positions(catalog, b, end)

  if end > 0 { same_positions(catalog, a, b, end - 1) }
}
