// Makes brackets of the quotation marks “ ” and ‘ ’, for callers who want them paired.

import ./catalog { Catalog }
import ./classify { TextClass }
import ./cluster { Cluster, Role }
import ./coverage { Symbol }

// Returns the clusters with a bracket's role for each of those marks that isn't an apostrophe.
pub fn as_brackets(
  catalog: Catalog<TextClass>,
  take clusters: List<Cluster<TextClass>>,
) -> List<Cluster<TextClass>> {
  for at in 0..clusters.size {
    first = clusters[at].symbols.first() else continue
    role = bracket_role(first) else continue

    // A blank mark's role doesn't count. Since any other ends the searches from its neighbors, no
    // cluster is passed over more than twice.
    if catalog.ignores_all(clusters[at].symbols) { continue }
    if first == '’' and is_between_latin(catalog, clusters, at) { continue }
    clusters[at].role = role
  }

  clusters
}

fn bracket_role(symbol: Symbol) -> Role? {
  match symbol {
    '“' => :open('“')
    '”' => :close('“')
    '‘' => :open('‘')
    '’' => :close('‘')
    else => none
  }
}

// Blank clusters are passed over, or adding a soft hyphen to "it’s" could change other providers.
fn is_between_latin(catalog: Catalog<TextClass>, clusters: [Cluster<TextClass>], at: Size) -> Bool {
  clusters[..at].last_where(other => not catalog.ignores_all(other.symbols)) is some(before)
    and before.class == :script(:latin)
    and clusters[at + 1..].first_where(other => not catalog.ignores_all(other.symbols))
      is some(after)
    and after.class == :script(:latin)
}
