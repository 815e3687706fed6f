// Chooses each cluster's provider.

import ./catalog { Catalog, ProviderId }
import ./cluster { Cluster }
import ./neighbors { Neighbors }

// Returns each cluster's provider, or none for one that nobody covers.
pub fn choose<Class: Key + Owned>(
  catalog: Catalog<Class>,
  clusters: [Cluster<Class>],
) -> List<ProviderId?> {
  claim result.size == clusters.size
  claim every at, cluster in clusters { is_allowed(catalog, cluster, result[at]) }
  claim every at in 1..clusters.size { stays(catalog, clusters[at], result[at], result[at - 1]) }

  var chosen = clusters.map(cluster => choose_if_strong(catalog, cluster))
  nearest = Neighbors.of(chosen)
  for at, cluster in clusters {
    invariant chosen.size == clusters.size
    invariant every i in 0..clusters.size {
      if i < at or clusters[i].role is :strong { is_allowed(catalog, clusters[i], chosen[i]) }
    }

    invariant every i in 1..at { stays(catalog, clusters[i], chosen[i], chosen[i - 1]) }

    if cluster.role is :strong { continue }
    previous = if at > 0 { chosen[at - 1] } else { none }

    // Joining the text that follows may save a run, and going back to earlier text never does.
    chosen[at] =
      choose_for_neutral(catalog, cluster, [previous, nearest.after[at], nearest.before[at]])
  }

  chosen
}

fn choose_if_strong<Class: Key + Owned>(
  catalog: Catalog<Class>,
  cluster: Cluster<Class>,
) -> ProviderId? {
  if cluster.role is :strong { catalog.first_choice(cluster.class, cluster.symbols) } else { none }
}

// Tries the neighbors' providers in order, and then the cluster's own list.
fn choose_for_neutral<Class: Key + Owned>(
  catalog: Catalog<Class>,
  cluster: Cluster<Class>,
  offers: [ProviderId?],
) -> ProviderId? {
  for offer in offers {
    if offer is some(provider) and catalog.covers(provider, cluster.symbols) { return provider }
  }

  catalog.first_choice(cluster.class, cluster.symbols)
}

// The claims are written in terms of these definitions.

// A strong cluster has its first choice. Any other has a provider that covers it, or has none
// because none that it prefers does.
pub spec fn is_allowed<Class: Key + Owned>(
  catalog: Catalog<Class>,
  cluster: Cluster<Class>,
  choice: ProviderId?,
) -> Bool {
  if cluster.role is not :strong and choice is some(provider) {
    catalog.includes_all(provider, cluster.symbols)
  } else {
    catalog.is_first_choice(choice, cluster.class, cluster.symbols)
  }
}

// A neutral cluster has the provider of the cluster before it, if that covers it.
pub spec fn stays<Class: Key + Owned>(
  catalog: Catalog<Class>,
  cluster: Cluster<Class>,
  choice: ProviderId?,
  previous: ProviderId?,
) -> Bool {
  if cluster.role is :neutral
      and previous is some(provider)
      and catalog.includes_all(provider, cluster.symbols) {
    choice == previous
  } else {
    true
  }
}
