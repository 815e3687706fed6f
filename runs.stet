// Groups neighboring clusters that have the same provider.

import ./catalog { ProviderId }

// A run is `clusters[start..end]`. It counts clusters and not symbols, so it can't split one. Its
// provider is none if nobody covers its clusters.
pub data Run { start: Size, end: Size, provider: ProviderId? }

// `chosen` has each cluster's provider.
pub fn group(chosen: [ProviderId?]) -> List<Run> {
  claim cover_exactly(result, chosen.size)
  claim neighbors_differ(result)
  claim agree(result, chosen)
  claim providers_of(result) == chosen

  var runs = List<Run>()
  for at, provider in chosen {
    invariant providers_of(runs) == chosen[..at]

    if edit runs.last() is some(run) and run.provider == provider {
      run.end = at + 1
    } else {
      runs.push(Run { start: at, end: at + 1, provider })
    }
  }

  runs
}

// The runs go from 0 to `size`, each starts where the last one ended, and none is empty.
pub spec fn cover_exactly(runs: [Run], size: Int) -> Bool {
  if runs.size == 0 { return size == 0 }
  runs[0].start == 0
    and runs[runs.size - 1].end == size
    and (every run in runs { run.start < run.end <= size })
    and every i in 1..runs.size { runs[i].start == runs[i - 1].end }
}

pub spec fn neighbors_differ(runs: [Run]) -> Bool {
  every i in 1..runs.size { runs[i].provider != runs[i - 1].provider }
}

pub spec fn agree(runs: [Run], chosen: [ProviderId?]) -> Bool {
  every run in runs {
    run.end <= chosen.size and every at in run.start..run.end { chosen[at] == run.provider }
  }
}

// Each cluster's provider, as a caller would read it from the runs.
pub spec fn providers_of(runs: [Run]) -> [ProviderId?] {
  runs.flat_map(run => range_list(run.start, run.end).map(_ => run.provider))
}
