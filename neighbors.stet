// Finds the providers of the strong clusters that surround a position.

import ./catalog { ProviderId }

// For each position, the nearest provider on either side, counting the one at the position itself.
pub data Neighbors { before: List<ProviderId?>, after: List<ProviderId?> }

// `anchors` has none for each cluster that should be passed over.
pub fn Neighbors.of(anchors: [ProviderId?]) -> Neighbors {
  claim result.before.size == anchors.size and result.after.size == anchors.size
  claim every at in 0..anchors.size { result.before[at] == last_up_to(anchors, at) }
  claim every at in 0..anchors.size { result.after[at] == first_from(anchors, at) }

  var before = copy anchors, after = copy anchors
  for at in 1..anchors.size {
    if before[at] is none { before[at] = before[at - 1] }
  }

  for at in reverse 1..anchors.size {
    invariant every i in 0..anchors.size {
      after[i]
        == if anchors[i] is none and at <= i + 1 < anchors.size { after[i + 1] } else { anchors[i] }
    }

    if after[at - 1] is none { after[at - 1] = after[at] }
  }

  Neighbors { before, after }
}

// The claims are written in terms of these definitions.

pub spec fn last_up_to(anchors: [ProviderId?], at: Int) -> ProviderId? {
  if not (0 <= at < anchors.size) { return none }
  anchors[at] else last_up_to(anchors, at - 1)
}

pub spec fn first_from(anchors: [ProviderId?], at: Int) -> ProviderId? {
  if not (0 <= at < anchors.size) { return none }
  anchors[at] else first_from(anchors, at + 1)
}
