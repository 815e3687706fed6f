fn cluster_of(byte: u8) -> Cluster<Int> {
  role: Role = match byte {
    '(' | '[' => :open(byte)
    ')' => :close('(')
    ']' => :close('[')
    else => :strong
  }

  Cluster { symbols: [], class: 0, role }
}

fn pairs_in(text: Str) -> List<(Int, Int)> {
  var pairs = List<(Int, Int)>()
  clusters = text.bytes.map(byte => cluster_of(byte))
  var borrowed = List<read Cluster<Int>>()
  for cluster in clusters { borrowed.push(cluster) }
  for at, partner in partners(borrowed) {
    if partner is some(closer) and closer > at { pairs.push((at, closer)) }
  }

  pairs
}

// These are the examples that Unicode gives for BD16, with [] in place of its braces.
test "brackets pair as they do in Unicode's bidirectional algorithm" {
  expect pairs_in("a)b(c") == []
  expect pairs_in("a(b]c") == []
  expect pairs_in("a(b)c") == [(1, 3)]
  expect pairs_in("a(b[c)d]") == [(1, 5)]
  expect pairs_in("a(b]c)d") == [(1, 5)]
  expect pairs_in("a(b)c)d") == [(1, 3)]
  expect pairs_in("a(b(c)d") == [(3, 5)]
  expect pairs_in("a(b(c)d)") == [(1, 7), (3, 5)]
  expect pairs_in("a(b[c]d)") == [(1, 7), (3, 5)]
}

// At this depth, searching the open brackets for each stray one would run out of time.
test "depth has no limit, and stray closing brackets don't disturb it" {
  depth = 200_000
  pairs = pairs_in("(".repeat(depth) + "]".repeat(depth) + ")".repeat(depth))
  expect pairs == List.filled_by(depth, at => (at, 3 * depth - 1 - at))
}
