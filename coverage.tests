test "a range includes both of its ends" {
  coverage = Coverage.of([Range { first: 3, last: 5 }])
  expect [2, 3, 5, 6].map(n => coverage.has(u32(n))) == [false, true, true, false]
}

test "ranges that overlap, touch or nest are merged" {
  coverage = Coverage.of([
    Range { first: 20, last: 30 },
    Range { first: 6, last: 9 },
    Range { first: 22, last: 23 },
    Range { first: 0, last: 5 },
    Range { first: 8, last: 12 },
  ])

  expect coverage.ranges == [Range { first: 0, last: 12 }, Range { first: 20, last: 30 }]
}

test "the largest symbol can be covered twice" {
  top = Range { first: u32.max_value(), last: u32.max_value() }
  coverage = Coverage.of([top, top])
  expect coverage.has(u32.max_value()) and not coverage.has(0)
}

test "a symbol is covered exactly if some range has it" (ends: List<(u8, u8)>) {
  ranges = ends.map(((a, b)) => Range { first: min(a, b), last: max(a, b) })
  coverage = Coverage.of(ranges)
  for n in 0..=256 {
    expect coverage.has(u32(n)) == ranges.any(range => range.first <= n <= range.last)
  }
}
