// The set of symbols that one provider covers.

// A symbol is any number that the caller chooses. For text, it's usually a code point.
pub type Symbol = u32

// The symbols from `first` to `last`, including both.
pub data Range { first: Symbol, last: Symbol }

// The ranges are in order and apart, so that a binary search can find a symbol.
pub type Coverage { ranges: List<Range> }
  claim are_in_order(@ranges)

// The ranges may be in any order, and may overlap.
pub fn Coverage.of(ranges: [Range]) -> Coverage {
  require every range in ranges { range.first <= range.last }
  claim every symbol: Symbol { result.includes(symbol) == is_in(ranges, symbol) }

  sorted = ranges.sorted_by(range => range.first)
  var merged = List<Range>()
  for at, range in sorted {
    invariant every symbol: Symbol { is_in(merged, symbol) == is_in(sorted[..at], symbol) }
    invariant merged.is_empty()
      or at == sorted.size
      or merged[merged.size - 1].first <= sorted[at].first

    if edit merged.last() is some(previous) and Int(range.first) <= Int(previous.last) + 1 {
      previous.last = max(previous.last, range.last)
    } else {
      merged.push(range)
    }
  }

  Coverage { ranges: merged }
}

pub fn Coverage.is_empty(self) -> Bool { @ranges.is_empty() }

pub fn Coverage.has(self, symbol: Symbol) -> Bool {
  claim result == @includes(symbol)

  at = @ranges.partition_point(range => range.last < symbol)
  at < @ranges.size and @ranges[at].first <= symbol
}

// The claims are written in terms of these definitions.

pub spec fn Coverage.includes(self, symbol: Symbol) -> Bool { is_in(@ranges, symbol) }

pub spec fn is_in(ranges: [Range], symbol: Symbol) -> Bool {
  any range in ranges { range.first <= symbol <= range.last }
}

spec fn are_in_order(ranges: [Range]) -> Bool {
  (every range in ranges { range.first <= range.last }) and every i in 0..ranges.size {
    every j in 0..i { ranges[j].last < ranges[i].first }
  }
}
