// Turns text into clusters, one for each grapheme.

import unicode
import ./classify { TextClass }
import ./cluster { Cluster }
import ./coverage { Symbol }

// Grapheme i is the bytes from result[i] up to result[i + 1].
pub fn offsets_of(text: Str) -> List<Size> {
  claim never panics
  claim terminates
  claim divide(result, text)
  claim every i in 1..result.size {
    result[i] - result[i - 1] == unicode.first_graphemes(text[result[i - 1]..], 1).size
  }

  // `unicode.graphemes` would do too, but it can't be proved to reach the end of the text.
  var offsets: List<Size> = [0], at = 0
  while at < text.size {
    at += unicode.first_graphemes(text[at..], 1).size
    offsets.push(at)
  }

  offsets
}

pub fn symbols_of(text: Str) -> List<Symbol> {
  claim result == code_points(text)

  var symbols = List<Symbol>()
  for c in text.chars { symbols.push(classify.symbol_of(c)) }
  symbols
}

// The clusters borrow their symbols from `symbols`.
pub fn clusters_of(text: Str, offsets: [Size], symbols: [Symbol]) -> List<Cluster<TextClass>> {
  spec are_of_text = divide(offsets, text) and symbols == code_points(text)
  claim if are_of_text { result.size == offsets.size - 1 }
  claim if are_of_text {
    every i, cluster in result { describes(cluster, grapheme_at(text, offsets, i)) }
  }

  var clusters = List<Cluster<TextClass>>(), next_symbol = 0
  clusters.reserve(offsets.size - 1)
  for i in 0..offsets.size - 1 {
    invariant clusters.size == i
    invariant 0 <= next_symbol <= symbols.size
    invariant if are_of_text { symbols[next_symbol..] == code_points(text[offsets[i]..]) }

    grapheme = text[offsets[i]..offsets[i + 1]]
    proof code_points_split(text[offsets[i]..], grapheme, text[offsets[i + 1]..])
    own = symbols[next_symbol..next_symbol + grapheme.char_count()]
    class = classify.class_of(grapheme)
    clusters.push(Cluster { symbols: own, class, role: classify.role_of(own[0], class) })
    next_symbol += own.size
  }

  clusters
}

// The claims are written in terms of these definitions.

// The offsets rise from the start of the text to its end, and none is inside a code point.
pub spec fn divide(offsets: [Size], text: Str) -> Bool {
  offsets.size > 0
    and offsets[0] == 0
    and offsets[offsets.size - 1] == text.size
    and (every offset in offsets { offset <= text.size and text.is_boundary(offset) })
    and every i in 0..offsets.size {
      every j in 0..i { offsets[j] < offsets[i] }
    }
}

pub spec fn grapheme_at(text: Str, offsets: [Size], i: Int) -> Str {
  text[offsets[i]..offsets[i + 1]]
}

pub spec fn code_points(text: Str) -> [Symbol] { text.chars.remaining().map(c => u32(c)) }

// The cluster has the grapheme's code points and class, and the role that the first of them gives
// it.
pub spec fn describes(cluster: Cluster<TextClass>, grapheme: Str) -> Bool {
  cluster.symbols == code_points(grapheme)
    and cluster.class == classify.class_of(grapheme)
    and cluster.symbols.first() is some(first)
    and cluster.role == classify.role_of(first, cluster.class)
}

proof fn code_points_split(whole: Str, front: Str, back: Str) {
  require whole.bytes == front.bytes + back.bytes
  claim code_points(whole) == code_points(front) + code_points(back)
  claim code_points(front).size == front.char_count()
}
