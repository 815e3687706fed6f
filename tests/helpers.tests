// What the tests in this folder share.

import fallback { Catalog, Range, Split, Symbol }
import fallback/text { TextClass, split_text }

pub fn range(first: Symbol, last: Symbol) -> Range { Range { first, last } }

pub fn only(symbol: Symbol) -> Range { range(symbol, symbol) }

// Each cluster's provider.
pub fn given(found: Split) -> List<Size?> {
  found.runs.flat_map(run => List.filled(run.end - run.start, run.provider))
}

// Splits the text, and writes each run as its provider's name and then its text, with ? for no
// provider. The byte offset of each grapheme that's uncovered or approximate comes after the runs.
pub fn shown(text: Str, catalog: Catalog<TextClass>, pair_quotes: Bool = false) -> Text {
  split = split_text(catalog, text, pair_quotes)
  var out = ""
  for run in split.runs {
    out.add("{if run.provider is some(id) { catalog.name(id) } else { "?" }}<{run.text}>")
  }

  for grapheme in split.uncovered { out.add(" uncovered {grapheme.start}") }
  for grapheme in split.approximate { out.add(" approximate {grapheme.start}") }
  out
}

// The same, with quotation marks paired.
pub fn paired(text: Str, catalog: Catalog<TextClass>) -> Text {
  shown(text, catalog, pair_quotes: true)
}
