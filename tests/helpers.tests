// What the tests in this folder share.

import fallback { Catalog, Provider, Range, Split, Symbol }
import fallback/text { TextClass, ignorable, optional, split_text }

pub fn range(first: Symbol, last: Symbol) -> Range { Range { first, last } }

pub fn only(symbol: Symbol) -> Range { range(symbol, symbol) }

// Each cluster's provider.
pub fn given(found: Split) -> List<Size?> {
  found.runs.flat_map(run => List.filled(run.end - run.start, run.provider))
}

// Splits the text, and writes each run as its provider's name and then its text, with ? for no
// provider. The byte offset of each grapheme that's uncovered or approximate comes after the runs.
pub fn shown(text: Str, catalog: Catalog<TextClass>, pair_quotes: Bool = false) -> Text {
  split = split_text(catalog, text, pair_quotes)
  var out = ""
  for run in split.runs {
    out.add("{if run.provider is some(id) { catalog.name(id) } else { "?" }}<{run.text}>")
  }

  for grapheme in split.uncovered { out.add(" uncovered {grapheme.start}") }
  for grapheme in split.approximate { out.add(" approximate {grapheme.start}") }
  out
}

// The same, with quotation marks paired.
pub fn paired(text: Str, catalog: Catalog<TextClass>) -> Text {
  shown(text, catalog, pair_quotes: true)
}

// Fonts for several scripts, with both ready-made sets.
pub fn four_fonts(last_resort: [Text] = ["Serif"]) -> Catalog<TextClass> {
  ascii = range(0x20, 0x7e)
  providers = [
    Provider { name: "Serif", ranges: [ascii] },
    Provider { name: "Mincho", ranges: [ascii, range(0xf3a, 0xf3b), range(0x3000, 0xffef)] },
    Provider { name: "Naskh", ranges: [range(0x600, 0x6ff)] },
    Provider { name: "Steppe", ranges: [only(0x20), range(0xf00, 0x18af)] },
  ]

  var preferences = Map<TextClass, List<Text>>()
  preferences[:script(:han)] = ["Mincho"]
  preferences[:script(:arabic)] = ["Naskh"]
  preferences[:script(:tibetan)] = ["Steppe"]
  preferences[:script(:mongolian)] = ["Steppe"]
  Catalog.new(providers, preferences, last_resort, ignorable, optional)
}
