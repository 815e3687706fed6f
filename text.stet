// Splits Unicode text. The symbols are code points, the clusters are graphemes, and the classes are
// scripts and emoji.
//
// Every code point has to be covered, even a line break, a joiner or a variation selector. Fonts
// often leave those out of their tables, so add them to a font's ranges.

pub module

import ./classify
import ./fallback { Catalog, ProviderId }
import ./graphemes

pub type TextClass = classify.TextClass

// `start` is a byte offset in the whole text. The provider is none if nobody covers the run.
pub data TextRun { text: Str, start: Size, provider: ProviderId? }

// A character as a person sees it, and its byte offset in the whole text.
pub data Grapheme { text: Str, start: Size }

// The graphemes in `uncovered` are in `runs` too, so that the runs have no gaps.
pub data TextSplit { runs: List<TextRun>, uncovered: List<Grapheme> }

// Gives each grapheme to a provider, and groups the graphemes into runs.
pub fn split_text(catalog: Catalog<TextClass>, text: Str) -> TextSplit {
  claim never panics
  claim terminates

  offsets = graphemes.offsets_of(text)
  symbols = graphemes.symbols_of(text)
  clusters = graphemes.clusters_of(text, offsets, symbols)

  split = fallback.split(catalog, clusters)
  var runs = List<TextRun>(), uncovered = List<Grapheme>()
  for run in split.runs {
    start = offsets[run.start]
    runs.push(TextRun { text: text[start..offsets[run.end]], start, provider: run.provider })
  }

  for at in split.uncovered {
    uncovered.push(Grapheme { text: text[offsets[at]..offsets[at + 1]], start: offsets[at] })
  }

  TextSplit { runs, uncovered }
}
