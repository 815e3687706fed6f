// Splits Unicode text. The symbols are code points, the clusters are graphemes, and the classes are
// scripts and emoji.
//
// Fonts often leave out line breaks, joiners and variation selectors, so give the catalog the sets
// `ignorable` and `optional`. Without them, every code point has to be covered.

pub module

import ./classify
import ./fallback { Catalog, ProviderId, Range, Run, Symbol }
import ./graphemes { code_points, grapheme_at }
import ./quotes

pub type TextClass = classify.TextClass

// The code points that pick a variant of the character before them, for `Catalog.new`.
pub const optional: List<Range> = [
  Range { first: 0x180b, last: 0x180d },    // Mongolian variation selectors 1 to 3.
  Range { first: 0x180f, last: 0x180f },    // Mongolian variation selector 4.
  Range { first: 0xfe00, last: 0xfe0d },    // Variation selectors 1 to 14.
  Range { first: 0xe0020, last: 0xe007f },  // Tags, which spell out some flags.
  Range { first: 0xe0100, last: 0xe01ef },  // Variation selectors 17 to 256.
]

// Tabs, line breaks and the rest of Unicode's default ignorable code points, for `Catalog.new`.
pub const ignorable: List<Range> = [
  Range { first: 0x0009, last: 0x000d },  // Tabs and line breaks.
  Range { first: 0x0085, last: 0x0085 },  // Next line.
  Range { first: 0x00ad, last: 0x00ad },  // Soft hyphen.
  Range { first: 0x034f, last: 0x034f },  // Combining grapheme joiner.
  Range { first: 0x061c, last: 0x061c },  // Arabic letter mark.
  Range { first: 0x115f, last: 0x1160 },  // Hangul fillers for parts of a syllable.
  Range { first: 0x17b4, last: 0x17b5 },  // Khmer inherent vowels.
  Range { first: 0x180e, last: 0x180e },  // Mongolian vowel separator.
  Range { first: 0x200b, last: 0x200f },  // Zero-width space, joiners and direction marks.
  Range { first: 0x2028, last: 0x202e },  // Line and paragraph separators, and direction controls.
  Range { first: 0x2060, last: 0x206f },  // Word joiner, invisible operators and more controls.
  Range { first: 0x3164, last: 0x3164 },  // Hangul filler.
  Range { first: 0xfe0e, last: 0xfe0f },  // The selectors for text and emoji.
  Range { first: 0xfeff, last: 0xfeff },  // Byte order mark.
  Range { first: 0xffa0, last: 0xffa0 },  // Halfwidth Hangul filler.
  Range { first: 0xfff0, last: 0xfff8 },  // Reserved.
  Range { first: 0x1bca0, last: 0x1bca3 },  // Shorthand controls.
  Range { first: 0x1d173, last: 0x1d17a },  // Musical controls.
  Range { first: 0xe0000, last: 0xe001f },  // Language tag, and reserved.
  Range { first: 0xe0080, last: 0xe00ff },  // Reserved.
  Range { first: 0xe01f0, last: 0xe0fff },  // Reserved.
]

// `start` is a byte offset in the whole text. The provider is none if nobody covers the run.
pub data TextRun { text: Str, start: Size, provider: ProviderId? }

// A character as a person sees it, and its byte offset in the whole text.
pub data Grapheme { text: Str, start: Size }

// The graphemes in `uncovered` are in `runs` too, so that the runs have no gaps. Those in
// `approximate` have a provider that lacks one of their optional code points.
pub data TextSplit {
  runs: List<TextRun>,
  uncovered: List<Grapheme>,
  approximate: List<Grapheme> = [],
}

// Gives each grapheme to a provider, and groups the graphemes into runs.
//
// `pair_quotes` treats “ ” and ‘ ’ as brackets, apart from a ’ between two Latin graphemes. Leave
// it off for a language that uses those marks differently, such as German.
pub fn split_text(catalog: Catalog<TextClass>, text: Str, pair_quotes: Bool = false) -> TextSplit {
  claim never panics
  claim terminates
  claim spell_out(result.runs, text)
  claim keep_graphemes_whole(result.runs, text)
  claim every i in 1..result.runs.size { result.runs[i].provider != result.runs[i - 1].provider }
  claim are_allowed(catalog, result.runs, text, pair_quotes)

  // Exactly the graphemes with no provider are reported, and nobody on their lists covers them.
  claim reports_exactly(result.uncovered, result.runs, text, (provider, _) => provider is none)
  claim every missing in result.uncovered {
    catalog.is_best_listed(none, classify.class_of(missing.text), code_points(missing.text))
  }

  // Exactly the graphemes that lose an optional code point are approximate.
  claim reports_exactly(
    result.approximate,
    result.runs,
    text,
    (provider, symbols) => catalog.loses_optional(provider, symbols),
  )

  // The runs are those of `split`, so its rules for neutral clusters and brackets hold here too.
  spec as_written =
    graphemes.clusters_of(text, graphemes.offsets_of(text), graphemes.symbols_of(text))
  claim if not pair_quotes and fallback.split(catalog, as_written) returns plain {
    are_in_bytes(result.runs, plain.runs, text, graphemes.offsets_of(text))
  }

  claim if pair_quotes
      and fallback.split(catalog, quotes.as_brackets(catalog, as_written)) returns plain {
    are_in_bytes(result.runs, plain.runs, text, graphemes.offsets_of(text))
  }

  // Grapheme i is the bytes from offsets[i] up to offsets[i + 1].
  offsets = graphemes.offsets_of(text)
  symbols = graphemes.symbols_of(text)
  var clusters = graphemes.clusters_of(text, offsets, symbols)
  if pair_quotes { clusters = quotes.as_brackets(catalog, clusters) }
  split = fallback.split(catalog, clusters)
  TextSplit {
    runs: runs_in_bytes(split.runs, text, offsets),
    uncovered: graphemes_at(split.uncovered, text, offsets),
    approximate: graphemes_at(split.approximate, text, offsets),
  }
}

fn runs_in_bytes(runs: [Run], text: Str, offsets: [Size]) -> List<TextRun> {
  claim are_in_bytes(result, runs, text, offsets)

  // This is a step for `split_text`, which has to carry facts about positions over to offsets.
  claim if graphemes.divide(offsets, text) {
    every n, run in runs {
      every i in 0..offsets.size - 1 {
        result[n].includes(offsets[i]) == (run.start <= i < run.end)
      }
    }
  }

  var found = List<TextRun>()
  for run in runs {
    start = offsets[run.start]
    found.push(TextRun { text: text[start..offsets[run.end]], start, provider: run.provider })
  }

  found
}

fn graphemes_at(positions: [Size], text: Str, offsets: [Size]) -> List<Grapheme> {
  claim result.size == positions.size
  claim every i, at in positions {
    result[i].start == offsets[at] and result[i].text == grapheme_at(text, offsets, at)
  }

  // This is a step for `split_text`, which has to carry facts about positions over to offsets.
  claim if graphemes.divide(offsets, text) {
    every i in 0..offsets.size - 1 {
      positions.has(i) == any entry in result { entry.start == offsets[i] }
    }
  }

  var found = List<Grapheme>()
  for at in positions {
    found.push(Grapheme { text: text[offsets[at]..offsets[at + 1]], start: offsets[at] })
  }

  found
}

// The claims are written in terms of these definitions.

// Each run is the text at its offset, none is empty, and they leave no gap and don't overlap.
spec fn spell_out(runs: [TextRun], text: Str) -> Bool {
  if runs.size == 0 { return text.size == 0 }
  runs[0].start == 0
    and runs[runs.size - 1].end() == text.size
    and (every run in runs {
      run.start < run.end() <= text.size and run.text.bytes == text.bytes[run.start..run.end()]
    })
    and every i in 1..runs.size { runs[i].start == runs[i - 1].end() }
}

spec fn keep_graphemes_whole(runs: [TextRun], text: Str) -> Bool {
  every run in runs { graphemes.offsets_of(text).has(run.start) }
}

// The report has exactly the graphemes that belong in it, given their providers and code points, in
// order and once each.
spec fn reports_exactly(
  report: [Grapheme],
  runs: [TextRun],
  text: Str,
  belongs: pure fn(ProviderId?, [Symbol]) -> Bool,
) -> Bool {
  offsets = graphemes.offsets_of(text)
  are_in_order = every i in 1..report.size { report[i - 1].start < report[i].start }
  are_graphemes = every entry in report {
    any i in 0..offsets.size - 1 {
      entry.start == offsets[i] and entry.text == grapheme_at(text, offsets, i)
    }
  }

  are_in_order and are_graphemes and every run in runs {
    every i in 0..offsets.size - 1 {
      if run.includes(offsets[i]) {
        belongs(run.provider, code_points(grapheme_at(text, offsets, i)))
          == any entry in report { entry.start == offsets[i] }
      }
    }
  }
}

// Each grapheme is allowed the provider of its run.
spec fn are_allowed(
  catalog: Catalog<TextClass>,
  runs: [TextRun],
  text: Str,
  pair_quotes: Bool,
) -> Bool {
  offsets = graphemes.offsets_of(text)
  every run in runs {
    every i in 0..offsets.size - 1 {
      if run.includes(offsets[i]) {
        is_allowed(catalog, grapheme_at(text, offsets, i), run.provider, pair_quotes)
      }
    }
  }
}

// The provider has all of the grapheme's code points that aren't ignorable or optional. It's the
// best on the list if the grapheme is an emoji or has a script, unless it's a bracket or is blank.
spec fn is_allowed(
  catalog: Catalog<TextClass>,
  grapheme: Str,
  choice: ProviderId?,
  pair_quotes: Bool,
) -> Bool {
  symbols = code_points(grapheme)
  class = classify.class_of(grapheme)
  first = symbols.first() else return false
  is_bracket = classify.is_bracket(first) or (pair_quotes and quotes.starts_with_mark(symbols))
  if choice is some(provider)
      and (class == :script(:common) or is_bracket or catalog.is_blank(symbols)) {
    catalog.suits(provider, symbols, :approximate)
  } else {
    catalog.is_best_listed(choice, class, symbols)
  }
}

spec fn are_in_bytes(found: [TextRun], runs: [Run], text: Str, offsets: [Size]) -> Bool {
  found.size == runs.size and every i, run in runs {
    found[i].provider == run.provider
      and found[i].start == offsets[run.start]
      and found[i].end() == offsets[run.end]
      and found[i].text.bytes == text.bytes[offsets[run.start]..offsets[run.end]]
  }
}

spec fn TextRun.end(self) -> Int { @start + @text.size }

spec fn TextRun.includes(self, offset: Int) -> Bool { @start <= offset < @end() }
