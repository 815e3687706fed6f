// Compares `split_text` with the slow model, for random fonts and lists. The text is made of
// graphemes that were classified by hand, so the answer owes nothing to the package's own tables.

import fallback { Catalog, Provider, Range, Role, Symbol }
import random
import unicode
import fallback/text { Grapheme, TextClass, TextRun, ignorable, optional, split_text }
import ./model { Piece, World, catalog_of }

// `as_quote` is the role that `pair_quotes` gives it, unless it's an apostrophe.
data Sample {
  text: Text,
  class: TextClass = :script(:common),
  role: Role = :strong,
  as_quote: Role? = none,
}

// These stay apart in any order. In many, the first code point alone, or the last, would give
// another class or role, or be covered by other fonts.
const samples: List<Sample> = [
  Sample { text: "a", class: :script(:latin) },
  Sample { text: "a\u{301}", class: :script(:latin) },
  Sample { text: "a\u{fe0f}", class: :script(:latin) },
  Sample { text: "東", class: :script(:han) },
  Sample { text: "東\u{e0100}", class: :script(:han) },
  Sample { text: "\u{61c}", class: :script(:arabic) },
  Sample { text: "ひ", class: :script(:hiragana) },
  Sample { text: "ب", class: :script(:arabic) },
  Sample { text: "\u{600}1", class: :script(:arabic) },
  Sample { text: "\u{600})", class: :script(:arabic) },
  Sample { text: " \u{93f}", class: :script(:devanagari) },
  Sample { text: "\u{e000}", class: :script(:unknown) },
  Sample { text: "\u{10ffff}", class: :script(:unknown) },
  Sample { text: "👩", class: :emoji },
  Sample { text: "👩\u{200d}🔬", class: :emoji },
  Sample { text: "👁\u{200d}🗨", class: :emoji },
  Sample { text: "🇯🇵", class: :emoji },
  Sample { text: "1\u{fe0f}\u{20e3}", class: :emoji },
  Sample { text: " ", role: :neutral },
  Sample { text: " \u{301}", role: :neutral },
  Sample { text: "1", role: :neutral },
  Sample { text: "\r\n", role: :neutral },
  Sample { text: "\u{200b}", role: :neutral },
  Sample { text: "1\u{fe00}", role: :neutral },
  Sample { text: "«", role: :neutral },
  Sample { text: "»", role: :neutral },
  Sample { text: "⌚\u{fe0e}", role: :neutral },
  Sample { text: "👁\u{fe0e}\u{200d}🗨", role: :neutral },
  Sample { text: "(", role: :open('(') },
  Sample { text: "(\u{301}", role: :open('(') },
  Sample { text: "(\u{93f}", class: :script(:devanagari), role: :open('(') },
  Sample { text: ")", role: :close('(') },
  Sample { text: ")\u{fe0f}", role: :close('(') },
  Sample { text: "\u{3008}", role: :open(0x3008) },
  Sample { text: "\u{3008}\u{fe00}", role: :open(0x3008) },
  Sample { text: "\u{3009}", role: :close(0x3008) },
  Sample { text: "\u{300a}", role: :open(0x300a) },
  Sample { text: "\u{300b}", role: :close(0x300a) },
]

// Quotation marks, and the graphemes that decide what a ’ is. Those that have to meet are repeated.
const quoting: List<Sample> = [
  Sample { text: "“", role: :neutral, as_quote: :open(1) },
  Sample { text: "“\u{93f}", class: :script(:devanagari), as_quote: :open(1) },
  Sample { text: "”", role: :neutral, as_quote: :close(1) },
  Sample { text: "”\u{fe00}", role: :neutral, as_quote: :close(1) },
  Sample { text: "‘", role: :neutral, as_quote: :open(2) },
  Sample { text: "‘\u{301}", role: :neutral, as_quote: :open(2) },
  Sample { text: "’", role: :neutral, as_quote: :close(2) },
  Sample { text: "’", role: :neutral, as_quote: :close(2) },
  Sample { text: "’\u{93f}", class: :script(:devanagari), as_quote: :close(2) },
  Sample { text: "\u{600}’", class: :script(:arabic) },
  Sample { text: "„", role: :neutral },
  Sample { text: "a", class: :script(:latin) },
  Sample { text: "a", class: :script(:latin) },
  Sample { text: "a\u{301}", class: :script(:latin) },
  Sample { text: "ª", class: :script(:latin) },
  Sample { text: "\u{200b}", role: :neutral },
]

// The classes that have lists. Han has only the last resorts.
const classes: List<TextClass> = [
  :emoji,
  :script(:arabic),
  :script(:common),
  :script(:devanagari),
  :script(:hiragana),
  :script(:latin),
  :script(:unknown),
]

const font_count = 4

test "split_text agrees with the model, with and without the ready-made sets" {
  for seed in 0..10_000 {
    var rng = random.new(u64(seed))
    picked = List.filled_by(rng.below(20), _ => samples[rng.below(samples.size)])
    world = random_world(edit rng, picked)
    graphemes = picked.map(sample => sample.text)
    compare(seed, world, graphemes)
    compare(seed, World { ..world, ignorable, optional }, graphemes)
  }
}

test "split_text agrees with the model on quotations, with and without `pair_quotes`" {
  for seed in 0..10_000 {
    var rng = random.new(u64(seed))
    picked = random_quotations(edit rng)
    bare = random_world(edit rng, picked)
    world = if seed % 2 == 0 { bare } else { World { ..bare, ignorable, optional } }
    graphemes = picked.map(sample => sample.text)
    compare(seed, world, graphemes)
    compare(seed, with_quotes_paired(world, picked), graphemes, pair_quotes: true)
  }
}

// This doesn't use the model's answers, so it can find a fault in README.md's rules themselves.
test "with `pair_quotes`, removing blank graphemes doesn't change the provider of any other" {
  for seed in 0..10_000 {
    var rng = random.new(u64(seed))
    picked = random_quotations(edit rng)
    world = World { ..random_world(edit rng, picked), ignorable, optional }
    catalog = catalog_of(world, classes)
    given = providers_in(catalog, picked.map(sample => sample.text).join(""))
    var shorter = "", expected = List<Size?>()
    for at, sample in picked {
      if world.is_blank(at) { continue }
      shorter.add(sample.text)
      expected.push(given[at])
    }

    expect (seed, providers_in(catalog, shorter)) == (seed, expected)
  }
}

fn providers_in(catalog: Catalog<TextClass>, text: Str) -> List<Size?> {
  runs = split_text(catalog, text, pair_quotes: true).runs
  runs.flat_map(run => List.filled(unicode.grapheme_count(run.text), run.provider))
}

fn with_quotes_paired(take world: World, picked: [Sample]) -> World {
  for at, sample in picked {
    role = sample.as_quote else continue
    sides = [world.last_not_blank(at), world.next_not_blank(at)]
    is_in_word = sides.all(side => side is some(i) and picked[i].class == :script(:latin))
    if not (sample.text.starts_with("’") and is_in_word) { world.pieces[at].role = role }
  }

  world
}

fn compare(seed: Int, world: World, graphemes: [Text], pair_quotes: Bool = false) {
  text = graphemes.join("")
  actual = split_text(catalog_of(world, classes), text, pair_quotes)
  expected = world.expected()
  expect (seed, actual.runs.size) == (seed, expected.runs.size)
  for i, run in expected.runs {
    own = graphemes[run.start..run.end].join("")
    start = graphemes[..run.start].join("").size
    expect (seed, actual.runs[i]) == (seed, TextRun { text: own, start, provider: run.provider })
  }

  expect_graphemes(seed, actual.uncovered, expected.uncovered, graphemes)
  expect_graphemes(seed, actual.approximate, expected.approximate, graphemes)
}

fn expect_graphemes(seed: Int, actual: [Grapheme], positions: [Size], graphemes: [Text]) {
  expect (seed, actual.size) == (seed, positions.size)
  for i, at in positions {
    start = graphemes[..at].join("").size
    expect (seed, actual[i]) == (seed, Grapheme { text: graphemes[at], start })
  }
}

fn piece_of(sample: Sample) -> Piece {
  class = classes.find(sample.class) else classes.size
  Piece { symbols: symbols_of(sample), class, role: sample.role }
}

fn symbols_of(sample: Sample) -> List<Symbol> { sample.text.char_list().map(c => u32(c)) }

const all_symbols = Set.of((samples + quoting).flat_map(sample => symbols_of(sample))).keys()

fn random_quotations(edit rng: random.Rng) -> List<Sample> {
  List.filled_by(rng.below(20), _ => {
    if rng.below(4) == 0 {
      samples[rng.below(samples.size)]
    } else {
      quoting[rng.below(quoting.size)]
    }
  })
}

fn random_world(edit rng: random.Rng, picked: [Sample]) -> World {
  World {
    providers: List.filled_by(font_count, id => random_font(edit rng, id)),
    lists: classes.map(_ => random_list(edit rng)),
    last_resort: random_list(edit rng),
    pieces: picked.map(sample => piece_of(sample)),
  }
}

// A font has about two thirds of the code points.
fn random_font(edit rng: random.Rng, id: Int) -> Provider {
  var ranges = List<Range>()
  for symbol in all_symbols {
    if rng.below(3) > 0 { ranges.push(Range { first: symbol, last: symbol }) }
  }

  Provider { name: "{id}", ranges, attracts_neutrals: rng.below(5) > 0 }
}

fn random_list(edit rng: random.Rng) -> List<Size> {
  List.filled_by(rng.below(3), _ => Size(rng.below(font_count)))
}
