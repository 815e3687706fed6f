// Times the package on ordinary text, and on input that would make a naive search quadratic.

import fallback { Catalog, Provider, Range }
import fallback/text { TextClass, ignorable, optional, split_text }

// 200 fonts of 1,000 ranges each. Only the last has Han, so each ideograph tries them all.
fn fonts(has_sets: Bool) -> Catalog<TextClass> {
  var providers = List<Provider>()
  for id in 0..200 {
    var ranges =
      List.filled_by(1000, i => Range { first: u32(0x20000 + 3 * i), last: u32(0x20001 + 3 * i) })
    ranges.push(Range { first: 0x20, last: if id == 199 { 0x9fff } else { 0x4ff } })
    providers.push(Provider { name: "font {id}", ranges })
  }

  var preferences = Map<TextClass, List<Text>>()
  preferences[:script(:hiragana)] = ["font 199"]
  names = providers.map(provider => provider.name)
  if not has_sets { return Catalog.new(providers, preferences, names) }
  Catalog.new(providers, preferences, names, ignorable, optional)
}

fn time(catalog: Catalog<TextClass>, label: Str, text: Str, pair_quotes: Bool = false) {
  start = Clock.monotonic()
  runs = split_text(catalog, text, pair_quotes).runs
  elapsed = (Clock.monotonic() - start).ms()
  Console.print("{label}: {text.char_count()} characters, {runs.size} runs, {elapsed} ms")
}

fn main() {
  catalog = fonts(has_sets: false)
  million = 1_000_000
  time(catalog, "mixed", "Hello (ひらがな), мир! 1".repeat(million / 20))
  time(catalog, "last of 200 fonts", "語".repeat(million))
  time(catalog, "only spaces", " ".repeat(million))
  time(catalog, "nested", "(".repeat(million / 2) + ")".repeat(million / 2))
  time(catalog, "mismatched", "(".repeat(million / 2) + "]".repeat(million / 2))
  time(catalog, "one cluster", "e" + "\u{301}".repeat(million - 1))
  time(catalog, "one cluster that nobody covers", "e" + "\u{301}".repeat(million - 2) + "\u{fe00}")

  with_sets = fonts(has_sets: true)
  time(with_sets, "mixed, with both sets", "Hello (ひらがな), мир!\n1".repeat(million / 20))
  time(with_sets, "only line breaks", "\n".repeat(million))
  time(with_sets, "approximate, in the last of 200 fonts", "語\u{e0100}".repeat(million / 2))
  time(
    with_sets,
    "nested and approximate",
    "(\u{fe00}".repeat(million / 4) + ")\u{fe00}".repeat(million / 4),
  )

  // Only the last font has the quotation marks too.
  time(
    with_sets,
    "mixed, with quotations",
    "It’s “ひらがな”, ‘мир’!\n".repeat(million / 20),
    pair_quotes: true,
  )
  time(
    with_sets,
    "apostrophes among line breaks",
    "a\n\n\n\n’\n\n\n\n".repeat(million / 10),
    pair_quotes: true,
  )
}
