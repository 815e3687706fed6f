// Worked examples of scripts, neutral graphemes and brackets in `split_text`, and tests that its
// runs spell out any text.

import fallback { Catalog, Provider }
import unicode
import fallback/text { Grapheme, TextClass, split_text }
import ./helpers { four_fonts, range, shown }

fn providers() -> List<Provider> {
  [
    Provider { name: "latin", ranges: [range(0x20, 0xff), range(0x301, 0x301)] },
    Provider { name: "cjk", ranges: [range(0x20, 0x7e), range(0x3000, 0x9fff)] },
    Provider {
      name: "emoji",
      ranges: [range(0x20, 0x39), range(0x200d, 0x200d), range(0x1f1e6, 0x1faff)],
      attracts_neutrals: false,
    },
  ]
}

fn fonts() -> Catalog<TextClass> {
  var preferences = Map<TextClass, List<Text>>()
  preferences[:script(:han)] = ["cjk"]
  preferences[:emoji] = ["emoji"]
  Catalog.new(providers(), preferences, ["latin", "cjk"]) catch e { panic("{e}") }
}

test "scripts choose the font, and spaces, digits and brackets follow" {
  expect shown("", fonts()) == ""
  expect shown("Tokyo (東京) 2027", fonts()) == "latin<Tokyo (>cjk<東京>latin<) 2027>"
  expect shown("東京(Tokyo) 2027", fonts()) == "cjk<東京(>latin<Tokyo>cjk<) 2027>"
  expect shown("a「b」c", fonts()) == "latin<a>cjk<「>latin<b>cjk<」>latin<c>"
}

test "an angle bracket pairs with either spelling of its partner" {
  angles = Provider { name: "angles", ranges: [range(0x2329, 0x232a), range(0x3008, 0x3009)] }
  catalog =
    Catalog.new(providers() + [angles], Map<TextClass, List<Text>>(), ["latin", "cjk", "angles"])
  runs = split_text(catalog, each("\u{2329}a\u{3009}", "\u{3008}a\u{232a}")).runs
  expect runs.map(run => run.provider) == [3, 0, 3]
}

test "a fullwidth bracket doesn't pair with an ASCII one" {
  expect shown("東\u{ff08}a)", four_fonts()) == "Mincho<東\u{ff08}>Serif<a)>"
  expect shown("東(a)", four_fonts()) == "Mincho<東(>Serif<a>Mincho<)>"
}

test "brackets that have a script still follow the text around them" {
  expect shown("東\u{f3a}\u{f40}\u{f3b}", four_fonts())
    == "Mincho<東\u{f3a}>Steppe<\u{f40}>Mincho<\u{f3b}>"
}

test "a letter is uncovered along with an accent that nobody has" {
  expect shown("e\u{301}e\u{302}", fonts()) == "latin<e\u{301}>?<e\u{302}> uncovered 3"
  expect split_text(fonts(), "é e\u{302}א").uncovered
    == [Grapheme { text: "e\u{302}", start: 3 }, Grapheme { text: "א", start: 6 }]
}

// At this length, searching from each one for its strong neighbors would run out of time.
test "neutral clusters and brackets find a neighbor however far away it is" {
  far = each(" ", "()", ")").repeat(200_000)
  expect shown("{far}東{far}", fonts()) == "cjk<{far}東{far}>"
}

// Pieces that combine into longer graphemes, or that pair, in many ways.
const pieces: List<Text> = [
  "a",
  "東",
  "א",
  " ",
  "1",
  "(",
  ")",
  "「",
  "」",
  "\r",
  "\n",
  "\u{301}",
  "\u{302}",
  "\u{200d}",
  "\u{fe0f}",
  "👩",
  "🇯",
  "\u{600}",
]

test "the runs spell out text that's made of awkward pieces" (picks: List<u8>) {
  check_runs(picks.map(pick => pieces[Int(pick) % pieces.size]).join(""))
}

test "the runs spell out any text" (text: Text) { check_runs(text) }

fn check_runs(text: Str) {
  split = split_text(fonts(), text)
  var joined = "", uncovered = List<Grapheme>()
  for i, run in split.runs {
    expect run.start == joined.size and not run.text.is_empty()
    expect unicode.grapheme_start(text, run.start) == run.start
    expect i == 0 or run.provider != split.runs[i - 1].provider
    for grapheme in unicode.graphemes(run.text) {
      if run.provider is some(id) {
        expect covers(providers()[id], grapheme)
      } else {
        uncovered.push(Grapheme { text: grapheme, start: joined.size })
      }

      joined.add(grapheme)
    }
  }

  expect joined == text
  expect split.uncovered == uncovered
}

fn covers(provider: Provider, text: Str) -> Bool {
  text.char_list().all(c => provider.ranges.any(each => each.first <= Int(c) <= each.last))
}
