// The ready-made sets of ignorable and optional code points, and worked examples that use them.

import fallback { Catalog, Provider, Range }
import unicode
import fallback/text { Grapheme, TextClass, ignorable, optional, split_text }
import ./helpers { four_fonts, only, range, shown }

fn fonts(last_resort: [Text] = ["Serif", "Mincho"], has_sets: Bool = true) -> Catalog<TextClass> {
  providers = [
    Provider { name: "Serif", ranges: [range(0x20, 0x7e)] },
    Provider { name: "Mincho", ranges: [range(0x20, 0x7e), range(0x3000, 0x9fff)] },
    Provider { name: "Names", ranges: [range(0x4e00, 0x9fff), only(0xe0100)] },
  ]

  var preferences = Map<TextClass, List<Text>>()
  preferences[:script(:han)] = ["Mincho", "Names"]
  (if has_sets {
    Catalog.new(providers, preferences, last_resort, ignorable, optional)
  } else {
    Catalog.new(providers, preferences, last_resort)
  }) catch e {
    panic("{e}")
  }
}

test "the sets have exactly the code points that they should" {
  for code in 0..=0x10ffff {
    is_optional =
      code is 0x180b..=0x180d | 0x180f | 0xfe00..=0xfe0d | 0xe0020..=0xe007f | 0xe0100..=0xe01ef
    is_break = code is 0x9..=0xd | 0x85 | 0x2028 | 0x2029
    is_default = Char.of(u32(code)) is some(c) and unicode.is_default_ignorable(c)
    expect (code, is_in(optional, code)) == (code, is_optional)
    expect (code, is_in(ignorable, code)) == (code, is_break or (is_default and not is_optional))
  }
}

fn is_in(ranges: [Range], code: Int) -> Bool { ranges.any(each => each.first <= code <= each.last) }

test "tabs and line breaks stay in the run before them, but only with the sets" {
  text = "one\ntwo\t東\r\n"
  expect shown(text, fonts()) == "Serif<one\ntwo\t>Mincho<東\r\n>"
  expect shown(text, fonts(has_sets: false))
    == "Serif<one>?<\n>Serif<two>?<\t>Mincho<東>?<\r\n> uncovered 3 uncovered 7 uncovered 11"
}

test "an ideograph gets the font that has its variant, or else does without" {
  text = "葛\u{e0100}城葛\u{e0101}a☃\u{fe00}"
  expect shown(text, fonts())
    == "Names<葛\u{e0100}>Mincho<城葛\u{e0101}>Serif<a>?<☃\u{fe00}> uncovered 18 approximate 10"
  expect split_text(fonts(), text).approximate == [Grapheme { text: "葛\u{e0101}", start: 10 }]
}

test "a space with a Mongolian variation selector is Mongolian" {
  expect shown("a \u{180b}b", four_fonts()) == "Serif<a>Steppe< \u{180b}>Serif<b>"
}

test "an optional code point alone is approximate, and isn't blank" {
  expect shown("\u{fe00}", four_fonts()) == "Serif<\u{fe00}> approximate 0"
}

test "a line break joins the text after it if there's no provider before it" {
  expect shown("\n東☃\na", fonts()) == "Mincho<\n東>?<☃>Serif<\na> uncovered 4"
}

test "a line break alone uses its list" {
  expect shown("\n", fonts()) == "Serif<\n>"
  expect shown("\n", fonts(last_resort: [])) == "?<\n> uncovered 0"
}

test "a blank grapheme doesn't break a run, even if it has a script" {
  expect shown("東\u{61c}1", fonts()) == "Mincho<東\u{61c}1>"
}

// At this length, searching from each one for the next that isn't blank would run out of time.
test "a million line breaks in a row take linear time" {
  breaks = "\n".repeat(1_000_000)
  expect shown("{breaks}東", fonts()) == "Mincho<{breaks}東>"

  // Here none of them has a provider to pass on to the next.
  expect split_text(fonts(last_resort: []), "{breaks}☃").uncovered.size == 1_000_001
}
