// Worked examples of emoji in `split_text`.

import fallback { Catalog, Provider, Range }
import fallback/text { TextClass, ignorable, optional }
import ./helpers { only, range, shown }

// Both fonts cover everything here, so only a grapheme's class decides between them.
fn fonts(has_sets: Bool) -> Catalog<TextClass> {
  ranges: List<Range> = [range(0x20, 0x1faff)]
  providers = [
    Provider { name: "Plain", ranges },
    Provider { name: "Color", ranges, attracts_neutrals: false },
  ]

  var preferences = Map<TextClass, List<Text>>()
  preferences[:emoji] = ["Color"]
  if not has_sets {
    return Catalog.new(providers, preferences, ["Plain", "Color"])
  }

  Catalog.new(providers, preferences, ["Plain", "Color"], ignorable, optional)
}

// Expects the same runs with and without the sets and `pair_quotes`. A + stands for U+200D.
fn expect_runs(text: Str, expected: Str) {
  catalog = fonts(has_sets: each(false, true))
  joined = text.replace("+", "\u{200d}")
  expect shown(joined, catalog, pair_quotes: each(false, true)) == expected.replace("+", "\u{200d}")
}

test "joined pictures are an emoji, though each is text by default" {
  text = each("👁+🗨", "🏳+⚧", "⛹+♂", "🕵+♀")
  expect_runs(text, "Color<{text}>")
}

test "joined pictures are an emoji if only the last is one by default" {
  text = each("❤+🔥", "🏳+🌈", "⛓+💥")
  expect_runs(text, "Color<{text}>")
}

test "a picture that's text by default stays text if no picture is joined to it" {
  text = each("❤", "❤+", "❤+a")
  expect_runs(text, "Plain<{text}>")
}

test "U+FE0E makes joined pictures text" {
  text = each("👁\u{fe0e}+🗨", "❤\u{fe0e}+🔥", "👁+🗨\u{fe0e}")
  expect_runs(text, "Plain<{text}>")
}

test "joined pictures leave the spaces around them in the text font" {
  expect_runs("a 🏳+⚧ b", "Plain<a >Color<🏳+⚧>Plain< b>")
}

test "a joined emoji stays whole, and doesn't take the digits after it" {
  providers = [
    Provider { name: "latin", ranges: [range(0x20, 0xff)] },
    Provider { name: "cjk", ranges: [range(0x20, 0x7e), range(0x3000, 0x9fff)] },
    Provider {
      name: "emoji",
      ranges: [range(0x20, 0x39), only(0x200d), range(0x1f1e6, 0x1faff)],
      attracts_neutrals: false,
    },
  ]

  var preferences = Map<TextClass, List<Text>>()
  preferences[:script(:han)] = ["cjk"]
  preferences[:emoji] = ["emoji"]
  catalog = Catalog.new(providers, preferences, ["latin", "cjk"])
  expect shown("東👩\u{200d}🔬 42", catalog) == "cjk<東>emoji<👩\u{200d}🔬>cjk< 42>"
}

test "U+FE0F makes an emoji, though the emoji font needn't have it" {
  providers = [
    Provider { name: "Serif", ranges: [range(0x20, 0x7e)] },
    Provider { name: "Signs", ranges: [only(0x2764), only(0xfe0f)] },
    Provider {
      name: "Emoji",
      ranges: [only(0x20), only(0x31), only(0x20e3), only(0x2764)],
      attracts_neutrals: false,
    },
  ]

  var preferences = Map<TextClass, List<Text>>()
  preferences[:emoji] = ["Emoji"]
  catalog = Catalog.new(providers, preferences, ["Serif", "Signs"], ignorable, optional)
  expect shown("❤\u{fe0f}\n1\u{fe0f}\u{20e3} a", catalog)
    == "Emoji<❤\u{fe0f}\n1\u{fe0f}\u{20e3}>Serif< a>"
  expect not catalog.covers(2, [0xfe0f])
}
