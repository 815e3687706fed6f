// Worked examples of pictures that are joined by U+200D.

import fallback { Catalog, Provider, Range }
import fallback/text { TextClass, ignorable, optional }
import ./helpers { range, shown }

// Both fonts cover everything here, so only a grapheme's class decides between them.
fn fonts(has_sets: Bool) -> Catalog<TextClass> {
  ranges: List<Range> = [range(0x20, 0x1faff)]
  providers = [
    Provider { name: "Plain", ranges },
    Provider { name: "Color", ranges, attracts_neutrals: false },
  ]

  var preferences = Map<TextClass, List<Text>>()
  preferences[:emoji] = ["Color"]
  if not has_sets {
    return Catalog.new(providers, preferences, ["Plain", "Color"])
  }

  Catalog.new(providers, preferences, ["Plain", "Color"], ignorable, optional)
}

// Expects the same runs with and without the sets and `pair_quotes`. A + stands for U+200D.
fn expect_runs(text: Str, expected: Str) {
  catalog = fonts(has_sets: each(false, true))
  joined = text.replace("+", "\u{200d}")
  expect shown(joined, catalog, pair_quotes: each(false, true)) == expected.replace("+", "\u{200d}")
}

test "joined pictures are an emoji, though each is text by default" {
  text = each("👁+🗨", "🏳+⚧", "⛹+♂", "🕵+♀")
  expect_runs(text, "Color<{text}>")
}

test "joined pictures are an emoji if only the last is one by default" {
  text = each("❤+🔥", "🏳+🌈", "⛓+💥")
  expect_runs(text, "Color<{text}>")
}

test "a picture that's text by default stays text if no picture is joined to it" {
  text = each("❤", "❤+", "❤+a")
  expect_runs(text, "Plain<{text}>")
}

test "U+FE0E makes joined pictures text" {
  text = each("👁\u{fe0e}+🗨", "❤\u{fe0e}+🔥", "👁+🗨\u{fe0e}")
  expect_runs(text, "Plain<{text}>")
}

test "joined pictures leave the spaces around them in the text font" {
  expect_runs("a 🏳+⚧ b", "Plain<a >Color<🏳+⚧>Plain< b>")
}
