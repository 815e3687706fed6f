// The limits that README.md warns of, each with what it tells a caller to do.

import fallback { Catalog, Provider, Range }
import unicode
import fallback/text { TextClass, ignorable, optional }
import ./helpers { four_fonts, paired, range, shown }

const western: List<Range> = [range(0x20, 0x2ff), range(0x2018, 0x201d)]
const japanese: List<Range> = western + [range(0x3000, 0x9fff)]

// Serif has the Arabic tatweel, unless it's told not to. Signs is Mincho under another name.
fn fonts(has_tatweel: Bool = true, for_common: [Text] = []) -> Catalog<TextClass> {
  providers = [
    Provider {
      name: "Serif",
      ranges: if has_tatweel { western + [range(0x640, 0x640)] } else { western },
    },
    Provider { name: "Mincho", ranges: japanese },
    Provider { name: "Naskh", ranges: [range(0x600, 0x6ff)] },
    Provider { name: "Signs", ranges: japanese, attracts_neutrals: false },
  ]

  var preferences = Map<TextClass, List<Text>>()
  preferences[:script(:common)] = copy for_common
  Catalog.new(providers, preferences, ["Serif", "Mincho", "Naskh"], ignorable, optional) catch e {
    panic("{e}")
  }
}

test "a bracket that's left open spoils a quotation in a later paragraph" {
  expect paired(":(\n\n東“1) a”東", fonts()) == "Mincho<:(\n\n東“1) >Serif<a”>Mincho<東>"
  expect paired("東“1) a”東", fonts()) == "Mincho<東“1) >Serif<a>Mincho<”東>"
}

test "a ’ at the end of a line leaves a quotation open, which spoils a later pair" {
  expect paired("東‘yes’\nNo (dogs’ 東)", fonts())
    == "Mincho<東‘>Serif<yes’\nNo (dogs>Mincho<’ 東)>"
  expect paired("東‘yes’\n", fonts()) == "Mincho<東‘>Serif<yes>Mincho<’\n>"
  expect paired("No (dogs’ 東)", fonts()) == "Serif<No (dogs’ >Mincho<東>Serif<)>"
}

test "a ‘ that's used as a letter can break a pair of parentheses" {
  text = "Hawai‘i (dogs’ 東)"
  expect paired(text, fonts()) == "Serif<Hawai‘i (dogs’ >Mincho<東)>"
  expect shown(text, fonts()) == "Serif<Hawai‘i (dogs’ >Mincho<東>Serif<)>"
  expect paired("Hawai\u{2bb}i (dogs’ 東)", fonts())
    == "Serif<Hawai\u{2bb}i (dogs’ >Mincho<東>Serif<)>"
}

test "text isn't normalized" {
  expect paired("cafe\u{301}", fonts()) == "Serif<caf>?<e\u{301}> uncovered 3"
  expect paired(unicode.nfc("cafe\u{301}"), fonts()) == "Serif<caf\u{e9}>"
}

test "a tatweel follows a Latin word, if that word's font has it" {
  text = "PDF\u{640}\u{627}\u{62a}"
  expect paired(text, fonts()) == "Serif<PDF\u{640}>Naskh<\u{627}\u{62a}>"
  expect paired(text, fonts(has_tatweel: false)) == "Serif<PDF>Naskh<\u{640}\u{627}\u{62a}>"
}

test "digits stay in a font that was brought in for one sign, if it attracts neutrals" {
  expect paired("Room 12〜14.", fonts()) == "Serif<Room 12>Mincho<〜14.>"

  with_signs = fonts(for_common: ["Serif", "Signs"])
  expect paired("Room 12〜14.", with_signs) == "Serif<Room 12>Signs<〜>Serif<14.>"
  expect paired("東12〜14", with_signs) == "Mincho<東12〜14>"

  // Here the sign gets Mincho from its neighbor, and not from its list.
  expect paired("Room 12〜14 東", with_signs) == "Serif<Room 12>Mincho<〜14 東>"
}

const all_four: List<Text> = ["Serif", "Mincho", "Naskh", "Steppe"]

test "a neutral grapheme doesn't follow a later bracket, so it needs a last resort" {
  text = "OK！「OK」東"
  expect shown(text, four_fonts()) == "Serif<OK>?<！>Mincho<「>Serif<OK>Mincho<」東> uncovered 2"
  expect shown(text, four_fonts(last_resort: all_four))
    == "Serif<OK>Mincho<！「>Serif<OK>Mincho<」東>"
}

test "a neutral grapheme doesn't follow a blank one, so it needs a last resort" {
  text = "\u{61c}\u{60c}"
  expect shown(text, four_fonts()) == "Naskh<\u{61c}>?<\u{60c}> uncovered 2"
  expect shown(text, four_fonts(last_resort: all_four)) == "Naskh<{text}>"
}
