// Worked examples of `pair_quotes`.

import fallback { Catalog, Provider, Range }
import fallback/text { TextClass, ignorable, optional }
import ./helpers { paired, range, shown }

fn fonts(ignored: [Range] = ignorable) -> Catalog<TextClass> {
  western = [range(0x20, 0xff), range(0x2018, 0x201d)]
  providers = [
    Provider { name: "Serif", ranges: western },
    Provider { name: "Song", ranges: western + [range(0x3000, 0x9fff)] },
    Provider { name: "Slavic", ranges: [range(0x400, 0x4ff), range(0x201c, 0x201c)] },
  ]

  var preferences = Map<TextClass, List<Text>>()
  preferences[:script(:han)] = ["Song"]
  Catalog.new(providers, preferences, ["Serif", "Song", "Slavic"], ignored, optional) catch e {
    panic("{e}")
  }
}

test "both marks get the font of the text around them, but only with the option" {
  text = "打开“a.txt”。"
  expect paired(text, fonts()) == "Song<打开“>Serif<a.txt>Song<”。>"
  expect shown(text, fonts()) == "Song<打开“>Serif<a.txt”>Song<。>"
  expect paired("He said “東京” twice", fonts()) == "Serif<He said “>Song<東京>Serif<” twice>"
}

test "an apostrophe between Latin graphemes closes nothing" {
  expect paired("東‘it’s’東", fonts()) == "Song<東‘>Serif<it’s>Song<’東>"
  expect paired("東‘é’à’東", fonts()) == "Song<東‘>Serif<é’à>Song<’東>"
}

test "any other ’ closes, even at the end of a word" {
  expect paired("a‘東’s", fonts()) == "Serif<a‘>Song<東>Serif<’s>"
  expect paired("東‘dogs’ tails’東", fonts()) == "Song<東‘>Serif<dogs>Song<’ >Serif<tails’>Song<東>"
  expect paired("東‘a’1", fonts()) == "Song<東‘>Serif<a>Song<’1>"
  expect paired("東‘a’", fonts()) == "Song<東‘>Serif<a>Song<’>"
  expect paired("’a", fonts()) == "Serif<’a>"
}

test "the other three marks are brackets even between Latin graphemes" {
  expect paired("東“a”b", fonts()) == "Song<東“>Serif<a>Song<”>Serif<b>"
  expect paired("a“b東”", fonts()) == "Serif<a“b>Song<東>Serif<”>"
  expect paired("a‘b東’", fonts()) == "Serif<a‘b>Song<東>Serif<’>"
}

test "quotations nest" {
  expect paired("東“a‘東’b”", fonts()) == "Song<東“>Serif<a‘>Song<東>Serif<’b>Song<”>"
}

test "a font with only one of the marks gets neither" {
  expect paired("я“東”", fonts()) == "Slavic<я>Song<“東”>"
}

test "other marks don't pair, and nor do those of different kinds" {
  expect paired("東\"a\"", fonts()) == "Song<東\">Serif<a\">"
  expect paired("東«a»", fonts()) == "Song<東«>Serif<a»>"
  expect paired("東“a’", fonts()) == "Song<東“>Serif<a’>"
  expect paired("東‚a’", fonts()) == "Song<東‚>Serif<a’>"
}

test "a quotation and a pair of brackets never cross" {
  expect paired("a(東“b)東”", fonts()) == "Serif<a(>Song<東“>Serif<b)>Song<東”>"
  expect paired("a“東(b”東)", fonts()) == "Serif<a“>Song<東(>Serif<b”>Song<東)>"
}

test "a grapheme is a mark if its first code point is one" {
  expect paired("東“\u{fe01}a”\u{fe01}", fonts())
    == "Song<東“\u{fe01}>Serif<a>Song<”\u{fe01}> approximate 3 approximate 10"
}

test "a blank grapheme beside an apostrophe changes no provider" {
  blank = each("\u{ad}", "\u{200b}", "\n", "\u{61c}\t")
  expect paired("東‘it{blank}’s’東", fonts()) == "Song<東‘>Serif<it{blank}’s>Song<’東>"
  expect paired("東‘it’{blank}s’東", fonts()) == "Song<東‘>Serif<it’{blank}s>Song<’東>"
}

test "it's the catalog that says what's blank" {
  expect paired("東‘a’\u{ad}b", fonts(ignored: [])) == "Song<東‘>Serif<a>Song<’\u{ad}>Serif<b>"
  expect paired("東‘a’b", fonts(ignored: [range('b', 'b')])) == "Song<東‘>Serif<a>Song<’b>"
}

// At this length, a quadratic search for partners or past blank graphemes would run out of time.
test "long rows of marks and blank graphemes take linear time" {
  count = 200_000
  marks = "“".repeat(count) + "’".repeat(count) + "”".repeat(count)
  expect paired("東{marks}", fonts()) == "Song<東{marks}>"
  expect paired("東{marks}", fonts(ignored: [range(0x2018, 0x201d)])) == "Song<東{marks}>"

  inside = "a" + "\n".repeat(count) + "’" + "\n".repeat(count) + "a’a".repeat(count)
  expect paired("東‘{inside}’", fonts()) == "Song<東‘>Serif<{inside}>Song<’>"
}
