test "a grapheme has the script of its first character that has one" {
  expect class_of("e\u{301}") == :script(:latin)
  expect class_of("語") == :script(:han)
  expect class_of("\u{25cc}\u{93f}") == :script(:devanagari)
  expect class_of("\u{e000}") == :script(:unknown)
  expect class_of(each(" ", "7", "、", "\r\n", "\u{301}", " \u{301}")) == :script(:common)
}

test "a selector, a skin tone or the default decides what's an emoji" {
  expect class_of(each("😀", "🇯🇵", "☝🏽", "©\u{fe0f}", "1\u{fe0f}\u{20e3}", "👩\u{200d}🔬"))
    == :emoji
  expect class_of(each("©", "#", "☝", "⌚\u{fe0e}")) == :script(:common)
  expect class_of(each("a\u{fe0f}", "a🏽")) == :script(:latin)
}

test "only what has no script is neutral" {
  expect role_of(' ', :script(:common)) == :neutral
  expect role_of('a', :script(:latin)) == :strong
  expect role_of('1', :emoji) == :strong
  expect role_of('}', :script(:common)) == :close('{')
}

test "the table has 64 pairs, each of an opening and a closing bracket" {
  expect bracket_roles.size == 128
  for (opener, closer) in bracket_pairs {
    expect Char.of(opener).map(c => unicode.category(c)) == :open_punctuation
    expect Char.of(closer).map(c => unicode.category(c)) == :close_punctuation
    expect (Int(closer) - Int(opener)).abs() <= 3
  }
}

// These were printed from Unicode's Bidi_Paired_Bracket property, and not from `bracket_pairs`.
// Those that could be mistaken for others are escaped.
const unicode_pairs = """
  () [] \{} ༺༻ ༼༽ ᚛᚜ ⁅⁆ ⁽⁾ ₍₎ ⌈⌉ ⌊⌋ \u{2329}\u{232a} ❨❩ ❪❫ ❬❭ ❮❯
  ❰❱ ❲❳ \u{2774}\u{2775} ⟅⟆ ⟦⟧ ⟨⟩ ⟪⟫ ⟬⟭ ⟮⟯ ⦃⦄ ⦅⦆ ⦇⦈ ⦉⦊ ⦋⦌ ⦍⦐ ⦏⦎
  ⦑⦒ ⦓⦔ ⦕⦖ ⦗⦘ ⧘⧙ ⧚⧛ ⧼⧽ ⸢⸣ ⸤⸥ ⸦⸧ ⸨⸩ ⹕⹖ ⹗⹘ ⹙⹚ ⹛⹜ 〈〉
  《》 「」 『』 【】 〔〕 〖〗 〘〙 〚〛 ﹙﹚ \u{fe5b}\u{fe5c} ﹝﹞ （） ［］ \u{ff5b}\u{ff5d} ｟｠ ｢｣
  """

test "each bracket pairs with the one that Unicode says" {
  expect unicode_pairs.words().count() == bracket_pairs.size
  for pair in unicode_pairs.words() {
    [opener, closer] = pair.char_list() else panic("a pair has two characters")

    // Canonically equivalent brackets are of one kind.
    [kind] = unicode.nfc("{opener}").char_list() else panic("a bracket normalizes to a bracket")
    expect role_alone(opener) == :open(u32(kind))
    expect role_alone(closer) == :close(u32(kind))
  }
}

test "letters, emoji, and private-use and unassigned characters are strong" {
  expect role_alone(each('a', 'ب', 'ひ', 'カ', '語', '한', 'я', 'א', 'क', 'ก')) == :strong
  expect role_alone(each('😀', '\u{e000}', '\u{10fffd}', '\u{378}', '\u{10ffff}')) == :strong
}

test "quotation marks and comparison signs are neutral, and aren't brackets" {
  for c in "\"'«»‘’‚“”„‹›\u{301d}\u{301e}<>".chars { expect role_alone(c) == :neutral }
}

test "every character by itself has the class and role that Unicode's tables imply" {
  set_time_limit(120s)
  brackets = Set.of(unicode_pairs.words().list().join("").char_list())
  pictures = codes_having("Emoji_Presentation")
  for code in 0..=0x10ffff {
    c = Char.of(u32(code)) else continue
    script = unicode.script(c)
    found = (class_of("{c}"), role_alone(c))
    if pictures.has(code) {
      expect (code, found) == (code, (:emoji, :strong))
    } else if brackets.has(c) {
      // Tibetan and Ogham have brackets of their own.
      expect found.0 == :script(script) and found.1 is :open(_) | :close(_)
    } else if script is :common | :inherited {
      expect (code, found) == (code, (:script(:common), :neutral))
    } else {
      expect (code, found) == (code, (:script(script), :strong))
    }
  }
}

test "a selector decides, for every character that can be an emoji" {
  for code in codes_having("Emoji") {
    c = Char.of(u32(code)) else panic("an emoji is a character")
    expect class_of("{c}\u{fe0f}") == :emoji
    expect class_of("{c}\u{fe0e}") == :script(:common)
  }
}

test "a skin tone makes an emoji of every character that can have one" {
  for code in codes_having("Emoji_Modifier_Base") {
    c = Char.of(u32(code)) else panic("an emoji is a character")
    for tone in "🏻🏼🏽🏾🏿".chars { expect class_of("{c}{tone}") == :emoji }
  }
}

test "any two pictures that are joined into one grapheme are an emoji, unless U+FE0E asks for text" {
  set_time_limit(120s)
  pictures = codes_having("Emoji").map(code => Char.of(u32(code)) else panic("it's a character"))
  for first in pictures {
    for second in pictures {
      joined = "{first}\u{200d}{second}"
      if unicode.grapheme_count(joined) > 1 { continue }
      expect (joined, class_of(joined)) == (joined, :emoji)
      expect (joined, class_of("{joined}\u{fe0e}")) == (joined, :script(:common))
    }
  }
}

fn role_alone(c: Char) -> Role { role_of(symbol_of(c), class_of("{c}")) }

fn codes_having(property: Str) -> Set<Int> {
  ends = unicode.property_ranges(property) else panic("Unicode has this property")
  var codes = Set<Int>()
  for range in ends.chunks(2) {
    for code in range[0]..=range[1] { codes.add(code) }
  }

  codes
}
