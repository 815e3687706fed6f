test "a grapheme has the script of its first character that has one" {
  expect class_of("e\u{301}") == :script(:latin)
  expect class_of("語") == :script(:han)
  expect class_of("\u{25cc}\u{93f}") == :script(:devanagari)
  expect class_of("\u{e000}") == :script(:unknown)
  expect class_of(each(" ", "7", "、", "\r\n", "\u{301}", " \u{301}")) == :script(:common)
}

test "a selector, a skin tone or the default decides what's an emoji" {
  expect class_of(each("😀", "🇯🇵", "☝🏽", "©\u{fe0f}", "1\u{fe0f}\u{20e3}", "👩\u{200d}🔬"))
    == :emoji
  expect class_of(each("©", "#", "☝", "⌚\u{fe0e}")) == :script(:common)
  expect class_of(each("a\u{fe0f}", "a🏽")) == :script(:latin)
}

test "only what has no script is neutral" {
  expect role_of(' ', :script(:common)) == :neutral
  expect role_of('a', :script(:latin)) == :strong
  expect role_of('1', :emoji) == :strong
  expect role_of('}', :script(:common)) == :close('{')
}

test "the table has 64 pairs, each of an opening and a closing bracket" {
  expect bracket_roles.size == 128
  for (opener, closer) in bracket_pairs {
    expect Char.of(opener).map(c => unicode.category(c)) == :open_punctuation
    expect Char.of(closer).map(c => unicode.category(c)) == :close_punctuation
    expect (Int(closer) - Int(opener)).abs() <= 3
  }
}
