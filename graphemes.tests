// One character for each part of Unicode's rules for graphemes.
const joining: List<Char> =
  "a\r\n\u{301}\u{200d}\u{600}\u{93f}\u{915}\u{94d}\u{1100}\u{1161}\u{11a8}👩🇯".char_list()

test "taking one grapheme at a time finds the same ones as a single pass" {
  for code in 0..joining.size.pow(5) {
    var text = ""
    for place in 0..5 {
      text.push_char(joining[code / joining.size.pow(place) % joining.size])
    }

    var expected: List<Size> = [0]
    for grapheme in unicode.graphemes(text) {
      expected.push(expected[expected.size - 1] + grapheme.size)
    }

    expect (text, offsets_of(text)) == (text, expected)
  }
}

// At this length, looking along the whole row for each flag would run out of time.
test "a long row of flags is split in twos" {
  expect offsets_of("🇯🇵".repeat(200_000)) == List.filled_by(200_001, i => Size(8 * i))
}
