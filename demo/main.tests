import system { FakeStdout }

test "the demo prints each run, and then what no font has" {
  var stdout = FakeStdout.new()
  with Console = edit stdout { print_runs(fonts(), "a (東) א") }
  expect stdout.out.utf8_lossy() == """
    Serif  "a ("
    Mincho "東"
    Serif  ") "
    (none) "א"
    No font has א, at byte 8

    """
}

test "the demo says what's approximate, and doesn't report what's ignorable" {
  var stdout = FakeStdout.new()
  with Console = edit stdout { print_runs(fonts(), "a\t葛\u{e0100}👩\u{200d}🔬") }
  expect stdout.out.utf8_lossy() == """
    Serif  "a\t"
    Mincho "葛\u{e0100}"
    Emoji  "👩\u{200d}🔬"
    The font for 葛\u{e0100}, at byte 2, is approximate

    """
}

test "the demo gives both marks of a quotation one font" {
  var stdout = FakeStdout.new()
  with Console = edit stdout { print_runs(fonts(), "打开“a.txt”。") }
  expect stdout.out.utf8_lossy() == """
    Mincho "打开“"
    Serif  "a.txt"
    Mincho "”。"

    """
}

test "a picture goes to the only font that has it, even if it's text by default" {
  catalog = fonts()
  [run] = split_text(catalog, each("🕵", "👁\u{200d}🗨", " 🏽", "😀\u{fe0e}")).runs
    else panic("one grapheme is one run")
  expect run.provider.map(id => catalog.name(id)) == "Emoji"
}

test "no character that some font has is reported as missing" {
  catalog = fonts()
  for range in providers().flat_map(provider => provider.ranges) {
    for code in range.first..=range.last {
      c = Char.of(code) else panic("the fonts only have characters")
      expect (c, split_text(catalog, "{c}").uncovered.size) == (c, 0)
    }
  }
}
