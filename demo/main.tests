import system { FakeStdout }

test "the demo prints each run, and then what no font has" {
  var stdout = FakeStdout.new()
  with Console = edit stdout { print_runs(fonts(), "a (東) א") }
  expect stdout.out.utf8_lossy() == """
    Serif  "a ("
    Mincho "東"
    Serif  ") "
    (none) "א"
    No font has א, at byte 8

    """
}

test "a picture that's text by default goes to the only font that has it" {
  catalog = fonts()
  [run] = split_text(catalog, each("🕵", "👁\u{200d}🗨", " 🏽", "😀\u{fe0e}")).runs
    else panic("one grapheme is one run")
  expect run.provider.map(id => catalog.name(id)) == "Emoji"
}

test "no character that some font has is reported as missing" {
  catalog = fonts()
  for range in providers().flat_map(provider => provider.ranges) {
    for code in range.first..=range.last {
      c = Char.of(code) else panic("the fonts only have characters")
      expect (c, split_text(catalog, "{c}").uncovered.size) == (c, 0)
    }
  }
}
