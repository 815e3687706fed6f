import shlex
import system { FakeStdout }
import server/scenarios { CommandResult, run_command }

test "the demo prints each run, and then what no font has" {
  var stdout = FakeStdout.new()
  with Console = edit stdout { print_runs(fonts(), "a (東) א") }
  expect stdout.out.utf8_lossy() == """
    Serif  "a ("
    Mincho "東"
    Serif  ") "
    (none) "א"
    No font has א, at byte 8

    """
}

test "the demo says what's approximate, and doesn't report what's ignorable" {
  var stdout = FakeStdout.new()
  with Console = edit stdout { print_runs(fonts(), "a\t葛\u{e0100}👩\u{200d}🔬") }
  expect stdout.out.utf8_lossy() == """
    Serif  "a\t"
    Mincho "葛\u{e0100}"
    Emoji  "👩\u{200d}🔬"
    The font for 葛\u{e0100}, at byte 2, is approximate

    """
}

test "the demo gives both marks of a quotation one font" {
  var stdout = FakeStdout.new()
  with Console = edit stdout { print_runs(fonts(), "打开“a.txt”。") }
  expect stdout.out.utf8_lossy() == """
    Mincho "打开“"
    Serif  "a.txt"
    Mincho "”。"

    """
}

test "a picture goes to the only font that has it, even if it's text by default" {
  catalog = fonts()
  [run] = split_text(catalog, each("🕵", "👁\u{200d}🗨", " 🏽", "😀\u{fe0e}")).runs
    else panic("one grapheme is one run")
  expect run.provider.map(id => catalog.name(id)) == "Emoji"
}

test "no character that some font has is reported as missing" {
  catalog = fonts()
  for range in providers().flat_map(provider => provider.ranges) {
    for code in range.first..=range.last {
      c = Char.of(code) else panic("the fonts only have characters")
      expect (c, split_text(catalog, "{c}").uncovered.size) == (c, 0)
    }
  }
}

// Runs the demo with arguments that have exactly these bytes.
fn run_demo(arguments: [List<u8>]) -> CommandResult {
  words = arguments.map(bytes => system.decode_file_name(bytes))
  run_command(shlex.join(words.map(word => word[..])))
}

fn refusal(position: Int) -> CommandResult {
  CommandResult { exit_code: 1, stderr: "argument {position} isn't UTF-8\n" }
}

test "the demo refuses the first argument that isn't UTF-8, and prints no runs" with scenarios {
  scenarios.run(main, autostart: false, () => {
    expect run_demo([[0x63, 0x61, 0x66, 0xe9, 0x20, 0xd7, 0x90]]) == refusal(1)
    expect run_demo([['a'], [0xd7]]) == refusal(2)
    expect run_demo([[], ['a'], [0xd7], [0x90]]) == refusal(3)
  })
}

test "the demo splits an argument with U+10FEE9 as it was given" with scenarios {
  scenarios.run(main, autostart: false, () => {
    expect run_demo([[0xf4, 0x8f, 0xbb, 0xa9, 0x20, 0xd7, 0x90]]) == CommandResult {
      stdout: """
        (none) "\u{10fee9}"
        Serif  " "
        (none) "א"
        No font has \u{10fee9}, at byte 0
        No font has א, at byte 5

        """,
    }
  })
}

test "the demo doesn't refuse U+FFFD" with scenarios {
  scenarios.run(main, autostart: false, () => {
    expect run_demo([[0xef, 0xbf, 0xbd]])
      == CommandResult { stdout: "(none) \"\u{fffd}\"\nNo font has \u{fffd}, at byte 0\n" }
  })
}
