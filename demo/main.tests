import shlex
import system { FakeStdout }
import server/scenarios { CommandResult, run_command }

test "the demo prints each run, and then what no font has" {
  var stdout = FakeStdout.new()
  with Console = edit stdout { print_runs(fonts(), "a (東) א") }
  expect stdout.out.utf8_lossy() == """
    Serif  "a ("
    Mincho "東"
    Serif  ") "
    (none) "א"
    No font has א, at byte 8

    """
}

test "the demo says what's approximate, and doesn't report what's ignorable" {
  var stdout = FakeStdout.new()
  with Console = edit stdout { print_runs(fonts(), "a\t葛\u{e0100}👩\u{200d}🔬") }
  expect stdout.out.utf8_lossy() == """
    Serif  "a\t"
    Mincho "葛\u{e0100}"
    Emoji  "👩\u{200d}🔬"
    The font for 葛\u{e0100}, at byte 2, is approximate

    """
}

test "the demo gives both marks of a quotation one font" {
  var stdout = FakeStdout.new()
  with Console = edit stdout { print_runs(fonts(), "打开“a.txt”。") }
  expect stdout.out.utf8_lossy() == """
    Mincho "打开“"
    Serif  "a.txt"
    Mincho "”。"

    """
}

test "a picture goes to the only font that has it, even if it's text by default" {
  catalog = fonts()
  [run] = split_text(catalog, each("🕵", "👁\u{200d}🗨", " 🏽", "😀\u{fe0e}")).runs
    else panic("one grapheme is one run")
  expect run.provider.map(id => catalog.name(id)) == "Emoji"
}

test "no character that some font has is reported as missing" {
  catalog = fonts()
  for range in providers().flat_map(provider => provider.ranges) {
    for code in range.first..=range.last {
      c = Char.of(code) else panic("the fonts only have characters")
      expect (c, split_text(catalog, "{c}").uncovered.size) == (c, 0)
    }
  }
}

// Runs the demo with arguments that have exactly these bytes.
fn run_demo(arguments: [List<u8>]) -> CommandResult {
  words = arguments.map(bytes => system.decode_file_name(bytes))
  run_command(shlex.join(words.map(word => word[..])))
}

fn refusal(position: Int) -> CommandResult {
  CommandResult { exit_code: 1, stderr: "argument {position} isn't UTF-8\n" }
}

test "the demo refuses the first argument that isn't UTF-8, and prints no runs" with scenarios {
  scenarios.run(main, autostart: false, () => {
    expect run_demo([[0x63, 0x61, 0x66, 0xe9, 0x20, 0xd7, 0x90]]) == refusal(1)
    expect run_demo([['a'], [0xd7]]) == refusal(2)
    expect run_demo([[], ['a'], [0xd7], [0x90]]) == refusal(3)
  })
}

test "the demo splits an argument with U+10FEE9 as it was given" with scenarios {
  scenarios.run(main, autostart: false, () => {
    expect run_demo([[0xf4, 0x8f, 0xbb, 0xa9, 0x20, 0xd7, 0x90]]) == CommandResult {
      stdout: """
        (none) "\u{10fee9}"
        Serif  " "
        (none) "א"
        No font has \u{10fee9}, at byte 0
        No font has א, at byte 5

        """,
    }
  })
}

test "an empty argument prints nothing, and each argument has its own offsets" with scenarios {
  scenarios.run(main, autostart: false, () => {
    expect run_demo([[]]) == CommandResult { exit_code: 0, stdout: "", stderr: "" }
    expect run_demo([copy "א".bytes, [], copy "aא".bytes]) == CommandResult {
      stdout: """
        (none) "א"
        No font has א, at byte 0
        Serif  "a"
        (none) "א"
        No font has א, at byte 1

        """,
    }
  })
}

test "the demo doesn't refuse U+FFFD" with scenarios {
  scenarios.run(main, autostart: false, () => {
    expect run_demo([[0xef, 0xbf, 0xbd]])
      == CommandResult { stdout: "(none) \"\u{fffd}\"\nNo font has \u{fffd}, at byte 0\n" }
  })
}

// `private` is one of the 256 characters from U+10FE00, and `high` is a byte from 0x80 up.
type Piece = sample(u8) | private(u8) | high(u8)

// None has a line break, so each run is printed on one line.
const samples: List<Text> = ["a", " ", "\t", "\"", "é", "א", "東", "\u{e0100}", "\u{fffd}", "😀"]

fn bytes_of(piece: Piece) -> List<u8> {
  match piece {
    :sample(pick) => copy samples[Int(pick) % samples.size].bytes
    :private(low) => "{Char.of(0x10fe00 + u32(low)) else panic("it's a character")}".into_bytes()
    :high(byte) => [byte | 0x80]
  }
}

test "the demo spells out each argument byte for byte, or else refuses" (drawn: List<List<Piece>>)
    with scenarios {
  arguments = drawn.map(pieces => pieces.flat_map(piece => bytes_of(piece)))
  scenarios.run(main, autostart: false, () => {
    if arguments.find_where(bytes => bytes.utf8() is none) is some(at) {
      expect run_demo(arguments) == refusal(at + 1)
    }

    // Most long arguments have a stray byte, so they're also tried without any.
    valid = drawn.map(pieces => {
      pieces.filter(piece => piece is not :high(_)).flat_map(piece => bytes_of(piece))
    })

    var stdout = ""
    for argument in valid {
      printed = run_demo([argument]).stdout
      expect_spelled_out(printed, argument)
      stdout.add(printed)
    }

    if not valid.is_empty() { expect run_demo(valid) == CommandResult { stdout } }
  })
}

// The runs add up to the argument, and each grapheme that's reported is at its offset there.
fn expect_spelled_out(printed: Str, argument: [u8]) {
  var spelled = ""
  for line in printed.lines() {
    if (line.strip_prefix("No font has ") else line.strip_prefix("The font for ")) is some(report) {
      (grapheme, rest) = report.trim_suffix(", is approximate").cut_text(", at byte ")
      offset = (rest else "").to_int() else panic("a report has an offset")
      expect argument.slice(offset, offset + grapheme.size) == grapheme.bytes
    } else {
      quoted = line.cut('"').1 else panic("a run is in quotes")
      spelled.add(quoted.trim_suffix("\""))
    }
  }

  expect spelled.bytes == argument
}
