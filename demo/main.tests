import system { FakeStdout }

test "the demo prints each run, and then what no font has" {
  var stdout = FakeStdout.new()
  with Console = edit stdout { print_runs(fonts(), "a (東) א") }
  expect stdout.out.utf8_lossy() == """
    Serif  "a ("
    Mincho "東"
    Serif  ") "
    (none) "א"
    No font has א, at byte 8

    """
}
