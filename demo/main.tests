import system { FakeLog, FakeStdout }

test "the demo colours its terms, and finds the ones under a click" {
  var stdout = FakeStdout.new()
  with Console = edit stdout, Log = FakeLog.new() { main() }
  out = stdout.out.utf8_lossy()
  expect out.contains("\n  \u{1b}[36m9999\u{1b}[39m,\n)\u{1b}[0m\n")
  expect out.ends_with("  the call tax(price, 20)\n  the number 20\n")
}
