import system { FakeLog, FakeStdout }

test "the demo repaints what changed, and wraps before a wide character" {
  var stdout = FakeStdout.new()
  code = with Console = edit stdout, Log = FakeLog.new() { main() }
  expect code == 0
  printed = stdout.out.utf8_lossy()
  expect printed.contains("\u{1b}[0;2m (sold out)\u{1b}[0m   \u{1b}[0m│ 12..23\n")
  expect printed.contains("\u{1b}[0;38;5;208;48;2;41;74;140m味噌ラ\u{1b}[0m \u{1b}[0m│ 0..13\n")
}
