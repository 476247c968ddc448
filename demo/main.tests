import system { FakeLog, FakeStdout }

test "the demo sets a title, paints what changed, scrolls, and wraps before a wide character" {
  var stdout = FakeStdout.new()
  code = with Stdout, Console = edit stdout, Log = FakeLog.new() { main() }
  expect code == 0
  printed = stdout.out.utf8_lossy().replace("\u{1b}", "^")
  expect printed.starts_with("^]2;Today's menu^\\") and printed.count("^]") == 1
  expect printed.contains("^[4;13H^[0;2m (sold out)^[0m")
  expect printed.contains("^[2;4r^[1S^[r^[4;1HMango lassi")
  expect printed.contains("^[0;38;5;208;48;2;41;74;140m味噌ラ^[3;1Hーメン")
}
