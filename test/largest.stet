// Runs the built package at the limits of its format, which the other tests are too slow to reach.

import cellgrid { Painter, Rect, Screen, diff }

fn check(holds: Bool, what: Str) {
  if not holds { panic("not true: {what}") }
}

// The second pass uses the last index that a cell can hold, and the third has to reclaim some.
fn overwrite_the_widest_row_with_clusters() {
  width = 1 << 20
  var screen = Screen.new(width, 1), shown = Screen.new(width, 1)
  for pair in ["a\u{301}b\u{301}", "c\u{301}d\u{301}", "e\u{301}f\u{301}"] {
    text = pair.repeat(width / 2)
    screen.write("\r{text}")
    shown.apply(diff(shown, screen))
    check(shown.row(0).text() == text, "the widest row reads back")
  }
}

// Making every row of the new width before dropping any would take terabytes.
fn turn_a_tall_screen_into_a_wide_one() {
  var screen = Screen.new(2, 500_000)
  screen.write("日\n".repeat(499_999))
  check(screen.resize(1 << 20, 2) == 499_998, "all but two rows are dropped")
  check(screen.row(0).text().trim() == "日", "the last line is kept")
}

// Each text is a single cluster to Unicode, and would take hours if splitting it were quadratic.
fn write_enormous_clusters() {
  var screen = Screen.new(5, 2)
  accented = "e" + "\u{301}".repeat(1_000_000)
  screen.write(accented)
  check(screen.character_at(0, 0)?.text == accented, "a million accents share a cell")
  screen.write("\u{1100}".repeat(1_000_000))
  check(screen.row(1).text() == "\u{1100}\u{1100} ", "a cluster that's too wide is wrapped")
  screen.write("\n" + "👩\u{200d}".repeat(1_000_000) + "🚀")
  check(screen.character_at(0, 1)?.text == "🚀", "a chain of pictures is wrapped")
}

// The time depends on the text, and not on how much of the pane is out of sight.
fn slide_an_enormous_pane() {
  var screen = Screen.new(4, 2)
  pane = Rect { column: -2, row: -5_000_000, width: 1 << 56, height: 1 << 56 }
  text = "日本語\n".repeat(5_000_000) + "a日bc語\n" + "日本語\n".repeat(5_000_000)
  check(screen.write_in(pane, text) == "", "the pane has room for every line")
  check(screen.row(0).text() == " bc ", "the line in sight is clipped at both edges")
}

// Paints two frames, and returns what the second one sent and how long both took.
fn paint_both(first: Screen, second: Screen) -> (Text, Duration) {
  var painter = Painter.new(), out = ""
  start = Clock.monotonic()
  painter.paint(first, edit out)
  out.clear()
  painter.paint(second, edit out)
  (out, Clock.monotonic() - start)
}

fn tall_frame(width: Int, text_of: fn(Int) -> Text) -> Screen {
  var frame = Screen.new(width, 100_000)
  frame.write(List.filled_by(frame.height, text_of).join("\n"))
  frame
}

fn scroll_many_rows_that_are_alike() {
  first = tall_frame(2, row => if row == 50_000 { "zz" } else { ["ab", "cd"][row % 2] })
  var second = copy first
  second.scroll(1)
  (sent, time) = paint_both(first, second)
  check(sent.size < 100, "the rows are scrolled")
  check(time < 1s, "both paints take under a second")
}

// Together the bands go through more than a billion rows.
fn scroll_many_bands_a_long_way() {
  first = tall_frame(24, row => "{row} ".repeat(4))
  second = tall_frame(24, row => if row < 25_000 { "{50_000 + 2 * row} ".repeat(4) } else { "" })
  (sent, time) = paint_both(first, second)
  check(sent.count("S") == 25_000, "each band is scrolled")
  check(time < 5s, "the time doesn't depend on how far they go")
}

fn paint_the_widest_rows_of_clusters() {
  var first = Screen.new(1 << 20, 2)
  first.write("a\u{301}b".repeat(1 << 19) + "👍🏽".repeat(1 << 19))
  var second = copy first
  second.scroll(1)
  check(paint_both(first, second).0.size < 100, "the widest row is scrolled")
}

fn send_an_enormous_title() {
  frame = Screen.new(2, 1)
  var painter = Painter.new(), out = ""
  painter.paint(frame, edit out)
  out.clear()
  painter.set_title("a日\u{1b}\u{202e}".repeat(5_000_000))
  for _ in 0..2 { painter.paint(frame, edit out) }
  sent = "a日\u{fffd}".repeat(5_000_000)
  check(out == "\u{1b}]2;{sent}\u{1b}\\", "the title is sent once, whole and safe")
}

fn main() {
  overwrite_the_widest_row_with_clusters()
  turn_a_tall_screen_into_a_wide_one()
  write_enormous_clusters()
  slide_an_enormous_pane()
  scroll_many_rows_that_are_alike()
  scroll_many_bands_a_long_way()
  paint_the_widest_rows_of_clusters()
  send_an_enormous_title()
}
