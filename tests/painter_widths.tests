// Paints on terminals that don't draw each character as the frame has it.

import cellgrid { Rect, Screen, Style }
import random
import ./helpers { written }
import ./session { Session }
import ./terminal { Fill }

const samples: List<Text> = [
  "a",
  "bcd",
  " ",
  "   ",
  "é",
  "─",
  "日",
  "本語",
  "e\u{301}",
  "🇯🇵",
  "कि",
  "น้ำ",
  "❤\u{fe0f}",
]

const styles = [Style {}, Style {}, Style { background: :indexed(4), underline: true }]

// Changes a few cells at a time, so that most characters have unchanged neighbors.
fn change(edit frame: Screen, edit rng: random.Rng) {
  (column, row) = (rng.below(frame.width), rng.below(frame.height))
  area = Rect { column, row, width: frame.width - column, height: 1 }
  text = List.filled_by(1 + rng.below(3), _ => samples[rng.below(samples.size)]).join("")
  match rng.below(8) {
    0 => frame.erase(area)
    1 => frame.scroll(rng.below(3) - 1)
    else => _ = frame.write_in(area, text, styles[rng.below(styles.size)])
  }
}

test "each cell shows the frame, however a terminal draws and whatever was there" (seed: u32) {
  set_time_limit(120s)
  var rng = random.new(seed)
  var frame = Screen.new([2, 3, 7, 20][rng.below(4)], 1 + rng.below(3))
  var session = Session.new(frame, Fill.all[rng.below(2)])
  session.terminal.joins_clusters = rng.below(4) == 0
  session.terminal.erases_halves = rng.below(2) == 0
  for _ in 0..30 {
    for _ in 0..=rng.below(3) { change(edit frame, edit rng) }
    session.paint(frame)
    expect session.paint(frame) == ""
  }
}

test "a flag or a syllable shows whole over half of a wide character" {
  (before, after) =
    each((" 日本", "🇯🇵日本"), (" 日本", "कि日本"), (" 日本", "น้ำ日本"), ("a日", "🇫🇷é"))

  var session = Session.new(Screen.new(8, 1), each(Fill.all))
  (session.terminal.joins_clusters, session.terminal.erases_halves) = (false, true)
  for text in [before, after] { session.paint(written(8, 1, text)) }
}

test "a symbol that's drawn narrow, or not at all, leaves the rest of its row in place" {
  (symbol, columns, expected) = each(('☰', 1, "☰  Menu 2   "), ('\u{1fae9}', 0, "   Menu 2   "))
  var session = Session.new(Screen.new(12, 1), each(Fill.all))
  session.terminal.own_widths[symbol] = columns
  for text in ["abcdefghi", "{symbol} Menu 1", "{symbol} Menu 2"] {
    session.send(written(12, 1, text))
  }

  expect session.terminal.text(0) == expected
}
