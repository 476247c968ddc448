// Paints on terminals that don't draw each character as the frame has it.

import cellgrid { Painter, Rect, Screen, Style }
import random
import unicode
import ./helpers { written }
import ./session { Session }
import ./terminal { Fill, Quirks }

const letters: List<Text> = ["a", "bcd", " ", "   ", "é", "─", "日", "本語"]
const clusters: List<Text> = ["e\u{301}", "🇯🇵", "कि", "น้ำ", "❤\u{fe0f}"]
const oversized: List<Text> = ["👍🏽", "☝🏽", "👨\u{200d}👩\u{200d}👧", "👩\u{200d}❤\u{fe0f}"]
const symbols = "☰👍\u{1fae9}"
const samples: List<Text> = letters + clusters + oversized + symbols.chars.map(symbol => "{symbol}")

const styles = [Style {}, Style {}, Style { background: :indexed(4), underline: true }]

// Changes a few cells at a time, so that most characters have unchanged neighbors.
fn change(edit frame: Screen, edit rng: random.Rng) {
  (column, row) = (rng.below(frame.width), rng.below(frame.height))
  area = Rect { column, row, width: frame.width - column, height: 1 }
  text = List.filled_by(1 + rng.below(3), _ => samples[rng.below(samples.size)]).join("")
  match rng.below(8) {
    0 => frame.erase(area)
    1 => frame.scroll(rng.below(3) - 1)
    else => _ = frame.write_in(area, text, styles[rng.below(styles.size)])
  }
}

test "each cell shows the frame, however a terminal draws and whatever was there" (seed: u32) {
  set_time_limit(120s)
  var rng = random.new(seed)
  var frame = Screen.new([2, 3, 7, 20][rng.below(4)], 1 + rng.below(3))
  var session = Session.new(frame, Fill.all[rng.below(2)])
  session.terminal.quirks.splits_clusters = rng.below(4) != 0
  session.terminal.quirks.erases_halves = rng.below(2) == 0
  for symbol in symbols.chars { session.terminal.quirks.own_widths[symbol] = rng.below(3) }
  for _ in 0..30 {
    for _ in 0..=rng.below(3) { change(edit frame, edit rng) }
    session.paint(frame)
    expect session.paint(frame) == ""
  }
}

test "a flag or a syllable shows whole over half of a wide character" {
  (before, after) =
    each((" 日本", "🇯🇵日本"), (" 日本", "कि日本"), (" 日本", "น้ำ日本"), ("a日", "🇫🇷é"))

  var session = Session.new(Screen.new(8, 1), each(Fill.all))
  session.terminal.quirks = Quirks { splits_clusters: true, erases_halves: true }
  for text in [before, after] { session.paint(written(8, 1, text)) }
}

test "a symbol that's drawn narrow, or not at all, leaves the rest of its row in place" {
  (symbol, columns, expected) = each(('☰', 1, "☰  Menu 2   "), ('\u{1fae9}', 0, "   Menu 2   "))
  var session = Session.new(Screen.new(12, 1), each(Fill.all))
  session.terminal.quirks.own_widths[symbol] = columns
  for text in ["abcdefghi", "{symbol} Menu 1", "{symbol} Menu 2"] {
    session.send(written(12, 1, text))
  }

  expect session.terminal.text(0) == expected
}

fn wide_characters(property: Str) -> List<Char> {
  var found = List<Char>()
  for range in (unicode.property_ranges(property) else panic("no such property")).chunks(2) {
    for code in range[0]..=range[1] {
      if Char.of(u32(code)) is some(char) and unicode.char_width(char) == 2 { found.push(char) }
    }
  }

  found
}

// The pictographs include the code points that are set aside for future emoji.
test "any double-width emoji or symbol may be drawn narrow, or not at all" {
  set_time_limit(120s)
  var session = Session.new(Screen.new(5, 1), :default_background)
  columns = each(0, 1)
  for symbol in wide_characters(each("Emoji", "Extended_Pictographic", "Symbol", "Other_Number")) {
    session.terminal.quirks.own_widths[symbol] = columns
    for text in ["vwxyz", "a{symbol}bz"] { session.paint(written(5, 1, text)) }
  }
}

test "double-width letters, digits and punctuation are sent as plainly as ASCII" {
  set_time_limit(120s)
  wide = ["Letter", "Decimal_Number", "Letter_Number", "Punctuation", "Space_Separator"].flat_map(
    wide_characters
  ).filter(char => char is not '〰' | '〽' and unicode.grapheme_count("{char}{char}") == 2)
  text = "a─{Text.from_chars(wide)}"
  frame = written(2 * wide.size + 3, 1, text)
  var painter = Painter.new(), out = ""
  painter.paint(frame, edit out, hide_cursor: true)
  expect out == "\u{1b}[?25l\u{1b}[0m\u{1b}[r\u{1b}[2J\u{1b}[1;1H{text}"
}

fn splitting_clusters(width: Int) -> Session {
  var session = Session.new(Screen.new(width, 1), each(Fill.all))
  session.terminal.quirks.splits_clusters = true
  session
}

test "a skin tone that's drawn by itself doesn't stay on its neighbors" {
  rest = each(" cd   ", "      ")
  var session = splitting_clusters(8)
  for (text, shown) in [("ab", "ab"), ("👍🏽", "👍"), ("ab", "ab")] {
    frame = written(8, 1, text + rest)
    session.send(frame)
    expect session.terminal.text(0) == shown + rest
    expect session.send(frame) == ""
  }
}

test "a code point that reaches one cell too far isn't left in half by erasing the rest of the row" {
  var session = splitting_clusters(8)
  session.terminal.quirks.erases_halves = true
  for text in ["abcdef", "☝🏽"] { session.paint(written(8, 1, text)) }
}

test "a family that's drawn one by one doesn't stay on the flag beside it" {
  var session = splitting_clusters(12)
  for text in ["ab", "👨\u{200d}👩\u{200d}👧"] { session.send(written(12, 1, "{text}🇯🇵 cd ef")) }
  expect session.terminal.cells(0)[..4] == ["👨", "", "🇯", "🇵"]
  expect session.terminal.text(0) == "👨🇯🇵 cd ef  "
}

test "a terminal that gives a cluster one column shifts nothing, and leaves nothing behind" {
  frame = written(6, 1, "❤\u{fe0f}xy")
  var session = splitting_clusters(6)
  if each(false, true) { session.paint(written(6, 1, "abcdef")) }
  session.send(frame)
  expect session.terminal.cells(0) == ["❤", " ", "x", "y", " ", " "]
}

test "a terminal that gives a cluster more columns doesn't wrap it" {
  text = "abcdef"[..each(2..=6)] + each("👩\u{200d}🚀", "👍🏽")
  frame = written(8, 2, "top\n{text}")
  var session = Session.new(frame, :default_background)
  session.terminal.quirks.splits_clusters = true
  session.send(frame)
  expect session.terminal.text(0) == "top     " and session.terminal.is_wrapping_on
}

// Some terminals would put the accent on the letter before, if wrapping were off.
test "wrapping stays on for a cluster whose code points fit" {
  frame = written(4, 1, each("abce\u{301}", "👩\u{200d}🚀", "ab🇫🇷"))
  var session = Session.new(frame, :default_background)
  expect not session.paint(frame).contains("?7")
}
