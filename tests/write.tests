import cellgrid { BadSize, Character, Position, Rect, Screen, Style }
import ./helpers { picture, written }

test "a size that can't work is refused" {
  (width, height) = each((1, 5), (0, 0), (-3, 5), (5, 0), (1_048_577, 1), (2, Int.max_value()))
  expect Screen.new(width, height) fails BadSize { .. }
}

expect "{BadSize { width: 1, height: 5 }}"
  == "a screen needs 2 to 1048576 columns and a row, not 1x5"

expect picture(written(4, 3, "abcdef\ng")) == "abcd>ef  |g   |"
expect picture(written(4, 2, "abcd\r\ne")) == "abcd|e   |"
expect picture(written(4, 1, "abc\rx")) == "xbc |"
expect picture(written(10, 2, "a\tb\tc")) == "a       b >c         |"
expect picture(written(4, 1, "\u{1b}[m")) == "\u{fffd}[m |"
expect picture(written(2, 1, "\u{301}x")) == "\u{a0}\u{301}x|"

test "a wide character that doesn't fit moves to the next row" {
  expect picture(written(4, 2, "ab日")) == "ab日|    |"
  expect picture(written(4, 2, "abc日")) == "abc >日  |"
  expect picture(written(2, 1, "a日")) == "日|"
}

test "an emoji stays whole when a mark after it takes a column of its own" {
  expect picture(written(4, 2, "abc🇯🇵ﾞ")) == "abc >🇯🇵ﾞ |"
  expect picture(written(4, 2, "a👍🏽ﾞ")) == "a👍🏽ﾞ|    |"
}

test "the cell that a wide character skips is blanked, with any character that it was half of" {
  var screen = written(4, 2, "日本")
  screen.move_to(3, 0)
  screen.write("語")
  expect picture(screen) == "日  >語  |"
}

test "the screen scrolls only when there's more text than cells" {
  var screen = written(2, 2, "abcd")
  expect picture(screen) == "ab>cd|" and screen.cursor == Position { column: 2, row: 1 }
  screen.write("e")
  expect picture(screen) == "cd>e |"
}

test "either cell of a wide character gives back its text and style" (style: Style) {
  text = each("日", "👩\u{200d}🚀")
  var screen = written(4, 1, "a")
  screen.write(text, style)
  expect screen.character_at(each(1, 2), 0) == Character { text, style, column: 1, width: 2 }
}

test "there's no character off the screen" {
  (column, row) = each((-1, 0), (4, 0), (0, -1), (0, 2))
  expect Screen.new(4, 2).character_at(column, row) is none
}

// Shows the screen, and then the text that was left over.
fn in_pane(column: Int, width: Size, text: Str) -> Text {
  var screen = written(5, 2, ".....\n.....")
  rest = screen.write_in(Rect { column, row: 0, width, height: 2 }, text)
  expect screen.cursor == Position { column: 5, row: 1 }
  picture(screen) + rest
}

expect in_pane(1, 3, "abcdefgh") == ".abc.|.def.|gh"
expect in_pane(1, 3, "abc\ndef\ngh") == ".abc.|.def.|gh"
expect in_pane(1, 3, "ab日本") == ".ab..|.日..|本"
expect in_pane(1, 3, "ab\rc\td") == ".cb..|.d...|"
expect in_pane(3, 9, "abc") == "...ab|.....|"
expect in_pane(-1, 3, "abc") == "bc...|.....|"
expect in_pane(5, 3, "abc") == ".....|.....|"
expect in_pane(-6, 11, "a\tb") == "..b..|.....|"

test "a wide character stays out of a pane of one column" {
  expect in_pane(0, 1, "a日b") == "a....|.....|日b"
}

test "an accent joins its letter in any column of a long line" {
  (letter, column) = (each("x", "─"), each(0..90))
  text = "{letter.repeat(column + 1)}\u{301}{letter.repeat(89 - column)}"
  screen = written(90, 1, text)
  expect picture(screen) == "{text}|" and screen.character_at(column, 0)?.text == "{letter}\u{301}"
}

test "just the code points that stand for bad bytes are replaced" {
  screen = written(6, 1, "a\u{10fe7f}\u{10fe80}\u{10feff}\u{10ff00}b")
  for column, text in ["a", "\u{10fe7f}", "\u{fffd}", "\u{fffd}", "\u{10ff00}", "b"] {
    expect screen.character_at(column, 0) == Character { text, style: Style {}, column, width: 1 }
  }
}

test "an accent only joins a letter that came in the same write" {
  var apart = written(4, 1, "e")
  apart.write("\u{301}")
  expect apart.character_at(0, 0)?.text == "e" and apart.character_at(1, 0)?.text == "\u{a0}\u{301}"
  expect apart.cursor == Position { column: 2, row: 0 }

  together = written(4, 1, "e\u{301}")
  expect together.character_at(0, 0)?.text == "e\u{301}"
  expect together.cursor == Position { column: 1, row: 0 }
}
