// Text can't send commands to the terminal, whichever of the fast paths it takes.

import cellgrid { Rect, Screen }
import ./helpers { written }

// Writes a row of 80 in both ways, and reads it back.
fn read_back(text: Str) -> Text {
  var pane = Screen.new(80, 1)
  expect pane.write_in(Rect { column: 0, row: 0, width: 80, height: 1 }, text) == ""
  expect written(80, 1, text).row(0).text() == pane.row(0).text()
  pane.row(0).text().trim_end_chars(" ")
}

test "a control character is replaced in any column of a long line" {
  letter = each("x", "─", "я")
  control = each("\u{0}", "\u{1b}", "\u{1f}", "\u{7f}", "\u{80}", "\u{9b}", "\u{9f}", "\u{2028}")
  for column in 0..80 {
    (left, right) = (letter.repeat(column), letter.repeat(79 - column))
    expect read_back("{left}{control}{right}") == "{left}\u{fffd}{right}"
  }
}

test "each control character is replaced in the middle of a block of letters" {
  (left, right) = ("a".repeat(20), "b".repeat(30))
  for code in 0..0xa0 {
    if code is '\t' | '\n' | '\r' | 0x20..=0x7e { continue }
    expect read_back("{left}{Char(u8(code))}{right}") == "{left}\u{fffd}{right}"
  }
}

test "a mark that changes the direction of text is left out in any column of a long line" {
  (letter, mark) = (each("x", "─"), each("\u{61c}", "\u{200f}", "\u{202e}", "\u{2066}"))
  for column in 0..80 {
    text = "{letter.repeat(column)}{mark}{letter.repeat(80 - column)}"
    expect read_back(text) == letter.repeat(80)
  }
}

test "a control character can't hide in a cluster" {
  (left, right) = each(("e\u{301}", "\u{301}"), ("\u{600}", "1"), ("👩\u{200d}", "🚀"), ("🇫", "🇷"))
  shown = read_back("{left}{each("\u{1b}", "\u{7f}", "\u{9b}", "\u{202e}")}{right}")
  expect not shown.chars.any(char => char.is_unsafe_to_print())
}
