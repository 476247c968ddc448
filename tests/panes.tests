// Text is laid out in the whole of a pane, however much of that is on the screen.

import cellgrid { Rect, Screen, Style }
import ./helpers { Word, picture, text_of, written }

test "a pane that slides off the top loses its first line" {
  var screen = Screen.new(6, 3)
  expect screen.write_in(Rect { column: 0, row: -1, width: 6, height: 3 }, "one\ntwo\nsix") == ""
  expect picture(screen) == "two   |six   |      |"
}

test "a pane's lines break at its own edge, and not at the screen's" {
  var screen = Screen.new(6, 3)
  expect screen.write_in(Rect { column: 4, row: 0, width: 4, height: 2 }, "abcdefghij") == "ij"
  expect picture(screen) == "    ab|    ef|      |"
}

test "a wide character that the screen's edge cuts is a space in the text's style" {
  bold = Style { bold: true }
  var screen = written(6, 1, "......")
  expect screen.write_in(Rect { column: -1, row: 0, width: 8, height: 1 }, "日abcd本x", bold) == "x"
  expect picture(screen) == " abcd |"
  for column in 0..6 { expect screen.character_at(column, 0)?.style == bold }
}

test "a pane that's off the screen still returns what doesn't fit it" {
  var screen = Screen.new(6, 1)
  expect screen.write_in(Rect { column: 9, row: 0, width: 2, height: 1 }, "abc") == "c"
  tall = Rect { column: 0, row: -1_000_000_000_000, width: 1, height: 2_000_000_000_000 }
  expect screen.write_in(tall, "日") == "日"
  expect screen == Screen.new(6, 1)
}

type Column = Int where -14 <= it <= 10
type Row = Int where -6 <= it <= 4
type PaneWidth = Int where 0 <= it <= 20
type PaneHeight = Int where 0 <= it <= 8

fn dotted(width: Int, height: Int) -> Screen { written(width, height, ".".repeat(width * height)) }

// It's compared with the same pane on a screen that's large enough.
test "a pane shows the same text in the same places wherever it's put" (
  picks: List<Word>,
  column: Column,
  row: Row,
  width: PaneWidth,
  height: PaneHeight,
) {
  (text, bold) = (text_of(picks), Style { bold: true })
  var whole = dotted(22, 9), screen = dotted(9, 3)
  rest = whole.write_in(Rect { column: 0, row: 0, width, height }, text, bold)
  expect screen.write_in(Rect { column, row, width, height }, text, bold) == rest
  for y in 0..screen.height {
    for x in 0..screen.width {
      shown = try screen.character_at(x, y)
      expected = whole.character_at(x - column, y - row) else (try whole.character_at(21, 8))
      is_cut = expected.width == 2 and not (0 <= column + expected.column < screen.width - 1)
      expect shown.text == (if is_cut { " " } else { expected.text })
      expect shown.style == expected.style
    }
  }
}

test "a pane may be as large and as far away as its numbers allow" {
  largest = 1 << 56
  column = each(Int.min_value(), -largest, 6, Int.max_value())
  row = each(Int.min_value(), -largest, 0, Int.max_value())
  (width, height, rest) =
    each((largest, largest, ""), (largest, 1, "日c"), (1, largest, "日c"), (2, 3, "c"))
  var screen = Screen.new(6, 1)
  expect screen.write_in(Rect { column, row, width, height }, "a\tb\n日c") == rest
  expect screen == Screen.new(6, 1)
}

test "a wide character that's moved to a pane's fifth row starts at its left edge" {
  var screen = Screen.new(6, 6)
  pane = Rect { column: 1, row: 0, width: 4, height: 5 }
  expect screen.write_in(pane, "aaaabbbbccccddd日eeff") == "ff"
  expect picture(screen) == " aaaa | bbbb | cccc | ddd  | 日ee |      |"
}

test "each row of a tall pane starts at its left edge, however the row above ended" {
  (line, shown) =
    each(("abcd", ".abcd.|"), ("ab\n", ".ab...|"), ("日a", ".日a..|"), ("a\t", ".a....|"))
  top = each(0, 2, -150)
  var screen = written(6, 300, "\n......".repeat(300))
  expect screen.write_in(Rect { column: 1, row: top, width: 4, height: 500 }, line.repeat(501))
    == line
  expect picture(screen) == "......|".repeat(max(top, 0)) + shown.repeat(300 - max(top, 0))
}
