// Text is laid out in the whole of a pane, however much of that is on the screen.

import cellgrid { Rect, Screen, Style }
import ./helpers { picture, written }

test "a pane that slides off the top loses its first line" {
  var screen = Screen.new(6, 3)
  expect screen.write_in(Rect { column: 0, row: -1, width: 6, height: 3 }, "one\ntwo\nsix") == ""
  expect picture(screen) == "two   |six   |      |"
}

test "a pane's lines break at its own edge, and not at the screen's" {
  var screen = Screen.new(6, 3)
  expect screen.write_in(Rect { column: 4, row: 0, width: 4, height: 2 }, "abcdefghij") == "ij"
  expect picture(screen) == "    ab|    ef|      |"
}

test "a wide character that the screen's edge cuts is a space in the text's style" {
  bold = Style { bold: true }
  var screen = written(6, 1, "......")
  expect screen.write_in(Rect { column: -1, row: 0, width: 8, height: 1 }, "日abcd本x", bold) == "x"
  expect picture(screen) == " abcd |"
  for column in 0..6 { expect screen.character_at(column, 0)?.style == bold }
}

test "a pane that's off the screen still returns what doesn't fit it" {
  var screen = Screen.new(6, 1)
  expect screen.write_in(Rect { column: 9, row: 0, width: 2, height: 1 }, "abc") == "c"
  tall = Rect { column: 0, row: -1_000_000_000_000, width: 1, height: 2_000_000_000_000 }
  expect screen.write_in(tall, "日") == "日"
  expect screen == Screen.new(6, 1)
}
