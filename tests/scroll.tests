import cellgrid { Rect, Style }
import ./helpers { picture, written }

fn erased(column: Int, row: Int, width: Size) -> Text {
  var screen = written(4, 3, "abcd日本ef")
  screen.erase(Rect { column, row, width, height: 1 })
  picture(screen)
}

test "erasing half of a wide character erases it all" {
  expect erased(1, 1, 1) == "abcd>  本>ef  |"
}

test "erasing the end of a row ends its line, and erasing all of it ends the line above" {
  expect erased(2, 1, 9) == "abcd>日  |ef  |"
  expect erased(0, 1, 4) == "abcd|    |ef  |"
}

test "a cleared screen is written from the top" {
  var screen = written(2, 2, "abcde")
  screen.clear()
  screen.write("x")
  expect picture(screen) == "x |  |"
}

test "every cell of a cleared screen has the style that was asked for" (style: Style) {
  var screen = written(2, 2, "日ab")
  screen.clear(style)
  expect screen.character_at(each(0, 1), each(0, 1))?.style == style
}

fn scrolled(top: Size, bottom: Size, count: Int) -> Text {
  var screen = written(2, 5, "..aabbccddee")
  screen.scroll_rows(top, bottom, count)
  picture(screen)
}

expect scrolled(0, 5, 2) == "cc>dd>ee|  |  |"
expect scrolled(0, 5, -2) == "  |  |aa>bb>cc|"
expect scrolled(1, 4, 1) == "aa|cc>dd|  |ee|"
expect scrolled(1, 4, -1) == "aa|  |bb>cc|ee|"
expect scrolled(1, 4, 0) == "aa>bb>cc>dd>ee|"
expect scrolled(2, 2, 1) == "aa>bb>cc>dd>ee|"

test "scrolling further than there are rows blanks them" {
  expect scrolled(1, 4, each(3, -3, Int.max_value(), Int.min_value())) == "aa|  |  |  |ee|"
}

test "the rows that come in have the style that was asked for" {
  blue = Style { background: :indexed(4) }
  var screen = written(2, 2, "abcd")
  screen.scroll(1, blue)
  expect screen.character_at(1, 0)?.style == Style {} and screen.character_at(1, 1)?.style == blue
}
