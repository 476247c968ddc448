// What a paint leaves on a terminal. The files painter_*.tests each take one subject further, and
// session.tests and terminal.tests have the helpers that they share.

import cellgrid { Mask, Rect, Screen, Style }
import ./helpers { written }
import ./session { showing }

test "the first paint assumes nothing, and nor does one after forgetting" {
  var frame = Screen.new(6, 3)
  frame.write("ab日", Style { bold: true })
  var session = showing(frame)
  expect session.terminal.text(0) == "ab日  " and session.terminal.text(2) == "      "
  expect (session.terminal.column, session.terminal.row) == (4, 0)
  expect session.paint(frame) == ""

  frame.move_to(0, 1)
  session.paint(frame)
  expect session.terminal.printed == "" and session.terminal.erasures == 0
  expect session.paint(frame, hide_cursor: true) == "\u{1b}[?25l"
  expect session.paint(frame, hide_cursor: true) == ""

  session.spoil(frame)
  session.painter.forget()
  session.paint(frame, hide_cursor: each(false, true))
}

test "the last column neither wraps nor scrolls, and a new size is painted afresh" {
  var frame = written(4, 2, "abcdefgh")
  var session = showing(frame)
  expect session.terminal.text(0) == "abcd" and session.terminal.text(1) == "efgh"
  expect (session.terminal.column, session.terminal.row) == (3, 1)
  for (column, text, expected) in [(2, "日", "ef日"), (3, "x", "ef x")] {
    frame.move_to(column, 1)
    frame.write(text)
    session.paint(frame)
    expect session.terminal.text(0) == "abcd" and session.terminal.text(1) == expected
  }

  _ = frame.resize(8, 2)
  session.spoil(frame)
  session.paint(frame)
  expect session.terminal.text(0) == "abcdef x" and session.terminal.text(1) == "        "
}

test "only what changed is printed" {
  var session = showing(written(20, 2, "one two three\nfour"))
  session.paint(written(20, 2, "One two threE\nfour"))
  expect session.terminal.printed == "OE"
}

test "whether a row wraps isn't sent" {
  var session = showing(written(3, 2, "ab日"))
  expect session.paint(written(3, 2, "ab\n日")) == ""
}

test "each style is sent by itself, and doesn't leak into the next cell" {
  style = each(
    Style { bold: true },
    Style { dim: true },
    Style { italic: true },
    Style { underline: true },
    Style { blink: true },
    Style { inverse: true },
    Style { hidden: true },
    Style { strike: true },
    Style { foreground: :indexed(0) },
    Style { background: :indexed(255) },
    Style { foreground: :rgb15(0, 0, 0), background: :rgb15(31, 1, 2) },
  )

  var frame = Screen.new(4, 1)
  for _ in 0..2 {
    frame.write("a", style)
    frame.write("b")
  }

  _ = showing(frame)
}

test "a few unchanged cells are printed only where that's shorter than moving" {
  var session = showing(written(20, 1, "a123b1234c─d"))
  session.paint(written(20, 1, "A123B1234C─D"))
  expect session.terminal.printed == "A123BCD"
}

test "the default spaces that end a row are erased, and styled ones are printed" {
  var frame = written(200, 2, "abcdefghij".repeat(20))
  var session = showing(frame)
  frame.clear()
  frame.write("ok")
  expect session.paint(frame).size <= 50
  expect session.terminal.printed == "ok"

  spaces = Rect { column: 2, row: 0, width: 198, height: 1 }
  frame.restyle(spaces, Style { underline: true, background: :indexed(4) }, Mask.all())
  session.paint(frame)
}

test "the end of a row is erased in the default style, whatever was printed before it" {
  var frame = written(20, 1, "abcdefghijklmnopqrst")
  var session = showing(frame)
  frame.clear()
  frame.write("ok", Style { background: :indexed(4) })
  session.paint(frame)
}

test "with no colors, colored spaces are erased too" {
  var frame = written(20, 1, "abcdefghijklmnopqrst")
  var session = showing(frame, :no_color)
  frame.clear(Style { background: :indexed(4) })
  session.paint(frame)
  expect session.terminal.printed == ""
}
