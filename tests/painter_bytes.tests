// The exact bytes of some paints. The painter's other tests mostly look at what a terminal shows.

import cellgrid { Painter, Screen, Style }
import ./helpers { written }

// Paints a frame, and returns the output with a ^ for each escape.
fn sent(edit painter: Painter, frame: Screen) -> Text {
  var out = ""
  painter.paint(frame, edit out)
  expect not out.contains("^")
  out.replace("\u{1b}", "^")
}

fn painter_after(frame: Screen) -> Painter {
  var painter = Painter.new()
  _ = sent(edit painter, frame)
  painter
}

test "a cursor that moves is just placed, and stops at the last column" {
  var frame = written(6, 2, "ab")
  var painter = painter_after(frame)
  for (column, row, expected) in [(4, 1, "^[2;5H"), (6, 0, "^[1;6H"), (5, 0, "")] {
    frame.move_to(column, row)
    expect sent(edit painter, frame) == expected
  }
}

test "a frame that shrank and grew back is only painted afresh after forgetting" {
  afresh = "^[?25l^[0m^[r^[2J^[1;1Hab^[2;1Hcd^[?25h"
  var frame = written(6, 2, "ab\ncd"), painter = Painter.new()
  expect sent(edit painter, frame) == afresh
  for width in [3, 6] { _ = frame.resize(width, 2) }
  expect sent(edit painter, frame) == ""
  painter.forget()
  expect sent(edit painter, frame) == afresh
}

test "a symbol is printed over spaces in its style, and the cursor is placed after it" {
  var frame = Screen.new(6, 1)
  var painter = painter_after(frame)
  frame.write("☰", Style { background: :indexed(4) })
  frame.write("x")
  expect sent(edit painter, frame) == "^[?25l^[0;48;5;4m  ^[1;1H☰^[1;3H^[0mx^[?25h"
}

test "wrapping is off for a cluster that could reach past the end of its row" {
  var painter = painter_after(Screen.new(4, 1))
  expect sent(edit painter, written(4, 1, "ab👍🏽")) == "^[?25lab  ^[1;3H^[?7l👍🏽^[?7h^[1;4H^[?25h"
}

test "the spaces that a cluster could cover are printed, and the rest are erased" {
  var frame = written(8, 1, "abcdefgh")
  var painter = painter_after(frame)
  frame.clear()
  frame.write("👍🏽")
  expect sent(edit painter, frame) == "^[?25l^[1;1H  ^[1;1H👍🏽^[1;3H  ^[K^[1;3H^[?25h"
}
