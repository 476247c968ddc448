// Draws a menu, moves its selection, scrolls it and narrows it. It paints the top left of the
// terminal, where a full-screen program would give its frames the terminal's own size.

import cellgrid { Color, Mask, Painter, Rect, Screen, Style }
import tasks

data Display { painter: Painter, buffer: Text = "" }

fn Display.show(edit self, frame: Screen) {
  @buffer.clear()
  @painter.paint(frame, edit @buffer)
  Stdout.write(@buffer)
  _ = Stdout.flush()
  _ = tasks.sleep(1s)
}

fn highlight(edit frame: Screen, row: Int, background: Color) {
  area = Rect { column: 0, row, width: frame.width, height: 1 }
  frame.restyle(area, Style { background }, Mask { background: true })
}

fn main() {
  var frame = Screen.new(26, 4), display = Display { painter: Painter.new() }
  display.painter.set_title("Today's menu")
  frame.write("Today's menu\n", Style { bold: true, underline: true })
  frame.write("Pho\u{31b}\u{309} bo\u{300} 🇻🇳\nRamen ")
  frame.write("味噌ラーメン\n", Style { foreground: :indexed(208) })
  frame.write("Cre\u{300}me bru\u{302}le\u{301}e")
  blue = Color.nearest(40, 70, 140)
  highlight(edit frame, 1, blue)
  display.show(frame)

  highlight(edit frame, 1, :default)
  highlight(edit frame, 2, blue)
  frame.write(" (sold out)", Style { dim: true })
  display.show(frame)

  frame.scroll_rows(1, 4, 1)
  frame.write("\rMango lassi")
  display.show(frame)

  _ = frame.resize(13, 7)
  frame.write("\n")  // This leaves a row for the shell's prompt.
  display.show(frame)
}
