// A painter and the terminal that all of its output goes to.

import cellgrid { Colors, Painter, Screen }
import ./terminal { Fill, Terminal }

pub data Session { painter: Painter, colors: Colors, terminal: Terminal }

pub fn Session.new(frame: Screen, fill: Fill, colors: Colors = :full) -> Session {
  terminal = Terminal.spoiled(frame.width, frame.height, fill)
  Session { painter: Painter.new(colors), colors, terminal }
}

// Starts a session by painting a frame. The test runs once with each way of erasing.
pub fn showing(frame: Screen, colors: Colors = :full) -> Session {
  var session = Session.new(frame, each(Fill.all), colors)
  session.paint(frame)
  session
}

// Returns what was sent.
pub fn Session.send(edit self, frame: Screen, hide_cursor: Bool = false) -> ignorable Text {
  var out = "earlier"
  @painter.paint(frame, edit out, hide_cursor)
  sent = out.strip_prefix("earlier") else panic("a paint only appends")
  @terminal.receive(sent, frame)
  sent
}

// Like `send`, and checks that the terminal then shows the frame.
pub fn Session.paint(edit self, frame: Screen, hide_cursor: Bool = false) -> ignorable Text {
  sent = @send(frame, hide_cursor)
  @terminal.expect_to_show(frame, @colors)
  expect @terminal.is_cursor_visible == not hide_cursor
  sent
}

// Also gives the terminal the frame's size.
pub fn Session.spoil(edit self, frame: Screen) {
  @terminal = Terminal.spoiled(frame.width, frame.height, @terminal.fill)
}
