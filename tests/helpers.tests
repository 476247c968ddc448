import cellgrid { Screen }

pub fn written(width: Int, height: Int, text: Str) -> Screen {
  var screen = Screen.new(width, height)
  screen.write(text)
  screen
}

// Shows each row, and after it a > if it wraps or a | if it doesn't.
pub fn picture(screen: Screen) -> Text {
  var out = ""
  for row in 0..screen.height {
    out.add("{screen.row(row).text()}{if screen.wraps(row) { ">" } else { "|" }}")
  }

  out
}
