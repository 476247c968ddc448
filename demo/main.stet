// Draws a menu, moves its selection and narrows it. Each frame is printed with the runs that a
// terminal would have had to repaint.

import cellgrid { Color, Mask, Rect, Run, Screen, Style }

fn color_codes(color: Color, layer: Int) -> Text {
  if color.rgb24() is some((red, green, blue)) { return ";{layer};2;{red};{green};{blue}" }
  if color is :indexed(index) { ";{layer};5;{index}" } else { "" }
}

fn escape_sequence(style: Style) -> Text {
  var codes = color_codes(style.foreground, 38) + color_codes(style.background, 48)
  flags = [
    (style.bold, 1),
    (style.dim, 2),
    (style.italic, 3),
    (style.underline, 4),
    (style.blink, 5),
    (style.inverse, 7),
    (style.hidden, 8),
    (style.strike, 9),
  ]

  for (is_set, code) in flags {
    if is_set { codes.add(";{code}") }
  }

  "\u{1b}[0{codes}m"
}

// A full-screen program would move the terminal's cursor to the run's row and start first.
fn painted(run: Run) -> Text {
  var out = ""
  run.each_span((span, style) => {
    out.add(escape_sequence(style))
    span.add_text(edit out)
  })

  out + escape_sequence(Style {})
}

// Brings `shown` up to date with `frame`, and prints it.
fn present(title: Str, frame: Screen, edit shown: Screen) {
  patch = cellgrid.diff(shown, frame)
  shown.apply(patch)

  border = "─".repeat(shown.width)
  Console.print("{title}\n┌{border}┐")
  for row in 0..shown.height {
    ranges = patch.runs.filter(run => run.row == row).map(run => " {run.start}..{run.end}")
    Console.print("│{painted(shown.row(row))}│{ranges.join("")}")
  }

  Console.print("└{border}┘")
}

fn highlight(edit frame: Screen, row: Int, background: Color) {
  area = Rect { column: 0, row, width: frame.width, height: 1 }
  frame.restyle(area, Style { background }, Mask { background: true })
}

fn main() {
  var frame = Screen.new(26, 4), shown = Screen.new(26, 4)
  frame.write("Today's menu\n", Style { bold: true, underline: true })
  frame.write("Pho\u{31b}\u{309} bo\u{300} 🇻🇳\nRamen ")
  frame.write("味噌ラーメン\n", Style { foreground: :indexed(208) })
  frame.write("Cre\u{300}me bru\u{302}le\u{301}e")
  blue = Color.nearest(40, 70, 140)
  highlight(edit frame, 1, blue)
  present("The first frame", frame, edit shown)

  highlight(edit frame, 1, :default)
  highlight(edit frame, 2, blue)
  frame.write(" (sold out)", Style { dim: true })
  present("The selection moves", frame, edit shown)

  dropped = frame.resize(13, 6)
  present("Narrower, with {dropped} rows dropped", frame, edit shown)
}
