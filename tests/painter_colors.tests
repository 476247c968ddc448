import cellgrid { Colors, Painter, Screen, Style }
import ./session { showing }
import ./terminal { Ink }

table five_inks(colors: Colors) -> List<Ink> {
  :full       => [:rgb(41, 74, 140), :rgb(165, 165, 165), :rgb(115, 0, 0), :indexed(3), :default]
  :palette256 => [:indexed(24), :indexed(248), :indexed(52), :indexed(3), :default]
  :no_color   => [:default, :default, :default, :default, :default]
}

fn five_cells() -> Screen {
  var frame = Screen.new(5, 1)
  frame.write("a", Style { foreground: :rgb15(5, 9, 17), bold: true, dim: true })
  frame.write("b", Style { foreground: :rgb15(20, 20, 20), dim: true })
  frame.write("c", Style { foreground: :rgb15(14, 0, 0) })
  frame.write("d", Style { foreground: :indexed(3) })
  frame.write("e")
  frame
}

test "each setting maps the colors, and keeps the styles" {
  colors = each(Colors.all)
  looks = showing(five_cells(), colors).terminal.rows[0].map(spot => spot.look)
  expect looks.map(look => look.foreground) == five_inks(colors)
  expect looks.map(look => look.modes.keys()) == [[1, 2], [2], [], [], []]
}

test "full color is the default" {
  var painter = Painter.new(), out = ""
  painter.paint(five_cells(), edit out)
  expect out.contains(";38;2;41;74;140m")
}

// The terminal's check measures the distance to every entry.
test "every RGB color becomes the nearest entry of the palette" {
  set_time_limit(120s)
  var frame = Screen.new(1024, 32)
  for n in 0..1 << 15 {
    frame.write(" ", Style { background: :rgb15(u8(n >> 10), u8((n >> 5) & 31), u8(n & 31)) })
  }

  _ = showing(frame, :palette256)
}

test "a change of color that the setting hides isn't sent" {
  var frame = Screen.new(4, 1)
  frame.write("ab", Style { foreground: :rgb15(31, 0, 0) })
  var session = showing(frame, each(Colors.palette256, Colors.no_color))
  frame.write("\rab", Style { foreground: :indexed(196) })
  expect session.paint(frame) == ""
}
