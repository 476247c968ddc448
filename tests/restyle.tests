import cellgrid { Mask, Rect, Screen, Style }
import ./helpers { picture, written }

const bold = Style { bold: true }

fn bold_cells(screen: Screen) -> Text {
  var out = ""
  for row in 0..screen.height {
    for column in 0..screen.width {
      out.push(if screen.character_at(column, row)?.style == bold { '#' } else { '.' })
    }

    out.push('|')
  }

  out
}

fn emboldened(column: Int, row: Int, width: Size, height: Size) -> Text {
  var screen = written(5, 2, "日a本bcdef")
  screen.restyle(Rect { column, row, width, height }, bold, Mask.all())
  bold_cells(screen)
}

test "a wide character that's half in the rectangle is restyled whole" {
  expect emboldened(1, 0, 3, 2) == "#####|.###.|"
}

test "an empty rectangle restyles nothing, even in the middle of a character" {
  expect emboldened(1, 0, 0, 2) == ".....|.....|"
}

test "the part of a rectangle that's off the screen is ignored" {
  expect emboldened(-2, 1, 4, 9) == ".....|##...|"
  expect emboldened(each(Int.min_value(), Int.max_value()), 0, 1 << 56, 2) == ".....|.....|"
}

test "a mask can set one part and clear another, and leaves the rest" {
  var screen = Screen.new(2, 1)
  screen.write("a", Style { foreground: :indexed(1), bold: true, italic: true })
  screen.restyle(
    Rect { column: 0, row: 0, width: 1, height: 1 },
    Style { background: :indexed(4), underline: true },
    Mask { background: true, bold: true },
  )

  expect screen.character_at(0, 0)?.style
    == Style { foreground: :indexed(1), background: :indexed(4), italic: true }
}

test "restyling never changes text" (text: Text, area: Rect, style: Style, mask: Mask) {
  var screen = written(5, 4, "{text}e\u{301}日本🇫🇷")
  before = picture(screen)
  screen.restyle(area, style, mask)
  expect picture(screen) == before
}
