import cellgrid { BadSize, Character, Mask, Position, Rect, Screen, Style }
import ./helpers { PlainWord, picture, text_of, written }

fn rewrapped(text: Str, old_width: Int, new_width: Int) -> Text {
  var screen = written(old_width, 3, text)
  expect screen.resize(new_width, 3) == 0
  picture(screen)
}

expect rewrapped("abcde\nf", 5, 3) == "abc>de |f  |"
expect rewrapped("abcde\nf", 3, 5) == "abcde|f    |     |"

test "a space at the edge is kept, and the gap that a wide character left isn't" {
  expect rewrapped("ab 日", 3, 5) == "ab 日|     |     |"
  expect rewrapped("ab日", 3, 5) == "ab日 |     |     |"
}

test "a tab at the edge leaves no space for a resize to show" {
  var screen = written(4, 2, "abcd\tx")
  expect picture(screen) == "abcd>x   |"
  expect screen.resize(8, 2) == 0 and picture(screen) == "abcdx   |        |"
  expect screen.cursor == Position { column: 5, row: 0 }
}

test "a wide character that no longer fits moves to the next row, with its style" (style: Style) {
  var screen = written(4, 2, "ab")
  screen.write("🇫🇷", style)
  expect screen.resize(3, 2) == 0 and picture(screen) == "ab >🇫🇷 |"
  expect screen.character_at(0, 1) == Character { text: "🇫🇷", style, column: 0, width: 2 }
}

test "a highlight across a row doesn't push the next line down" {
  bar = Style { inverse: true }
  var screen = written(8, 2, "a\nb")
  screen.restyle(Rect { column: 0, row: 0, width: 8, height: 1 }, bar, Mask.all())
  expect screen.resize(3, 2) == 0 and picture(screen) == "a  |b  |"
  expect screen.character_at(2, 0)?.style == bar
}

test "rows are dropped from the top, but never the cursor's" {
  (column, expected) = each((7, "ef>gh|"), (2, "cd>ef|"), (0, "ab>cd|"))
  var screen = written(8, 5, "abcdefgh")
  screen.move_to(column, 0)
  expect screen.resize(2, 2) == 2 and picture(screen) == expected
}

test "the spaces before the cursor give way to the text above them" {
  var screen = written(80, 4, "one\ntwo\n")
  screen.move_to(79, 2)
  expect screen.resize(20, 4) == 0 and screen.cursor == Position { column: 19, row: 3 }
  expect picture(screen).replace(" ", "") == "one|two|>|"
}

test "the blank rows above a parked cursor give way before any text does" {
  (height, dropped, expected) = each((3, 0, "one|two||"), (2, 1, "two||"))
  var screen = written(10, 6, "one\ntwo")
  screen.move_to(0, 5)
  expect screen.resize(10, height) == dropped and picture(screen).replace(" ", "") == expected
  expect screen.cursor == Position { column: 0, row: height - 1 }
}

test "a line that ended in the rows that gave way isn't joined to the cursor's" {
  (spaces, expected) = each((" \n   ", "ab|  |"), ("     ", "ab>  |"))
  var screen = written(2, 4, "ab{spaces}")
  expect screen.resize(2, 2) == 0 and picture(screen) == expected
}

test "a row that's parted from the rest of its line keeps no skipped cell" {
  var screen = written(4, 3, "abc日\r  \n")
  expect screen.resize(4, 2) == 0 and screen == written(4, 2, "abc\n")
}

test "a refused size changes nothing" {
  var screen = written(4, 2, "日本")
  expect screen.resize(1, 2) fails BadSize { width: 1, height: 2 }
  expect screen == written(4, 2, "日本")
}

type SmallWidth = Int where 2 <= it <= 9

test "resizing between two writes is the same as starting at the last size" (
  first: List<PlainWord>,
  second: List<PlainWord>,
  widths: [SmallWidth; 3],
) {
  (start, end) = (text_of(first), text_of(second))
  height = first.size + second.size + 1
  var screen = written(widths[0], height, start)
  for width in widths { expect screen.resize(width, height) == 0 }
  screen.write(end)

  // A resize lets go of the spaces at the end of a finished line.
  var trimmed = copy start
  while trimmed.contains(" \n") and widths.any(width => width != widths[0]) {
    trimmed = trimmed.replace(" \n", "\n")
  }

  expected = written(widths[2], height, trimmed + end)
  expect picture(screen) == picture(expected) and screen == expected
}

// Counts the rows down to the last one that has text.
fn text_rows(screen: Screen) -> Int {
  var count = 0
  for row in 0..screen.height {
    if not screen.row(row).text().is_blank() { count = row + 1 }
  }

  count
}

// Marks the cursor's place, and returns each line that has text, with its wrapping undone.
fn marked_lines(take screen: Screen) -> List<Text> {
  screen.move_to(0, screen.cursor.row)
  screen.write("#")
  picture(screen).replace(">", "").replace(" ", "").split('|').filter_map(line => {
    if line.is_empty() { none } else { copy line }
  })
}

type FewWords = List<PlainWord> where it.size <= 12

// It's compared with a resize that has room for every row.
test "a resize drops rows only if its text and the cursor's row don't fit" (
  picks: FewWords,
  old_width: SmallWidth,
  width: SmallWidth,
  column: u8,
  row: u8,
) {
  var before = written(old_width, picks.size + 4, text_of(picks))
  before.move_to(Int(column) % (old_width + 1), Int(row) % before.height)
  var roomy = copy before
  expect roomy.resize(width, 5 * before.height) == 0
  needed = text_rows(roomy) + Int(roomy.cursor.row >= text_rows(roomy))
  for height in 1..=max(needed, roomy.cursor.row + 1) {
    var screen = copy before
    expect screen.resize(width, height) == max(needed - height, 0)
    expect screen.cursor.column == roomy.cursor.column
    if needed > height { continue }
    for at in 0..text_rows(roomy) { expect screen.row(at).text() == roomy.row(at).text() }
    expect marked_lines(screen) == marked_lines(roomy)
  }
}
