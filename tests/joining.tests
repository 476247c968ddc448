// A terminal isn't given cells. It's given their text, and splits that into characters again. So
// the text of one cell mustn't join that of the next.

import cellgrid { Screen }
import unicode
import ./helpers { written }

fn flag_columns(characters: [Text]) -> List<Int> {
  var columns = List<Int>(), column = 0
  for text in characters {
    if text.char_list().count(char => char is '🇦'..='🇿') == 2 { columns.push(column) }
    column += unicode.display_width(text)
  }

  columns
}

// Printing the row takes just its columns, and shows just the flags that are in its cells.
fn expect_faithful(screen: Screen) {
  printed = screen.row(0).text()
  expect unicode.display_width(printed) == screen.width

  var characters = List<Text>()
  for column in 0..screen.width {
    if screen.character_at(column, 0) is some(character) and character.column == column {
      expect unicode.display_width(character.text) == character.width
      characters.push(character.text)
    }
  }

  expect flag_columns(unicode.graphemes(printed).map(text => copy text)) == flag_columns(characters)
}

// A character of each kind that joins others or is joined, and a | that starts another write.
const joiners = "|a#❤👩🏽🇫ﾞ\u{200d}\u{200b}\u{fe0f}\u{301}\u{93f}\u{d4e}\u{600}"

fn written_in_parts(text: Str) -> Screen {
  var screen = Screen.new(2 + 2 * text.char_count(), 1)
  for part in text.split('|') { screen.write(part) }
  screen
}

test "any four characters are printed as the cells that they were put in" {
  set_time_limit(120s)
  for a in joiners.chars {
    for b in joiners.chars {
      for c in joiners.chars {
        for d in joiners.chars { expect_faithful(written_in_parts("{a}{b}{c}{d}")) }
      }
    }
  }
}

// This relies on no list of the characters that join. Its neighbors are those whose widths a join
// could change, and each is a write of its own.
test "each of Unicode's characters takes just its columns, whatever is beside it" {
  set_time_limit(120s)
  neighbors: List<Text> = ["❤", "❤\u{fe0f}", "☝🏽", "👩\u{200d}", "🇫", "\u{d4e}"]
  var screen = Screen.new(32, 1)
  for code in 0x20..=0x10ffff {
    char = Char.of(u32(code)) else continue
    if unicode.category(char) is :unassigned | :private_use { continue }
    text = "{char}"
    screen.clear()
    screen.write(text)
    for neighbor in neighbors {
      screen.write(neighbor)
      screen.write(text)
    }

    expect unicode.display_width(screen.row(0).text()) == screen.width
  }
}

test "a chain of pictures is printed as its cells, however long it is" {
  expect_faithful(written_in_parts("👩\u{200d}".repeat(each(1..14)) + each("", "🚀", "|🚀")))
}

test "emoji in cells of their own don't join when they're printed" {
  (first, second) = each(("👍\u{200b}🏽", ""), ("👍", "🏽"), ("👩\u{200d}", "🚀"))
  var screen = written(6, 1, first)
  screen.write(second)
  expect screen.cursor.column == 4 and unicode.display_width(screen.row(0).text()) == 6
}

test "a stray flag letter doesn't take half of the flag after it" {
  expect unicode.graphemes(written(4, 1, "🇺\u{200b}🇸🇪").row(0).text()).has("🇸🇪")
}

test "an emoji after a prefix letter takes both of its columns" {
  var screen = Screen.new(6, 1)
  screen.write(each("\u{d4e}", "\u{111c2}", "\u{11a84}"))
  screen.write("❤\u{fe0f}x")
  expect screen.cursor.column == 4 and unicode.display_width(screen.row(0).text()) == 6
}

test "a prefix letter that shares a cell with its syllable is left as it is" {
  expect written_in_parts("\u{d4e}\u{d15}").row(0).text().trim() == "\u{d4e}\u{d15}"
}

test "a joiner that shapes a word is left as it is" {
  word = each("ශ්\u{200d}රී", "അവന്\u{200d}", "ه\u{200d}")
  expect written_in_parts(word).row(0).text().trim() == word
}

test "a stray joiner doesn't part a vowel sign from its letter" {
  expect written_in_parts("ප්\u{200d}රා\u{200d}").row(0).text().contains("රා")
}

test "a longer text is printed as its cells" (picks: List<u8>) {
  chars = joiners.char_list()
  expect_faithful(written_in_parts(picks.map(pick => "{chars[Int(pick) % chars.size]}").join("")))
}
