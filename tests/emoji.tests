// Texts that are built from a known answer, so that these tests share no rule with the package.

import cellgrid { Character, Rect, Screen, Style }
import unicode

table Picture | text: Str {
  woman       | "👩"
  toned_woman | "👩🏽"
  rocket      | "🚀"
  heart       | "❤\u{fe0f}"
  finger      | "☝🏿"
  england     | "🏴\u{e0067}\u{e0062}\u{e0065}\u{e006e}\u{e0067}\u{e007f}"
}

// `display_width` takes up to four joined pictures for one emoji, which is as many as a family has.
type MorePictures = List<Picture> where it.size <= 3

// Each of these is one character of two columns.
type Emoji = flag | keycap | joined(Picture, MorePictures)

fn Emoji.text(self) -> Text {
  match self {
    :flag => "🇯🇵"
    :keycap => "#\u{fe0f}\u{20e3}"
    :joined(first, rest) => first.text + rest.map(picture => "\u{200d}{picture.text}").join("")
  }
}

// Each of these takes a column, and is a part of the cluster before it.
table Mark    | text: Str {
  voicing     | "ﾞ"
  thai_vowel  | "\u{e33}"
  hindi_vowel | "\u{93f}"
}

type Indent = Int where 0 <= it <= 4

test "an emoji is one double-width character, whatever marks follow it" (
  emoji: Emoji,
  marks: List<Mark>,
  indent: Indent,
) {
  text = "a".repeat(indent) + emoji.text() + marks.map(mark => mark.text).join("")
  var screen = Screen.new(4, marks.size + 2)
  if each(true, false) {
    screen.write(text)
  } else {
    expect screen.write_in(Rect { column: 0, row: 0, width: 4, height: screen.height }, text) == ""
  }

  (column, row) = if indent <= 2 { (indent, 0) } else { (0, 1) }
  expect screen.character_at(column, row)
    == Character { text: emoji.text(), style: Style {}, column, width: 2 }

  var line = Screen.new(marks.size + 6, 1)
  line.write(text)
  expect line.cursor.column == unicode.display_width(text)
}

test "a chain of more than four pictures is split into emoji of four" {
  four = "👩\u{200d}".repeat(4)
  var screen = Screen.new(6, 1)
  screen.write("{four}{four}🚀")
  expect screen.cursor.column == 6 and screen.character_at(4, 0)?.text == "🚀"
}
