fn split(text: Str) -> List<Piece> {
  var pieces = Pieces.new(text), all = List<Piece>()
  while pieces.next() is some(piece) { all.push(piece) }
  all
}

fn narrow(char: Char) -> Piece { :glyph(:char(char, false)) }

expect split("") == []
expect split("ab") == [narrow('a'), narrow('b')]
expect split("a\t\r\n") == [narrow('a'), :tab, :carriage_return, :line_feed]
expect split("é日") == [narrow('é'), :glyph(:char('日', true))]

test "an accent stays with its letter" {
  expect split("fe\u{301}") == [narrow('f'), :glyph(:cluster("e\u{301}", false))]
}

test "an emoji of several characters is one wide cluster" {
  emoji = each("🇫🇷", "👍🏽", "❤\u{fe0f}", "1\u{fe0f}\u{20e3}", "👩\u{200d}🚀")
  expect split(emoji) == [:glyph(:cluster(emoji, true))]
}

test "a cluster of more than two columns is split, and keeps its width" {
  expect split("क्षि!")
    == [:glyph(:cluster("क्", false)), narrow('ष'), narrow('\u{93f}'), narrow('!')]
  expect split("a🏽") == [narrow('a'), :glyph(:joins_previous("🏽", true))]
}

test "an accent with no letter is kept" {
  expect split("\n\u{301}") == [:line_feed, :glyph(:lone_marks("\u{301}"))]
}

test "invisible characters take no cell" {
  expect split(each("\u{200b}", "\u{feff}", "\u{202e}")) == [:invisible]
}

test "control characters are replaced" {
  expect split(each("\u{0}", "\u{1b}", "\u{7f}", "\u{9b}", "\u{2028}")) == [narrow('\u{fffd}')]
}

test "no piece is unsafe to print, and each is as wide as it says" (text: Text) {
  for piece in split(text) {
    (shown, width) = match piece {
      :glyph(:char(char, is_wide)) => ("{char}", 1 + Int(is_wide))
      :glyph(
        :cluster(cluster, is_wide)
          | :joins_next(cluster, is_wide)
          | :joins_previous(cluster, is_wide)
      ) => ("{cluster}", 1 + Int(is_wide))
      :glyph(:lone_marks(marks)) => (" {marks}", 1)
      else => continue
    }

    expect not shown.chars.any(char => char.is_unsafe_to_print())
    expect unicode.display_width(shown) == width
  }
}

test "the shortcut for accents agrees with Unicode on each of them" {
  (letter, width) = each(("e", 1), ("1", 1), ("я", 1), ("日", 2), ("가", 2), ("🚀", 2), ("❤", 1))
  for code in 0x2ff..=0x370 {
    text = "{letter}{try Char.of(u32(code))}"
    expect first_common_cluster(text) == (unicode.first_graphemes(text, 1).size, width)
    expect unicode.display_width(unicode.first_graphemes(text, 1)) == width
  }
}

test "the prefixes are just the characters that Unicode joins to any letter after them" {
  set_time_limit(120s)
  for code in 0..=0x10ffff {
    char = Char.of(u32(code)) else continue
    expect is_prefix(code) == (unicode.grapheme_count("{char}a") == 1)
  }
}

test "an accent doesn't join a soft hyphen" {
  expect split("\u{ad}\u{301}") == [narrow('\u{ad}'), :glyph(:lone_marks("\u{301}"))]
}

test "the shortcut for accents agrees with Unicode on each character that might have one" {
  set_time_limit(120s)
  for code in 0..0x20000 {
    char = Char.of(u32(code)) else continue
    text = "{char}\u{301}"
    (size, width) = first_common_cluster(text) else continue
    expect size == unicode.first_graphemes(text, 1).size and width == unicode.display_width(text)
  }
}

test "the shortcut for flags agrees with Unicode on each of them" {
  for first in 0x1f1e6..=0x1f1ff {
    for second in 0x1f1e6..=0x1f1ff {
      flag = "{try Char.of(u32(first))}{try Char.of(u32(second))}"
      expect first_common_cluster(flag) == (8, 2)
      expect unicode.grapheme_count(flag) == 1 and unicode.display_width(flag) == 2
    }
  }
}
