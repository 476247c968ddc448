fn split(text: Str, max_ascii: Size = 80) -> List<Piece> {
  var pieces = Pieces.new(text), all = List<Piece>()
  while pieces.next(max_ascii) is some(piece) { all.push(piece) }
  all
}

fn narrow(char: Char) -> Piece { :glyph(:char(char, false)) }

expect split("") == []
expect split("abcde", 3) == [:ascii("abc"), :ascii("de")]
expect split("a\t\r\n") == [:ascii("a"), :tab, :carriage_return, :line_feed]
expect split("é日") == [narrow('é'), :glyph(:char('日', true))]

test "an accent stays with its letter, even at the limit" {
  expect split("cafe\u{301}", each(4, 80)) == [:ascii("caf"), :glyph(:cluster("e\u{301}", false))]
}

test "an emoji of several characters is one wide cluster" {
  emoji = each("🇫🇷", "👍🏽", "❤\u{fe0f}", "1\u{fe0f}\u{20e3}", "👩\u{200d}🚀")
  expect split(emoji) == [:glyph(:cluster(emoji, true))]
}

test "a cluster of more than two columns is split, and keeps its width" {
  expect split("क्षि!")
    == [:glyph(:cluster("क्", false)), narrow('ष'), narrow('\u{93f}'), :ascii("!")]
  expect split("a🏽") == [narrow('a'), :glyph(:char('🏽', true))]
}

test "an accent with no letter is kept" {
  expect split("\n\u{301}") == [:line_feed, :glyph(:lone_marks("\u{301}"))]
}

test "invisible characters take no cell" {
  expect split(each("\u{200b}", "\u{feff}", "\u{202e}")) == [:invisible]
}

test "control characters are replaced" {
  expect split(each("\u{0}", "\u{1b}", "\u{7f}", "\u{9b}", "\u{2028}")) == [narrow('\u{fffd}')]
}

test "no piece is unsafe to print, and each is as wide as it says" (text: Text) {
  for piece in split(text) {
    (shown, width) = match piece {
      :ascii(ascii) => ("{ascii}", ascii.size)
      :glyph(:char(char, is_wide)) => ("{char}", 1 + Int(is_wide))
      :glyph(:cluster(cluster, is_wide)) => ("{cluster}", 1 + Int(is_wide))
      :glyph(:lone_marks(marks)) => (" {marks}", 1)
      else => continue
    }

    expect not shown.chars.any(char => char.is_unsafe_to_print())
    expect unicode.display_width(shown) == width
  }
}

test "the shortcut for common characters agrees with Unicode on each of them" {
  set_time_limit(120s)
  for code in 0..0x10000 {
    width = standalone_width(code) else continue
    char = try Char.of(u32(code))
    expect unicode.char_width(char) == width and not char.is_unsafe_to_print()

    // Of the classes that segmentation knows, these characters are in those of a, 가 and 각.
    expect unicode.grapheme_count("a{char}{char}가{char}각{char}a") == 8
  }
}
