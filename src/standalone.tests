test "the shortcut for common characters agrees with Unicode on each of them" {
  set_time_limit(120s)
  for code in 0..0x20100 {
    char = Char.of(u32(code)) else continue
    text = "{char}"
    (found, size, width) = read_char(text, 0)
    expect found == code and size == text.size and width == exact_width(code)
    if is_break(text, 0) {
      expect unicode.grapheme_count("a{char}가{char}각{char}") == 6
    }

    if width == 0 { continue }
    expect unicode.char_width(char) == width and not char.is_unsafe_to_print()

    // Of the classes that segmentation knows, these characters are in those of a, 가, 각 and 🚀.
    expect unicode.grapheme_count("a{char}{char}가{char}각{char}🚀{char}a") == 10
  }
}

test "each byte is counted as printable or not, in each place" {
  for place in 0..8 {
    for byte in 0..256 {
      var bytes: [u8; 8] = " ~ ~~  ~"
      bytes[place] = u8(byte)
      expect count_printable(bytes.load_le64(0)) == if byte is 0x20..=0x7e { 8 } else { place }
    }
  }
}

test "each character that's taken for drawing stands alone in one column" {
  for code in 0..0x10000 {
    if count_drawing([u32(code); 8]) > 0 { expect exact_width(code) == 1 }
  }
}
