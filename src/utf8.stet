// Facts about UTF-8 that several proofs use. None of this is compiled.

// The character that starts at a byte of the text, or -1 if none does.
pub spec fn code_at(text: [u8], at: Int) -> Int {
  if 0 <= at < text.size and utf8_whole(text, at) { utf8_point(text, at) } else { -1 }
}

pub proof fn chars_join(text: [u8], start: Int, middle: Int, end: Int) {
  require is_utf8(text), start <= middle <= end <= text.size
  require text.is_boundary(start), text.is_boundary(middle)
  claim utf8_chars(text[start..end])
    == utf8_chars(text[start..middle]) + utf8_chars(text[middle..end])

  utf8_chars_join(text[start..middle], text[middle..end])
}

pub proof fn next_char(text: [u8], start: Int, at: Int) {
  require is_utf8(text), start <= at < text.size, text.is_boundary(start), text.is_boundary(at)

  spec next = at + utf8_width(text[at])
  claim utf8_whole(text, at) and text.is_boundary(next)
  claim utf8_chars(text[start..next]) == utf8_chars(text[start..at]) + [code_at(text, at)]

  chars_join(text, start, at, next)
}

pub proof fn one_char(text: [u8], char: Char) {
  require code_at(text, 0) == Int(char), char.utf8_size() == text.size
  claim utf8_of(Int(char)) == text
}
