// What a screen may hold, in the terms that its claims use. None of this is compiled.

import ./utf8 { code_at, next_char }

// Whether a code point is a character that can't command a terminal. The ranges are written out,
// so that the claims don't lean on the tests that the code makes.
pub spec fn is_safe(code: Int) -> Bool {
  is_character = 0 <= code < 0xd800 or 0xe000 <= code <= 0x10ffff
  is_control = code < 0x20 or 0x7f <= code <= 0x9f
  breaks_line = code is 0x2028 | 0x2029
  changes_direction = code is 0x61c | 0x200e | 0x200f | 0x202a..=0x202e | 0x2066..=0x2069
  is_character and not (is_control or breaks_line or changes_direction)
}

pub spec fn is_safe_text(text: [u8]) -> Bool {
  opaque

  is_utf8(text) and every code in utf8_chars(text) { is_safe(code) }
}

pub proof fn safe_texts_join(first: [u8], second: [u8]) {
  require is_safe_text(first), is_safe_text(second)
  claim is_safe_text(first + second)
}

pub proof fn one_more_is_safe(text: [u8], at: Int) {
  require is_utf8(text), text.is_boundary(at), at < text.size
  require is_safe_text(text[..at]), is_safe(code_at(text, at))

  spec next = at + utf8_width(text[at])
  claim text.is_boundary(next) and is_safe_text(text[..next])

  next_char(text, 0, at)
}

pub proof fn printable_is_safe(text: Str) {
  require not text.chars.any(char => char.is_unsafe_to_print())
  claim is_safe_text(text)
}
