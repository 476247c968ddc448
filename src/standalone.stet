// Most characters stand alone: two of them never form a cluster. Text that keeps to those skips
// Unicode's segmentation, and goes straight from UTF-8 into cells.

import masks
import unicode
import ./cell { Cell, Code, are_halves }
import ./safety { is_safe }
import ./style { StyleBits }
import ./utf8 { chars_join, code_at, next_char }

part proofs/standalone

type Columns = u8 where it <= 2

table is_standalone(code: Int) -> Bool {
  0x20..=0x7e       => true  // ASCII
  0xa0..=0x2ff      => true  // Latin
  0x370..=0x482     => true  // Greek and Cyrillic
  0x48a..=0x590     => true  // More Cyrillic, and Armenian
  0x5d0..=0x5ff     => true  // Hebrew letters
  0x620..=0x64a     => true  // Arabic letters
  0x1e00..=0x200a   => true  // Latin and Greek with more accents
  0x2010..=0x2027   => true  // Dashes and quotes
  0x2030..=0x205f   => true  // More punctuation
  0x2070..=0x20cf   => true  // Superscripts and currencies
  0x2100..=0x2bff   => true  // Arrows, boxes, blocks, Braille and other signs
  0x2e80..=0x3029   => true  // CJK radicals and punctuation
  0x3030..=0x3098   => true  // Hiragana
  0x309b..=0xa4ff   => true  // Katakana and Han
  0xac00..=0xd7af   => true  // Hangul syllables
  0xe000..=0xfaff   => true  // Private use, where fonts keep their icons
  0xff00..=0xff9d   => true  // Full-width and half-width forms
  0x1f200..=0x1f3fa => true  // Emoji, up to the skin tones
  0x1f400..=0x1faff => true  // More emoji
  else              => false
}

// Returns the width of a character that stands alone, or 0 for any other.
fn exact_width(code: Int) -> Columns {
  claim never panics
  claim terminates

  if not is_standalone(code) { return 0 }
  u8(unicode.char_width(Char.of(u32(code)) else panic("no surrogate stands alone")))
}

// The `exact_width` of each 16 characters, where they share one, and otherwise 0. It's quicker to
// list the long stretches than to ask about them in every build.
table block_width(first: Int) -> Columns {
  0x20..=0x6f                    => 1
  0xa0..=0x2ff or 0x370..=0x47f  => 1
  0x490..=0x58f or 0x5d0..=0x5ff => 1
  0x620..=0x63f                  => 1
  0x1e00..=0x1fff                => 1
  0x2010..=0x201f                => 1
  0x2100..=0x230f                => 1
  0x2400..=0x25ef                => 1
  0x27c0..=0x2b0f                => 1
  0x3000..=0x301f                => 2
  0x3050..=0x308f                => 2
  0x30a0..=0x30ff                => 2
  0x3400..=0x9fff                => 2
  0xac00..=0xd79f                => 2
  0xe000..=0xf8ff                => 1
  0xff10..=0xff5f                => 2
  else                           => 0
}

const block_widths: List<Columns> = List.filled_by(0x1000, block => block_width(block * 16))

// The width that the fast code gives a character. A test shows that it's always `exact_width`.
pub spec fn standalone_width(code: Int) -> Int {
  claim 0 <= result <= 2
  claim if result > 0 { is_safe(code) }

  if 0x80 <= code <= 0x10ffff {
    if block_width(code) != 0 { block_width(code) } else { exact_width(code) }
  } else {
    Int(0x20 <= code <= 0x7e)
  }
}

pub spec fn is_one_wide_character(text: [u8]) -> Bool {
  standalone_width(code_at(text, 0)) == 2 and text.size == utf8_width(text[0])
}

// Returns the code, size and `exact_width` of the character that starts at `at`.
pub inline fn read_char(text: [u8], at: Size) -> (Code, Size, Int) {
  require at < text.size
  proved require is_utf8(text) and text.is_boundary(at)
  claim 0 <= result.2 <= 2
  claim result.1 == utf8_width(text[at])
  claim result.0 == code_at(text, at)
  claim result.2 == standalone_width(result.0)

  lead = Int(text[at])
  if lead < 0x80 { return (lead, 1, Int(is_printable(u8(lead)))) }
  second = Int(text[at + 1] & 63)
  if lead < 0xe0 {
    code = ((lead & 31) << 6) | second
    return (code, 2, width_of(code))
  }

  if lead < 0xf0 {
    code = ((lead & 15) << 12) | (second << 6) | Int(text[at + 2] & 63)
    return (code, 3, width_of(code))
  }

  code =
    ((lead & 7) << 18) | (second << 12) | (Int(text[at + 2] & 63) << 6) | Int(text[at + 3] & 63)
  (code, 4, exact_width(code))
}

inline fn width_of(code: Int) -> Columns {
  require 0 <= code < 0x10000
  claim if code >= 0x80 { result == standalone_width(code) }

  prove lists_each_block
  width = block_widths[code >> 4]
  if width != 0 { width } else { exact_width(code) }
}

inline fn is_printable(byte: u8) -> Bool { byte -% 0x20 < 0x5f }

// No character whose UTF-8 starts with one of these bytes joins a standalone one before it.
const never_joins: List<Bool> =
  List.filled_by(256, byte => byte is 0..=0xcb | 0xce..=0xd1 | 0xe4..=0xe9 | 0xeb | 0xec)

// Whether it's plain that a standalone character which ends at `at` is a whole cluster.
pub inline fn is_break(text: [u8], at: Size) -> Bool {
  proved require is_utf8(text)

  at >= text.size or never_joins[text[at]] or read_char(text, at).2 != 0
}

// Puts the standalone characters at the start of `text` in the cells from `start`, as far as they
// fit before `limit`. Returns how many bytes they took, and the column after them.
pub inline fn put_standalone(
  text: [u8],
  style: StyleBits,
  edit cells: [Cell],
  start: Size,
  limit: Size,
) -> (Size, Size) {
  require start <= limit <= cells.size
  proved require is_utf8(text)
  claim start <= result.1 <= limit
  claim result.0 <= text.size
  claim text.is_boundary(result.0)
  claim is_typeset(cells, old cells, start, result.1, utf8_chars(text[..result.0]), style)
  claim if start + standalone_width(code_at(text, 0)) > limit { result == (0, start) }

  spec job = Job { text, style, before: cells, start }
  var at: Size = 0, column = start
  while at < text.size and column < limit {
    invariant job.has_reached(cells, at, column)

    spec earlier = cells
    lead = text[at]
    has_room = column + 8 <= cells.size
    if lead < 0x80 and has_room {
      // Whole blocks take a branch of their own, so that the next needn't wait for this one's
      // count.
      if at + 8 < text.size
          and column + 8 <= limit
          and count_printable(text.load_le64(at)) == 8
          and text[at + 8] < 0x80 {
        put_eight(edit cells, column, ascii_codes(text.load_le64(at)), style)
        proof more_ascii(job, earlier, cells, at, column, 8)
        at += 8
        column += 8
        while at + 32 < text.size and column + 32 <= limit and is_plain_block(text[at..at + 33]) {
          // Each block takes the same job further.
          invariant job.has_reached(cells, at, column)

          spec before_block = cells
          put_block(edit cells, column, text[at..at + 32], style)
          proof more_ascii(job, before_block, cells, at, column, 32)
          at += 32
          column += 32
        }

        continue
      }

      bytes = eight_bytes(text, at)
      var count = min(count_printable(bytes), limit - column)
      if not is_break(text, at + count) { count -= 1 }
      if count <= 0 { break }
      put_some(edit cells, column, count, ascii_codes(bytes), style)
      proof more_ascii(job, earlier, cells, at, column, count)
      at += count
      column += count
      continue
    }

    if lead == 0xe2 and has_room and at + 24 <= text.size {
      codes = decode_eight(text[at..at + 24])
      drawn = count_drawing(codes)
      if drawn == 8 and column + 8 <= limit and is_break(text, at + 24) {
        put_eight(edit cells, column, codes, style)
        proof more_drawing(job, earlier, cells, at, column, codes)
        at += 24
        column += 8
        continue
      }

      var count = min(drawn, limit - column)
      if not is_break(text, at + 3 * count) { count -= 1 }
      if count > 0 {
        put_some(edit cells, column, count, codes, style)
        proof more_drawing(job, earlier, cells, at, column, codes[..count])
        at += 3 * count
        column += count
        continue
      }
    }

    (code, size, width) = read_char(text, at)
    if width == 0 or column + width > limit or not is_break(text, at + size) { break }
    put_one(edit cells, column, code, width, style)
    proof one_more(job, earlier, cells, at, column, column + width)
    at += size
    column += width
  }

  (at, column)
}

// The cells from `start` up to `end` are these standalone characters in one style, and the others
// are as they were.
pub spec fn is_typeset(
  cells: [Cell],
  before: [Cell],
  start: Int,
  end: Int,
  codes: [Int],
  style: StyleBits,
) -> Bool {
  opaque

  claim if result {
    0 <= start <= end <= cells.size and cells.size == before.size
  }

  is_same_outside(cells, before, start, end)
    and cells[start..end] == cells_of(codes, style)
    and (every code in codes { standalone_width(code) > 0 })
    and every i in start..end {
      not cells[i].is_cluster()
        and standalone_width(cells[i].code()) > 0
        and (if cells[i].kind() == :wide { i + 1 < end and are_halves(cells[i], cells[i + 1]) })
        and (if cells[i].kind() == :tail { i > start and are_halves(cells[i - 1], cells[i]) })
    }
}

// The plain way to turn standalone characters into cells, which is one at a time.
pub spec fn cells_of(codes: [Int], style: StyleBits) -> [Cell] {
  last = codes.last() else return []
  cells_of(codes[..codes.size - 1], style) + cells_of_char(last, style)
}

spec fn cells_of_char(code: Int, style: StyleBits) -> [Cell] {
  if not (0 <= code <= 0x10ffff) { return [] }
  match standalone_width(code) {
    1 => [Cell.of_code(code, :narrow, style)]
    2 => [Cell.of_code(code, :wide, style), Cell.of_char(' ', :tail, style)]
    else => []
  }
}

spec fn is_narrow(cell: Cell, code: Int, style: StyleBits) -> Bool {
  0 <= code <= 0xffff and cell == Cell.of_code(code, :narrow, style)
}

spec fn is_same_outside(cells: [Cell], before: [Cell], start: Int, end: Int) -> Bool {
  0 <= start <= end <= cells.size
    and cells.size == before.size
    and every i in 0..cells.size { start <= i < end or cells[i] == before[i] }
}

// Returns the bytes from `at`, with zeros for those past the end.
inline fn eight_bytes(text: [u8], at: Size) -> u64 {
  require at < text.size
  claim every k in 0..8 { byte_of(result, k) == (text.get(at + k) else 0) }

  if text.size < 8 { return text[at..].load_le64_padded() }
  first = min(at, text.size - 8)
  text.load_le64(first) >> (8 * (at - first))
}

spec fn byte_of(word: u64, k: Int) -> u8 {
  require 0 <= k < 8

  u8.wrap(word >> (8 * k))
}

const ones: u64 = 0x0101_0101_0101_0101

// Counts the printable ASCII characters at the start of eight bytes. A carry or a borrow only
// reaches the bytes after one that isn't printable.
inline fn count_printable(bytes: u64) -> Int {
  claim 0 <= result <= 8
  claim every k in 0..8 {
    if k < result { 0x20 <= byte_of(bytes, k) <= 0x7e }
  }

  (((bytes -% (0x20 * ones)) | (bytes +% ones) | bytes) & (0x80 * ones)).trailing_zeros() / 8
}

// Where each byte of eight words comes from, in two overlapping halves of 24 bytes.
const byte_sources: [u8; 32] = [
  0, 1, 2, 2, 3, 4, 5, 5, 6, 7, 8, 8, 9, 10, 11, 11,
  20, 21, 22, 22, 23, 24, 25, 25, 26, 27, 28, 28, 29, 30, 31, 31,
]

// Decodes eight characters, on the guess that each takes three bytes. The first for which that's
// wrong gets a code above 0xffff.
inline fn decode_eight(text: [u8]) -> [u32; 8] {
  require text.size == 24
  claim every k in 0..8 {
    if result[k] <= 0xffff { is_three_byte_char_at(text, 3 * k, result[k]) }
  }

  var bytes = [u8(0); 32], spread = [u8(0); 32], codes = [u32(0); 8]
  for k in 0..16 { bytes[k] = text[k] }
  for k in 0..16 { bytes[16 + k] = text[8 + k] }
  for k in 0..32 { spread[k] = bytes[byte_sources[k]] }
  for k in 0..8 {
    word = spread.load_le32(4 * k)
    codes[k] = (((word & 0xff) ^ 0xe0) << 12) | ((word >> 2) & 0xfc0) | ((word >> 16) & 63)
  }

  codes
}

// Three bytes of UTF-8 that start at `at` stand for `code`.
spec fn is_three_byte_char_at(text: [u8], at: Int, code: Int) -> Bool {
  0 <= at <= text.size - 3
    and 0xe0 <= text[at] < 0xf0
    and code == (Int(text[at]) - 0xe0) * 4096 + Int(text[at + 1]) % 64 * 64 + Int(text[at + 2]) % 64
}

spec fn is_drawing(code: Int) -> Bool { code is 0x2500..=0x25ef | 0x2800..=0x28ff }

// Counts the boxes, blocks and Braille patterns at the start.
inline fn count_drawing(codes: [u32; 8]) -> Int {
  claim 0 <= result <= 8
  claim every k in 0..8 {
    if k < result { is_drawing(codes[k]) }
  }

  var others: u32 = 0x100
  for k in 0..8 {
    is_drawn = (codes[k] -% 0x2500 < 0xf0) | (codes[k] -% 0x2800 < 0x100)
    others |= if is_drawn { 0 } else { u32(1) << k }
  }

  others.trailing_zeros()
}

inline fn ascii_codes(word: u64) -> [u32; 8] {
  claim every k in 0..8 { result[k] == byte_of(word, k) }

  bytes = word.le_bytes()
  var codes = [u32(0); 8]
  for k in 0..8 { codes[k] = u32(bytes[k]) }
  codes
}

// Whether 32 bytes are printable ASCII, and the byte after them can't join the last.
inline fn is_plain_block(text: [u8]) -> Bool {
  require text.size == 33
  claim if result {
    text[32] < 0x80 and every k in 0..32 { 0x20 <= text[k] <= 0x7e }
  }

  masks.bitmask_x32(k => not is_printable(text[k])) == 0 and text[32] < 0x80
}

inline fn put_one(edit cells: [Cell], column: Size, code: Code, width: Int, style: StyleBits) {
  require 1 <= width <= 2, column + width <= cells.size
  proved require width == standalone_width(code)
  claim is_typeset(cells, old cells, column, column + width, [code], style)

  if width == 1 {
    cells[column] = Cell.of_code(code, :narrow, style)
  } else {
    cells[column] = Cell.of_code(code, :wide, style)
    cells[column + 1] = cells[column].tail()
  }
}

inline fn put_block(edit cells: [Cell], column: Size, text: [u8], style: StyleBits) {
  require text.size == 32, column + 32 <= cells.size
  claim is_same_outside(cells, old cells, column, column + 32)
  claim every k in 0..32 { is_narrow(cells[column + k], text[k], style) }

  for k in 0..32 {
    cells[column + k] = Cell.of_code(Int(text[k]), :narrow, style)
  }
}

inline fn put_eight(edit cells: [Cell], column: Size, codes: [u32; 8], style: StyleBits) {
  require column + 8 <= cells.size
  claim is_same_outside(cells, old cells, column, column + 8)
  claim every k in 0..8 {
    codes[k] > 0xffff or is_narrow(cells[column + k], codes[k], style)
  }

  for k in 0..8 {
    cells[column + k] = Cell.of_code(Int(codes[k] & 0xffff), :narrow, style)
  }
}

// Sets up to eight cells, with no branch on how many.
inline fn put_some(
  edit cells: [Cell],
  column: Size,
  count: Size,
  codes: [u32; 8],
  style: StyleBits,
) {
  require column + 8 <= cells.size
  claim is_same_outside(cells, old cells, column, column + min(count, 8))
  claim every k in 0..min(count, 8) {
    codes[k] > 0xffff or is_narrow(cells[column + k], codes[k], style)
  }

  var block = [Cell(0); 8]
  for k in 0..8 { block[k] = cells[column + k] }
  for k in 0..8 {
    block[k] = if k < count {
      Cell.of_code(Int(codes[k] & 0xffff), :narrow, style)
    } else {
      block[k]
    }
  }

  for k in 0..8 { cells[column + k] = block[k] }
}
