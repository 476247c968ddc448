// Splits text into the pieces that go in cells, and decides how wide each is.

import unicode

pub type Glyph =
  | char(Char, Bool)  // The Bool says that it's double-width.
  | cluster(Str, Bool)
  | lone_marks(Str)  // Accents with no letter before them, which take one column.

// `ascii` is one or more printable characters, each of which takes one column.
pub type Piece = ascii(Str) | glyph(Glyph) | tab | line_feed | carriage_return | invisible

pub fn Glyph.width(self) -> Size {
  match self {
    :char(_, is_wide) | :cluster(_, is_wide) => 1 + Int(is_wide)
    :lone_marks(_) => 1
  }
}

// Returns how many cells the piece fills.
pub fn Piece.width(self) -> Size {
  match self {
    :ascii(text) => text.size
    :glyph(glyph) => glyph.width()
    :tab | :line_feed | :carriage_return | :invisible => 0
  }
}

// `oversized` counts the bytes at the start of `rest` that remain of a cluster which is too wide
// for two cells. Finding that cluster's end again for each of its parts would be quadratic.
pub type Pieces { pub readonly rest: Str, oversized: Size }

pub fn Pieces.new(text: Str) -> Pieces { Pieces { rest: text, oversized: 0 } }

const printable = ascii_set_where(c => c is ' '..='~')

// An `ascii` piece has at most `max_ascii` characters.
pub fn Pieces.next(edit self, max_ascii: Size) -> Piece? {
  require max_ascii > 0
  claim if result is some(:ascii(text)) { text.size <= max_ascii }

  first = try @rest.get(0)
  if printable.has(first) {
    var size = @rest.bytes.first_items(max_ascii).skip(0, printable)

    // The last character may be the start of a cluster.
    if @rest.get(size) is some(after) and after >= 0x80 { size -= 1 }
    if size > 0 and @oversized == 0 { return :ascii(@advance(size)) }
  } else if first < 0x80 {
    _ = @advance(1)
    return control_piece(first)
  }

  if @oversized == 0 {
    if first_standalone(@rest) is some((char, width)) {
      _ = @advance(char.utf8_size())
      return :glyph(:char(char, width == 2))
    }

    cluster = unicode.first_graphemes(@rest, 1)
    width = unicode.display_width(cluster)
    if width <= 2 { return cluster_piece(@advance(cluster.size), width) }
    @oversized = cluster.size
  }

  part = @advance(first_part_size(@rest[..@oversized]))
  @oversized -= part.size
  cluster_piece(part, unicode.display_width(part))
}

fn Pieces.advance(edit self, size: Size) -> Str {
  taken = @rest[..size]
  @rest = @rest[size..]
  taken
}

// The widths of common characters that never form a cluster with one another. Text that keeps to
// these skips Unicode's segmentation, which is most of the cost of writing it.
table standalone_width(code: Int) -> Int? {
  0x20..=0x7e     => 1  // ASCII
  0xa0..=0x2ff    => 1  // Latin
  0x370..=0x482   => 1  // Greek and Cyrillic
  0x2500..=0x25fc => 1  // Boxes, blocks and shapes
  0x2800..=0x28ff => 1  // Braille, which charts are drawn with
  0x3041..=0x3096 => 2  // Hiragana
  0x30a0..=0x30ff => 2  // Katakana
  0x4e00..=0x9fff => 2  // Han
  0xac00..=0xd7a3 => 2  // Hangul syllables
  else            => none
}

// Returns the first character and its width, if it's plainly a cluster by itself.
inline fn first_standalone(text: Str) -> (Char, Int)? {
  var rest = text
  char = try rest.next_char()
  width = try standalone_width(Int(char))
  if rest.next_char() is some(next) and standalone_width(Int(next)) is none { return none }
  (char, width)
}

// Stands in for a character that could take over a terminal, such as an escape.
const replacement = '\u{fffd}'

fn control_piece(byte: u8) -> Piece {
  match byte {
    '\t' => :tab
    '\n' => :line_feed
    '\r' => :carriage_return
    else => :glyph(:char(replacement, false))
  }
}

fn cluster_piece(cluster: Str, width: Int) -> Piece {
  if width == 0 and cluster.chars.all(unicode.is_default_ignorable) { return :invisible }
  if cluster.chars.any(char => char.is_unsafe_to_print()) {
    return :glyph(:char(replacement, false))
  }

  if width == 0 { return :glyph(:lone_marks(cluster)) }
  if cluster.chars.first() is some(char) and char.utf8_size() == cluster.size {
    return :glyph(:char(char, width == 2))
  }

  :glyph(:cluster(cluster, width == 2))
}

// Returns the size of what comes before the second character that has a width.
fn first_part_size(cluster: Str) -> Size {
  var size: Size = 0, has_width = false
  for char in cluster.chars {
    if unicode.char_width(char) > 0 {
      if has_width { break }
      has_width = true
    }

    size += char.utf8_size()
  }

  size
}
