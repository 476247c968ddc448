// Splits text into pieces, which are glyphs, tabs and line ends, and decides how wide each is.

import unicode
import ./safety { is_safe, is_safe_text, one_more_is_safe, printable_is_safe }
import ./standalone { is_break, read_char, standalone_width }
import ./utf8 { code_at, one_char }

// What goes in one cell, or in two if it's double-width. The last two cases would join the text of
// the cell beside them, and have to be kept apart from it.
pub type Glyph =
  | char(Char, Bool)  // The Bool says that it's double-width.
  | cluster(Str, Bool)
  | lone_marks(Str)  // Accents with no letter before them, which take one column.
  | joins_next(Str, Bool)  // It ends in a prefix letter, a lone flag letter or an emoji's joiner.
  | joins_previous(Str, Bool)  // It starts with a skin tone or an emoji selector.

pub type Piece = glyph(Glyph) | tab | line_feed | carriage_return | invisible

pub fn Glyph.width(self) -> Size {
  match self {
    :char(_, is_wide) | :cluster(_, is_wide) => 1 + Int(is_wide)
    :joins_next(_, is_wide) | :joins_previous(_, is_wide) => 1 + Int(is_wide)
    :lone_marks(_) => 1
  }
}

// What its cell reads back as.
pub spec fn Glyph.text(self) -> [u8] {
  match self {
    :char(char, _) => utf8_of(Int(char))
    :cluster(cluster, _) => cluster.bytes
    :lone_marks(marks) => "\u{a0}".bytes + marks.bytes
    :joins_next(text, _) => text.bytes + "\u{200b}".bytes
    :joins_previous(text, _) => "\u{200b}".bytes + text.bytes
  }
}

// A glyph is the text that it was made from, unless that had to be replaced or given a space.
spec fn Glyph.stands_for(self, source: [u8]) -> Bool {
  if self is :lone_marks(text) | :joins_next(text, _) | :joins_previous(text, _) {
    return text.bytes == source
  }

  @text() == source or self == :char(replacement, false)
}

pub spec fn Glyph.is_safe(self) -> Bool {
  match self {
    :char(char, _) => is_safe(Int(char))
    :cluster(text, _) | :lone_marks(text) => is_safe_text(text)
    :joins_next(text, _) | :joins_previous(text, _) => is_safe_text(text)
  }
}

// Returns how many cells the piece fills.
pub fn Piece.width(self) -> Size {
  match self {
    :glyph(glyph) => glyph.width()
    :tab | :line_feed | :carriage_return | :invisible => 0
  }
}

// `oversized` counts the bytes at the start of `rest` that remain of a cluster which is too wide
// for two cells. Finding that cluster's end again for each of its parts would be quadratic.
pub type Pieces { pub readonly rest: Str, oversized: Size }
  claim @rest.is_boundary(@oversized)

pub fn Pieces.new(text: Str) -> Pieces { Pieces { rest: text, oversized: 0 } }

// The next piece is a common double-width character, with nothing joined to it.
pub spec fn Pieces.is_at_wide(self) -> Bool {
  @oversized == 0
    and standalone_width(code_at(@rest, 0)) == 2
    and is_break(@rest, utf8_width(@rest[0]))
}

pub fn Pieces.is_between_clusters(self) -> Bool { @oversized == 0 }

// Passes over some whole clusters that the caller has dealt with.
pub inline fn Pieces.skip(edit self, size: Size) {
  require @is_between_clusters(), size <= @rest.size, @rest.is_boundary(size)

  @rest = @rest[size..]
}

pub fn Pieces.next(edit self) -> Piece? {
  claim (result is none) == (old @rest.size == 0)
  claim if result is none { @rest.size == 0 } else { @rest.size < old @rest.size }

  spec text = old @rest.bytes
  claim @rest.bytes == text[text.size - @rest.size..]
  claim if result is some(:glyph(glyph)) {
    glyph.is_safe() and glyph.stands_for(text[..text.size - @rest.size])
  }

  claim if (old self).is_at_wide() {
    result is some(:glyph(glyph))
      and glyph.width() == 2
      and glyph.text() == text[..utf8_width(text[0])]
      and @rest.size == text.size - utf8_width(text[0])
  }

  first = try @rest.get(0)
  if first < 0x20 or first == 0x7f {
    _ = @advance(1)
    return control_piece(first)
  }

  if @oversized == 0 {
    if first_common_cluster(@rest) is some((size, width)) {
      return :glyph(glyph_of(@advance(size), width))
    }

    cluster = unicode.first_graphemes(@rest, 1)
    width = unicode.display_width(cluster)
    if width <= 2 { return cluster_piece(@advance(cluster.size), width) }
    @oversized = cluster.size
  }

  part = @advance(first_part_size(@rest[..@oversized]))
  cluster_piece(part, unicode.display_width(part))
}

fn Pieces.advance(edit self, size: Size) -> Str {
  require @rest.is_boundary(size)

  taken = @rest[..size]
  @rest = @rest[size..]
  @oversized = max(@oversized - size, 0)
  taken
}

// Returns the size and width of the first cluster, if it's plainly a flag, or a standalone
// character with any of the accents of Latin, Greek and Cyrillic.
inline fn first_common_cluster(text: Str) -> (Size, Int)? {
  require not text.is_empty()
  claim if result is some((size, _)) { 0 < size <= text.size }
  claim if result is some((size, _)) { text.is_boundary(size) and is_safe_text(text.bytes[..size]) }

  (code, first_size, width) = read_char(text, 0)
  var size = first_size
  if is_flag_letter(code) and size < text.size and is_flag_letter(read_char(text, size).0) {
    return if is_break(text, 8) { (8, 2) } else { none }
  }

  if width == 0 or code == soft_hyphen { return none }
  proof one_more_is_safe(text, 0)
  while text.bytes.be16(size) is some(0xcc80..=0xcdaf) {
    invariant 0 < size <= text.size
    invariant text.is_boundary(size) and is_safe_text(text.bytes[..size])

    proof one_more_is_safe(text, size)
    size += 2
  }

  if is_break(text, size) { (size, width) } else { none }
}

// Unicode counts this as a control character, which takes no accent.
const soft_hyphen = 0xad

fn is_flag_letter(code: Int) -> Bool { code is 0x1f1e6..=0x1f1ff }

// Stands in for a character that could take over a terminal, such as an escape.
pub const replacement = '\u{fffd}'

fn control_piece(byte: u8) -> Piece {
  match byte {
    '\t' => :tab
    '\n' => :line_feed
    '\r' => :carriage_return
    else => :glyph(:char(replacement, false))
  }
}

fn cluster_piece(cluster: Str, width: Int) -> Piece {
  claim if result is :glyph(glyph) { glyph.is_safe() and glyph.stands_for(cluster) }

  if width == 0 and cluster.chars.all(unicode.is_default_ignorable) { return :invisible }
  if cluster.chars.any(char => char.is_unsafe_to_print()) {
    return :glyph(:char(replacement, false))
  }

  proof printable_is_safe(cluster)
  if width == 0 { return :glyph(:lone_marks(cluster)) }
  if could_join_previous(cluster) { return :glyph(:joins_previous(cluster, width == 2)) }
  if could_join_next(cluster) { return :glyph(:joins_next(cluster, width == 2)) }
  :glyph(glyph_of(cluster, width))
}

// An emoji selector or a skin tone changes the picture before it.
fn could_join_previous(cluster: Str) -> Bool {
  cluster.chars.first() is some('\u{fe0f}' | '\u{1f3fb}'..='\u{1f3ff}')
}

// A prefix takes whatever follows it, a lone flag letter takes the next one, and a joiner may take
// the next picture.
fn could_join_next(cluster: Str) -> Bool {
  var chars = cluster.chars
  last = chars.next_back() else return false
  if is_prefix(Int(last)) { return true }
  if is_flag_letter(Int(last)) {
    return not (chars.next_back() is some(other) and is_flag_letter(Int(other)))
  }

  // After a letter, a joiner only shapes the word.
  last == '\u{200d}'
    and unicode.grapheme_count("🚀{cluster}🚀") == unicode.grapheme_count("🚀{cluster}")
}

// Unicode's Prepend characters, which the unicode package doesn't list. A test compares them all.
table is_prefix(code: Int) -> Bool {
  0x600..=0x605 or 0x6dd or 0x70f => true  // Signs that span a number or a word, and have no width
  0x890..=0x891 or 0x8e2          => true
  0x110bd or 0x110cd              => true
  0xd4e or 0x111c2..=0x111c3      => true  // Letters of Indic scripts
  0x113d1 or 0x1193f or 0x11941   => true
  0x11a84..=0x11a89               => true
  0x11d46 or 0x11f02              => true
  else                            => false
}

fn glyph_of(cluster: Str, width: Int) -> Glyph {
  claim if is_safe_text(cluster) { result.is_safe() }
  claim result.text() == cluster.bytes and (result.width() == 2) == (width == 2)

  if cluster.chars.first() is some(char) and char.utf8_size() == cluster.size {
    // Encoding the character again gives the same bytes.
    proof one_char(cluster, char)
    return :char(char, width == 2)
  }

  :cluster(cluster, width == 2)
}

// Returns the size of the first part of a cluster that's too wide for two cells. That's a letter,
// or as many as make one emoji.
fn first_part_size(cluster: Str) -> Size {
  claim cluster.is_boundary(result) and (result > 0 or cluster.is_empty())

  var size = first_letter_size(cluster)
  if not starts_with_emoji(cluster) { return size }
  while starts_with_emoji(cluster[size..]) {
    decreases cluster.size - size

    longer = size + first_letter_size(cluster[size..])
    if unicode.display_width(cluster[..longer]) > 2 { break }
    size = longer
  }

  size
}

// The first and last code point of each range. Skin tones and the letters of flags count.
const emoji_ranges: List<Int> = unicode.property_ranges("Emoji") else panic("Unicode has emoji")

fn starts_with_emoji(text: Str) -> Bool {
  char = text.chars.first() else return false

  // Outside every range, an even number of those ends are below the character.
  below = emoji_ranges.partition_point(code => code < Int(char))
  below % 2 == 1 or emoji_ranges.get(below) == Int(char)
}

// Returns the size of what comes before the second character that has a width.
fn first_letter_size(cluster: Str) -> Size {
  claim cluster.is_boundary(result) and (result > 0 or cluster.is_empty())

  var size: Size = 0, has_width = false
  for char in cluster.chars {
    invariant size <= cluster.size and _rest.bytes == cluster.bytes[size..]

    if unicode.char_width(char) > 0 {
      if has_width { break }
      has_width = true
    }

    size += char.utf8_size()
  }

  size
}
