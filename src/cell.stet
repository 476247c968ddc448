// One cell of the screen, as one word:
//
//     bits   63-48        47-32        31-24    23-22   21    20-0
//            background   foreground   styles   kind    tag   code
//
// The code is a Unicode code point, or if the tag is set, an index into the row's clusters.

import ./style { Mask, Style, StyleBits, background_bits, foreground_bits, pack, pack_mask, unpack }

const code_field: u64 = (1 << 21) - 1
const cluster_tag: u64 = 1 << 21
const kind_field: u64 = 3 << 22
const style_shift = 24

pub type Code = Int where 0 <= it < 1 << 21

// A double-width character is a `wide` cell and then a `tail`, which has no text of its own. A
// `gap` is the blank left at the end of a row by one that didn't fit. It isn't part of the text.
pub table Kind | bits: u64 {
  narrow       | 0
  wide         | 1 << 22
  tail         | 2 << 22
  gap          | 3 << 22
}

// Vector code stores a number in one instruction, where it would store a record lane by lane.
pub type Cell = distinct u64

pub fn Cell.of_char(char: Char, kind: Kind, style: StyleBits) -> Cell {
  claim not result.is_cluster() and result.code() == Int(char)
  claim result.kind() == kind and result.style_bits() == style

  Cell.of_code(Int(char), kind, style)
}

// The code has to be a character's.
pub fn Cell.of_code(code: Code, kind: Kind, style: StyleBits) -> Cell {
  claim not result.is_cluster() and result.code() == code
  claim result.kind() == kind and result.style_bits() == style

  Cell((style << style_shift) | kind.bits | u64(code))
}

pub fn Cell.of_cluster(index: Code, kind: Kind, style: StyleBits) -> Cell {
  claim result.is_cluster() and result.code() == index
  claim result.kind() == kind and result.style_bits() == style

  Cell((style << style_shift) | kind.bits | cluster_tag | u64(index))
}

pub fn Cell.blank(style: StyleBits) -> Cell { Cell.of_char(' ', :narrow, style) }

// What a terminal's cell holds once it's erased. Any other blank cell has to be printed.
pub const default_space = Cell.blank(0)

// Returns the cell that follows this one if it's wide.
pub fn Cell.tail(self) -> Cell { Cell.of_char(' ', :tail, @style_bits()) }

pub fn Cell.code(self) -> Code { Int(u64(self) & code_field) }

pub fn Cell.kind(self) -> Kind {
  match (u64(self) & kind_field) >> 22 {
    0 => :narrow
    1 => :wide
    2 => :tail
    else => :gap
  }
}

pub fn Cell.is_cluster(self) -> Bool { (u64(self) & cluster_tag) != 0 }

pub fn Cell.is_space(self) -> Bool { @code() == ' ' and not @is_cluster() and @kind() != :tail }

// The next two are asked of each cell that's painted, so for speed each tests several fields with
// one mask. Their claims say the same thing field by field.
pub fn Cell.is_plain_in(self, style: StyleBits) -> Bool {
  claim result == (@style_bits() == style and not @is_cluster() and @kind() is :narrow | :tail)

  // A tail's bit is all that tells it from a narrow cell.
  (u64(self) & ~(code_field | Kind.tail.bits)) == style << style_shift
}

// An ASCII cell's character is the word's lowest byte.
pub fn Cell.is_ascii(self) -> Bool {
  claim result == (@code() < 0x80 and not @is_cluster() and @kind() == :narrow)

  (u64(self) & (kind_field | cluster_tag | (code_field & ~0x7f))) == 0
}

pub fn Cell.style_bits(self) -> StyleBits { u64(self) >> style_shift }

pub fn Cell.style(self) -> Style { unpack(@style_bits()) }

// Returns 0 if the words alone show that two cells are the same. Equal words don't show that if
// they're tagged, since they index different tables.
pub fn Cell.doubt(self, other: Cell) -> u64 {
  claim (result == 0) == (self == other and not @is_cluster())

  (u64(self) ^ u64(other)) | (u64(self) & cluster_tag)
}

// Leaves out a cluster's index, which has no meaning outside its own row.
pub fn Cell.without_index(self) -> Cell {
  if @is_cluster() { Cell(u64(self) & ~code_field) } else { self }
}

// Takes the bits that `mask` has from `style`, and keeps the rest.
pub fn Cell.restyled(self, style: StyleBits, mask: StyleBits) -> Cell {
  claim result.has_text_of(self)
  claim result.style_bits() == (@style_bits() & ~mask) | (style & mask)

  Cell((u64(self) & ~(mask << style_shift)) | ((style & mask) << style_shift))
}

pub spec fn Cell.has_text_of(self, other: Cell) -> Bool {
  @code() == other.code() and @is_cluster() == other.is_cluster() and @kind() == other.kind()
}

pub proof fn a_mask_changes_just_its_parts(cell: Cell, style: Style, mask: Mask) {
  spec was = cell.style()
  spec now = cell.restyled(pack(style), pack_mask(mask)).style()

  claim now.foreground == if mask.foreground { style.foreground } else { was.foreground }
  claim now.background == if mask.background { style.background } else { was.background }
  claim now.bold == if mask.bold { style.bold } else { was.bold }
  claim now.dim == if mask.dim { style.dim } else { was.dim }
  claim now.italic == if mask.italic { style.italic } else { was.italic }
  claim now.underline == if mask.underline { style.underline } else { was.underline }
  claim now.blink == if mask.blink { style.blink } else { was.blink }
  claim now.inverse == if mask.inverse { style.inverse } else { was.inverse }
  claim now.hidden == if mask.hidden { style.hidden } else { was.hidden }
  claim now.strike == if mask.strike { style.strike } else { was.strike }

  spec before = cell.style_bits()
  spec after = cell.restyled(pack(style), pack_mask(mask)).style_bits()
  prove foreground_bits(after)
    == foreground_bits(if mask.foreground { pack(style) } else { before })
  prove background_bits(after)
    == background_bits(if mask.background { pack(style) } else { before })
}

pub spec fn are_halves(left: Cell, right: Cell) -> Bool {
  left.kind() == :wide and right.kind() == :tail and left.style_bits() == right.style_bits()
}
