// Prints a row's cells so that a terminal which disagrees on a character's width spoils no others.
//
// A character's width is unsure if it's a cluster or a symbol. A terminal may draw either one too
// narrow, or not at all, and may draw a cluster one code point at a time, and so too wide. So:
//
// 1. If it's double-width, its cells are blanked first, so that no old character stays in them.
//    That's done with spaces, since after erasing tmux keeps the other half of a wide character.
// 2. Wrapping is off if it could reach past the row's end, or it might scroll the whole screen.
// 3. The cursor is placed outright after it, so that the rest of the row doesn't shift.
// 4. The cells that it could reach are printed after it, even if they haven't changed. That
//    includes default spaces, since tmux would erase just half of a code point that reaches one.

import unicode
import ./geometry { Position }
import ./pen { Pen, set_wrapping }
import ./row { Row }

// Prints the whole characters from `start` up to `end` of the screen's row `row`, and then any
// others that they could have reached. Returns the column where it stopped.
pub fn print_cells(
  line: Row,
  row: Size,
  start: Size,
  end: Size,
  edit pen: Pen,
  edit out: Text,
) -> Size {
  require start < end <= line.cells.size
  proved require line.is_boundary(end)
  claim end <= result and line.is_boundary(result)

  var column = start, stop = end
  while column < stop {
    decreases line.cells.size - column

    place = Position { column, row }
    pen.start_at(line, place, edit out)
    if has_unsure_width(line, column) {
      next = line.boundary_from(column + 1)
      reach = reach_of(line, column, next)
      print_unsure(line, place, next, reach, edit pen, edit out)
      if reach.end > stop { stop = line.boundary_from(reach.end) }
      column = next
    } else {
      next = end_of_span(line, column, stop)
      pen.print(line, place, next, edit out)
      column = next
    }
  }

  stop
}

// Prints the one character that's between `place` and the column `end`.
fn print_unsure(
  line: Row,
  place: Position,
  end: Size,
  reach: Reach,
  edit pen: Pen,
  edit out: Text,
) {
  require place.column < end <= line.cells.size

  if end - place.column == 2 { pen.blank_two_cells(place, edit out) }
  if reach.could_wrap { set_wrapping(false, edit out) }
  pen.print_and_lose_place(line, place.column, end, edit out)
  if reach.could_wrap { set_wrapping(true, edit out) }
}

// How far a terminal might draw a character: up to the column `end`, and if it `could_wrap`, past
// the end of the row.
data Reach { end: Size, could_wrap: Bool }

// A symbol stays within its own cells. A cluster may take the sum of its code points' widths.
fn reach_of(line: Row, start: Size, end: Size) -> Reach {
  require start < end <= line.cells.size
  claim result.end <= line.cells.size

  if not line.cells[start].is_cluster() { return Reach { end, could_wrap: false } }
  var column = start
  for char in line.cluster_at(start).chars {
    column += unicode.char_width(char)
    if column > line.cells.size { return Reach { end: line.cells.size, could_wrap: true } }
  }

  Reach { end: column, could_wrap: false }
}

inline fn has_unsure_width(line: Row, column: Size) -> Bool {
  require column < line.cells.size

  cell = line.cells[column]
  cell.is_cluster()
    or cell.kind() == :wide
      and not is_common_letter(cell.code())
      and is_symbol(Char.of(u32(cell.code())) else panic("an untagged cell is made from a Char"))
}

// Most Han, Hangul and kana, which needn't be looked up.
inline fn is_common_letter(code: Int) -> Bool {
  code is 0x4e00..=0x9fff | 0xac00..=0xd7a3 | 0x3041..=0x3096 | 0x30a1..=0x30ff
}

// Whether a double-width character is a symbol. One that's unassigned may be a future emoji, and
// two emoji count as punctuation to Unicode.
fn is_symbol(char: Char) -> Bool {
  match unicode.category(char) {
    :other_symbol | :math_symbol | :currency_symbol | :modifier_symbol => true
    :other_number | :unassigned => true
    else => char is '〰' | '〽'
  }
}

// Returns where another style or a character of unsure width starts, or `end` if that comes first.
fn end_of_span(line: Row, start: Size, end: Size) -> Size {
  require start < end <= line.cells.size

  style = line.cells[start].style_bits()
  for at in start + 1..end {
    // This is only a shortcut. Without it, repainting a screen of ASCII takes about 7% longer.
    if line.cells[at].is_plain_in(style) { continue }
    if line.cells[at].style_bits() != style or has_unsure_width(line, at) { return at }
  }

  end
}
