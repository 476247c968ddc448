// The commands that go to a terminal. Nothing else in the package writes one.

import unicode
import ./bands { Band }
import ./geometry { Position }
import ./row { Row }
import ./style { Color, StyleBits, unpack }
import ./title { Title }

// The terminal's cursor and current style, as the commands so far have left them. `place` is none
// where terminals differ, or where it isn't known.
pub type Pen { pub readonly place: Position?, pub readonly is_visible: Bool, style: StyleBits }

const csi = "\u{1b}["

// Stands for a terminal that hasn't been reset yet.
pub fn Pen.new() -> Pen { Pen { place: none, is_visible: true, style: 0 } }

// Leaves any terminal blank, with the default style, no scroll region and a hidden cursor.
pub fn Pen.reset(edit self, edit out: Text) {
  out.add("{csi}?25l{csi}0m{csi}r{csi}2J")
  self = Pen { place: none, is_visible: false, style: 0 }
}

// Sets the window's title, which changes neither the cursor nor the style.
pub fn add_title(title: Title, edit out: Text) {
  claim out.bytes == old out.bytes + title_command(title)

  out.add("\u{1b}]2;{title.text}\u{1b}\\")
}

pub spec fn title_command(title: Title) -> [u8] {
  [0x1b, 0x5d, 0x32, 0x3b] + title.text.bytes + [0x1b, 0x5c]
}

// Prints some whole characters of the screen's row `row`. Returns the column up to which they may
// have covered it, which is past `end` if a cluster's pieces would be.
pub fn Pen.print(edit self, line: Row, row: Size, start: Size, end: Size, edit out: Text) -> Size {
  require start < end <= line.cells.size
  claim result <= line.cells.size

  @set_visible(false, edit out)
  var at = start, covered = end
  while at < end {
    decreases end - at

    @move_along(line, Position { column: at, row }, edit out)
    @set_style(line.cells[at].style_bits(), edit out)
    if has_unsure_width(line, at) {
      next = line.whole_characters(at, at + 1).1
      covered = max(covered, @print_unsure(line, row, at, next, edit out))
      at = next
    } else {
      next = end_of_span(line, at, end)
      line.add_text(at, next, edit out)
      at = next

      // After the last column, the cursor is waiting to wrap until it's placed again.
      @place = if at < line.cells.size { Position { column: at, row } } else { none }
    }
  }

  covered
}

// Whether a terminal may give the character more columns than we do, or fewer.
inline fn has_unsure_width(line: Row, column: Size) -> Bool {
  require column < line.cells.size

  cell = line.cells[column]
  cell.is_cluster()
    or cell.is_wide()
      and not is_common_letter(cell.code())
      and is_symbol(Char.of(u32(cell.code())) else panic("an untagged cell is made from a Char"))
}

// Most Han, Hangul and kana, which needn't be looked up.
inline fn is_common_letter(code: Int) -> Bool {
  code is 0x4e00..=0x9fff | 0xac00..=0xd7a3 | 0x3041..=0x3096 | 0x30a1..=0x30ff
}

// An unassigned character may be a future emoji. Two emoji count as punctuation to Unicode.
fn is_symbol(char: Char) -> Bool {
  match unicode.category(char) {
    :other_symbol | :math_symbol | :currency_symbol | :modifier_symbol => true
    :other_number | :unassigned => true
    else => char is '〰' | '〽'
  }
}

// Returns where another style or a character of unsure width starts, or `end` if that comes first.
fn end_of_span(line: Row, start: Size, end: Size) -> Size {
  require start < end <= line.cells.size

  style = line.cells[start].style_bits()
  for at in start + 1..end {
    if line.cells[at].is_plain_in(style) { continue }
    if line.cells[at].style_bits() != style or has_unsure_width(line, at) { return at }
  }

  end
}

// Prints one character of unsure width. Returns the column up to which it may have covered the row.
fn Pen.print_unsure(
  edit self,
  line: Row,
  row: Size,
  start: Size,
  end: Size,
  edit out: Text,
) -> Size {
  require start < end <= line.cells.size
  claim result <= line.cells.size

  // One that's drawn narrow would leave an old character in its second column. Spaces clear that
  // better than erasing does, after which tmux keeps the other half of a wide character.
  if end - start == 2 {
    out.add("  ")
    @place = none
    @move_to(Position { column: start, row }, edit out)
  }

  // One that's drawn piece by piece could wrap, and scroll the whole screen.
  pieces_end: Size? = if line.cells[start].is_cluster() { end_of_pieces(line, start) } else { end }
  if pieces_end is none { out.add("{csi}?7l") }
  line.add_text(start, end, edit out)
  if pieces_end is none { out.add("{csi}?7h") }
  @place = none
  pieces_end else line.cells.size
}

// Returns where a cluster would end if its pieces were drawn one by one, or none if that's past the
// end of the row.
fn end_of_pieces(line: Row, column: Size) -> Size? {
  require column < line.cells.size, line.cells[column].is_cluster()
  claim if result is some(end) { end <= line.cells.size }

  var end = column
  for char in line.cluster_at(column).chars {
    end += unicode.char_width(char)
    if end > line.cells.size { return none }
  }

  end
}

// Fills a row with default spaces from `start` to its end.
pub fn Pen.erase_rest(edit self, line: Row, row: Size, start: Size, edit out: Text) {
  require start < line.cells.size

  @set_visible(false, edit out)
  @move_along(line, Position { column: start, row }, edit out)
  @set_style(0, edit out)  // Some terminals erase with the current background.
  out.add("{csi}K")
}

// Moves a band to its new place, and leaves default spaces in the rows that it went through.
pub fn Pen.scroll(edit self, band: Band, edit out: Text) {
  @set_visible(false, edit out)
  @set_style(0, edit out)  // Some terminals fill with the current background.
  out.add("{csi}{band.top() + 1};{band.bottom()}r")
  out.add("{csi}{(band.from - band.to).abs()}{if band.is_going_up() { "S" } else { "T" }}{csi}r")
  @place = none
}

// Ends a paint.
pub fn Pen.rest_at(edit self, place: Position, is_visible: Bool, edit out: Text) {
  if not is_visible { @set_visible(false, edit out) }
  @set_style(0, edit out)
  @move_to(place, edit out)
  @set_visible(is_visible, edit out)
}

fn Pen.set_visible(edit self, is_visible: Bool, edit out: Text) {
  if @is_visible == is_visible { return }
  out.add("{csi}?25{if is_visible { "h" } else { "l" }}")
  @is_visible = is_visible
}

fn Pen.move_to(edit self, place: Position, edit out: Text) {
  if @place == place { return }
  out.add("{csi}{place.row + 1};{place.column + 1}H")
  @place = place
}

// The shortest command that moves right takes four bytes.
const most_reprinted = 3

// Moves to a place in `line`, whose cells to the left of it are already on the terminal.
fn Pen.move_along(edit self, line: Row, place: Position, edit out: Text) {
  require place.column < line.cells.size

  start = @place else return @move_to(place, edit out)
  if start.row != place.row or start.column >= place.column { return @move_to(place, edit out) }

  passed = line.cells[start.column..place.column]
  if passed.size <= most_reprinted
      and passed.all(cell => cell.is_ascii() and cell.style_bits() == @style) {
    line.add_text(start.column, place.column, edit out)
  } else {
    out.add("{csi}{passed.size}C")
  }

  @place = place
}

// Each style starts from the default, since bold and dim can't be turned off separately.
fn Pen.set_style(edit self, bits: StyleBits, edit out: Text) {
  if @style == bits { return }
  style = unpack(bits)
  out.add("{csi}0")
  if style.bold { out.add(";1") }
  if style.dim { out.add(";2") }
  if style.italic { out.add(";3") }
  if style.underline { out.add(";4") }
  if style.blink { out.add(";5") }
  if style.inverse { out.add(";7") }
  if style.hidden { out.add(";8") }
  if style.strike { out.add(";9") }
  add_color(style.foreground, ";38", edit out)
  add_color(style.background, ";48", edit out)
  out.add("m")
  @style = bits
}

fn add_color(color: Color, layer: Str, edit out: Text) {
  if color is :indexed(index) { out.add("{layer};5;{index}") }
  if color.rgb24() is some((red, green, blue)) { out.add("{layer};2;{red};{green};{blue}") }
}
