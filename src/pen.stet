// The commands that go to a terminal. Nothing else in the package writes one.

import ./bands { Band }
import ./geometry { Position }
import ./row { Row }
import ./style { Color, StyleBits, unpack }
import ./title { Title }

// The terminal's cursor and current style, as the commands so far have left them. `place` is none
// where terminals differ, or where it isn't known.
pub type Pen { pub readonly place: Position?, pub readonly is_visible: Bool, style: StyleBits }

const csi = "\u{1b}["

// Stands for a terminal that hasn't been reset yet.
pub fn Pen.new() -> Pen { Pen { place: none, is_visible: true, style: 0 } }

// Leaves any terminal blank, with the default style, no scroll region and a hidden cursor.
pub fn Pen.reset(edit self, edit out: Text) {
  out.add("{csi}?25l{csi}0m{csi}r{csi}2J")
  self = Pen { place: none, is_visible: false, style: 0 }
}

// Sets the window's title, which changes neither the cursor nor the style.
pub fn add_title(title: Title, edit out: Text) {
  claim out.bytes == old out.bytes + title_command(title)

  out.add("\u{1b}]2;{title.text}\u{1b}\\")
}

pub spec fn title_command(title: Title) -> [u8] {
  [0x1b, 0x5d, 0x32, 0x3b] + title.text.bytes + [0x1b, 0x5c]
}

// Gets ready to print at a place in `line`, in the style of the cell that's there.
pub fn Pen.start_at(edit self, line: Row, place: Position, edit out: Text) {
  require place.column < line.cells.size

  @set_visible(false, edit out)
  @move_along(line, place, edit out)
  @set_style(line.cells[place.column].style_bits(), edit out)
}

// Prints the whole characters of `line` from `place`, where the cursor is, up to the column `end`.
pub fn Pen.print(edit self, line: Row, place: Position, end: Size, edit out: Text) {
  require place.column < end <= line.cells.size

  line.add_text(place.column, end, edit out)

  // After the last column, the cursor is waiting to wrap until it's placed again.
  @place = if end < line.cells.size { Position { ..place, column: end } } else { none }
}

// Like `print`, but the next move places the cursor outright, wherever this left it.
pub fn Pen.print_and_lose_place(edit self, line: Row, start: Size, end: Size, edit out: Text) {
  require start < end <= line.cells.size

  line.add_text(start, end, edit out)
  @place = none
}

// Prints two spaces at `place`, where the cursor is, and goes back there.
pub fn Pen.blank_two_cells(edit self, place: Position, edit out: Text) {
  out.add("  ")
  @place = none
  @move_to(place, edit out)
}

pub fn set_wrapping(is_on: Bool, edit out: Text) {
  out.add("{csi}?7{if is_on { "h" } else { "l" }}")
}

// Fills a row with default spaces from `start` to its end.
pub fn Pen.erase_rest(edit self, line: Row, row: Size, start: Size, edit out: Text) {
  require start < line.cells.size

  @set_visible(false, edit out)
  @move_along(line, Position { column: start, row }, edit out)
  @set_style(0, edit out)  // Some terminals erase with the current background.
  out.add("{csi}K")
}

// Moves a band to its new place, and leaves default spaces in the rows that it went through.
pub fn Pen.scroll(edit self, band: Band, edit out: Text) {
  @set_visible(false, edit out)
  @set_style(0, edit out)  // Some terminals fill with the current background.
  out.add("{csi}{band.top() + 1};{band.bottom()}r")
  out.add("{csi}{(band.from - band.to).abs()}{if band.is_going_up() { "S" } else { "T" }}{csi}r")
  @place = none
}

// Ends a paint.
pub fn Pen.rest_at(edit self, place: Position, is_visible: Bool, edit out: Text) {
  if not is_visible { @set_visible(false, edit out) }
  @set_style(0, edit out)
  @move_to(place, edit out)
  @set_visible(is_visible, edit out)
}

fn Pen.set_visible(edit self, is_visible: Bool, edit out: Text) {
  if @is_visible == is_visible { return }
  out.add("{csi}?25{if is_visible { "h" } else { "l" }}")
  @is_visible = is_visible
}

fn Pen.move_to(edit self, place: Position, edit out: Text) {
  if @place == place { return }
  out.add("{csi}{place.row + 1};{place.column + 1}H")
  @place = place
}

// The shortest command that moves right takes four bytes.
const most_reprinted = 3

// Moves to a place in `line`, whose cells to the left of it are already on the terminal. It's
// inline for speed, since it comes before every span.
inline fn Pen.move_along(edit self, line: Row, place: Position, edit out: Text) {
  require place.column < line.cells.size

  start = @place else return @move_to(place, edit out)
  if start.row != place.row or start.column >= place.column { return @move_to(place, edit out) }

  passed = line.cells[start.column..place.column]
  if passed.size <= most_reprinted
      and passed.all(cell => cell.is_ascii() and cell.style_bits() == @style) {
    line.add_text(start.column, place.column, edit out)
  } else {
    out.add("{csi}{passed.size}C")
  }

  @place = place
}

// Each style starts from the default, since bold and dim can't be turned off separately.
fn Pen.set_style(edit self, bits: StyleBits, edit out: Text) {
  if @style == bits { return }
  style = unpack(bits)
  out.add("{csi}0")
  if style.bold { out.add(";1") }
  if style.dim { out.add(";2") }
  if style.italic { out.add(";3") }
  if style.underline { out.add(";4") }
  if style.blink { out.add(";5") }
  if style.inverse { out.add(";7") }
  if style.hidden { out.add(";8") }
  if style.strike { out.add(";9") }
  add_color(style.foreground, ";38", edit out)
  add_color(style.background, ";48", edit out)
  out.add("m")
  @style = bits
}

fn add_color(color: Color, layer: Str, edit out: Text) {
  if color is :indexed(index) { out.add("{layer};5;{index}") }
  if color.rgb24() is some((red, green, blue)) { out.add("{layer};2;{red};{green};{blue}") }
}
