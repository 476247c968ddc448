// Works out what a terminal needs to get from one frame to the next.

import ../cellgrid { Screen }
import ./bands { Band, find_moved }
import ./cell { Cell }
import ./colors { Colors, map_style }
import ./geometry { Position }
import ./pen { Pen }
import ./row { Row, Width, min_width }
import ./run as runs
import ./style { Mask, pack, pack_mask }

part scrolling

// Keeps track of what one terminal shows. It has no lines while that isn't known.
pub type Painter { colors: Colors, width: Width, lines: List<Line>, pen: Pen }
  claim every line in @lines { line.has_width(@width) }

// One row of the terminal. `given` is that of the latest frame, and `wanted` is just what a
// terminal can show of it. `shown` only differs from `wanted` during a paint, and then the line
// `is_changed`.
type Line {
  given: Row,
  wanted: Row,
  wanted_digest: u64,
  shown: Row,
  shown_digest: u64,
  is_changed: Bool = false,
}

spec fn Line.has_width(self, width: Int) -> Bool {
  @given.cells.size == width and @wanted.cells.size == width and @shown.cells.size == width
}

pub fn Painter.new(colors: Colors = :full) -> Painter {
  Painter { colors, width: min_width, lines: [], pen: Pen.new() }
}

// Makes the next paint assume nothing about the terminal. Call it when something else wrote there.
pub fn Painter.forget(edit self) { @lines.clear() }

// Appends what makes the terminal show `frame`. The terminal has to have the frame's size, and to
// be sent the output of every paint, in order.
pub fn Painter.paint(edit self, frame: Screen, edit out: Text, hide_cursor: Bool = false) {
  if not frame.has_size(@width, @lines.size) { @start_afresh(frame, edit out) }
  for row, edit line in @lines { line.receive(runs.source_of(frame.row(row)), @colors) }

  // A move changes at least two rows.
  if @lines.count(line => line.is_changed) >= 2 { scroll(edit @lines, edit @pen, edit out) }
  for row, edit line in @lines {
    if not line.is_changed { continue }
    paint_row(line.shown, line.wanted, row, edit @pen, edit out)
    line.shown.repaint(line.wanted, 0, @width)
    line.shown_digest = line.wanted_digest
  }

  @pen.rest_at(cursor_of(frame), not hide_cursor, edit out)
}

fn cursor_of(frame: Screen) -> Position {
  Position { ..frame.cursor, column: min(frame.cursor.column, frame.width - 1) }
}

fn Painter.start_afresh(edit self, frame: Screen, edit out: Text) {
  claim frame.has_size(@width, @lines.size)

  @pen.reset(edit out)
  @lines.clear()  // The new lines can then have the old ones' memory.
  blank = Row.new(frame.width)
  digest = blank.digest()
  line = Line {
    given: blank,
    wanted: blank,
    wanted_digest: digest,
    shown: blank,
    shown_digest: digest,
  }

  (@width, @lines) = (frame.width, List.filled(frame.height, line))
}

fn Line.receive(edit self, source: Row, colors: Colors) {
  spec width = source.cells.size
  proved require @has_width(width)
  claim @has_width(width)

  @is_changed = source.next_change(@given, 0) is not none
  if not @is_changed { return }
  @given.repaint(source, 0, source.cells.size)
  @wanted.repaint(source, 0, source.cells.size)
  @wanted.end_line()
  if colors != :full { recolor(edit @wanted, colors) }
  @wanted_digest = @wanted.digest()
}

fn recolor(edit row: Row, colors: Colors) {
  claim row.cells.size == old row.cells.size

  var start = 0
  while start < row.cells.size {
    decreases row.cells.size - start

    end = row.style_end(start, row.cells.size)
    style = map_style(row.cells[start].style(), colors)
    row.restyle(start, end, pack(style), pack_mask(Mask.all()))
    start = end
  }
}

// A run that overwrites half of a wide character always takes in the other half, which has changed
// too. So it doesn't matter what the terminal would leave of that.
fn paint_row(before: Row, after: Row, row: Size, edit pen: Pen, edit out: Text) {
  require before.cells.size == after.cells.size

  blank_from = start_of_blanks(after)
  var column = 0
  while after.next_change(before, column) is some((start, end)) {
    decreases after.cells.size - column

    if start < blank_from { pen.print(after, row, start, min(end, blank_from), edit out) }
    if end > blank_from { return pen.erase_rest(after, row, blank_from, edit out) }
    column = end
  }
}

// Returns the column from which a row has only default spaces.
fn start_of_blanks(row: Row) -> Size {
  if row.cells.find_last_where(cell => cell != Cell.blank(0)) is some(last) { last + 1 } else { 0 }
}
