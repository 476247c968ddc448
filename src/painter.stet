// Works out what a terminal needs to get from one frame to the next.

import ../cellgrid { Screen }
import ./bands { Band, find_moved }
import ./cell { default_space }
import ./colors { Colors, map_style }
import ./geometry { Position }
import ./pen { Pen, add_title, title_command }
import ./printing { print_cells }
import ./row { Row, next_changed_range }
import ./snapshot { Snapshot }
import ./style { Mask, pack, pack_mask }
import ./title { Title }

part scrolling

// Keeps track of what one terminal shows. `latest` is the frame that was last painted, just as it
// was given, and `lines` are the terminal's rows. Both are empty while nothing is known of it.
//
// A paint mostly reads `latest` alone, so that's kept apart. With its rows among the lines,
// painting an unchanged frame takes up to 70% longer.
pub type Painter {
  colors: Colors,
  latest: Snapshot,
  lines: List<Line>,
  pen: Pen,
  title: Title? = none,
  sent_title: Title? = none,
}
  claim @title is not none or @sent_title is none
  claim @lines.size == @latest.height()
  claim every line in @lines { line.has_width(@latest.width) }

// One row of the terminal. `wanted` is what a terminal can show of the frame's row, with its colors
// mapped and no mark of wrapping. `shown` is what the terminal has. They only differ during a
// paint, and `needs_painting` then says that they may, so that their cells have to be compared.
type Line {
  wanted: Row,
  wanted_digest: u64,
  shown: Row,
  shown_digest: u64,
  needs_painting: Bool = false,
}

spec fn Line.has_width(self, width: Int) -> Bool {
  @wanted.cells.size == width and @shown.cells.size == width
}

// Two different rows may have one digest. So this can choose what to scroll, but not what to paint.
fn Line.looks_different(self) -> Bool { @shown_digest != @wanted_digest }

pub fn Painter.new(colors: Colors = :full) -> Painter {
  Painter { colors, latest: Snapshot.empty(), lines: [], pen: Pen.new() }
}

// Makes the next paint reset the terminal's contents, style, cursor and scroll region. Call it
// whenever the terminal is resized, or something else wrote there.
pub fn Painter.forget(edit self) {
  claim @title == old @title and @is_title_due() == (@title is not none)

  @forget_cells()
  @sent_title = none
}

fn Painter.forget_cells(edit self) {
  @latest = Snapshot.empty()
  @lines.clear()
}

// Has the next paint set the window's title, unless this is the one that was last sent. Characters
// that could command the terminal are replaced or left out.
pub fn Painter.set_title(edit self, title: Str) {
  claim never panics
  claim terminates
  claim @title is not none and @sent_title == old @sent_title
  claim if not title.chars.any(char => char.is_unsafe_to_print()) {
    @title is some(latest) and latest.text == title
  }

  var latest = @title.take() else Title.new()
  latest.set(title)
  @title = latest
}

// Appends what makes the terminal show `frame`. The terminal has to have the frame's size, and to
// be sent the output of every paint, in order.
pub fn Painter.paint(edit self, frame: Screen, edit out: Text, hide_cursor: Bool = false) {
  claim never panics
  claim terminates
  claim @has_painted(frame, hide_cursor)
  claim if (old self).has_painted(frame, hide_cursor) { Painter.send_changes never called }
  claim if (old self).has_painted(frame, hide_cursor) and old @title == old @sent_title {
    out == old out and Painter.send_title never called
  }

  // A title is sent once, before any cells, if it isn't the one that was last sent.
  claim @title == old @title and @sent_title == @title
  claim add_title.calls.size == if old @title == old @sent_title { 0 } else { 1 }
  claim before add_title(title, _) { old @title == title and Painter.send_changes never called }
  claim if (old self).has_painted(frame, hide_cursor) and old @title != old @sent_title {
    @title is some(title) and out.bytes == old out.bytes + title_command(title)
  }

  if @is_title_due() { @send_title(edit out) }
  if not @is_up_to_date(frame, hide_cursor) { @send_changes(frame, hide_cursor, edit out) }
}

fn Painter.is_title_due(self) -> Bool {
  claim never allocates

  @title != @sent_title
}

fn Painter.send_title(edit self, edit out: Text) {
  if @title is some(title) { add_title(title, edit out) }
  @sent_title = @title
}

// The latest paint was of a frame with the same cells, and left the cursor as this one would.
spec fn Painter.has_painted(self, frame: Screen, hide_cursor: Bool) -> Bool {
  @latest.is_copy_of(frame) and @pen.place == cursor_of(frame) and @pen.is_visible != hide_cursor
}

fn Painter.is_up_to_date(self, frame: Screen, hide_cursor: Bool) -> Bool {
  claim never allocates
  claim result == @has_painted(frame, hide_cursor)

  @pen.place == cursor_of(frame) and @pen.is_visible != hide_cursor and @latest.matches(frame)
}

fn Painter.send_changes(edit self, frame: Screen, hide_cursor: Bool, edit out: Text) {
  claim @has_painted(frame, hide_cursor)

  if not @latest.has_size_of(frame) { @start_afresh(frame, edit out) }
  @receive(frame)

  // A move changes how at least two rows look. `needs_painting` would also count a row whose change
  // can't be seen, such as starting to wrap, and scrolling has to depend on just what's shown.
  if @lines.count(line => line.looks_different()) >= 2 { @scroll(edit out) }
  @paint_lines(edit out)
  @pen.rest_at(cursor_of(frame), not hide_cursor, edit out)
}

fn Painter.paint_lines(edit self, edit out: Text) {
  for row, edit line in @lines {
    if not line.needs_painting { continue }
    paint_row(line.shown, line.wanted, row, edit @pen, edit out)
    line.shown.repaint(line.wanted, 0, @latest.width)
    (line.shown_digest, line.needs_painting) = (line.wanted_digest, false)
  }
}

fn cursor_of(frame: Screen) -> Position {
  Position { ..frame.cursor, column: min(frame.cursor.column, frame.width - 1) }
}

fn Painter.start_afresh(edit self, frame: Screen, edit out: Text) {
  claim @latest.has_size_of(frame)

  @pen.reset(edit out)
  @forget_cells()  // The new rows can then have the old ones' memory.
  blank = Row.new(frame.width)
  digest = blank.digest()
  line = Line { wanted: blank, wanted_digest: digest, shown: blank, shown_digest: digest }
  (@latest, @lines) = (Snapshot.blank(frame.width, frame.height), List.filled(frame.height, line))
}

fn Painter.receive(edit self, frame: Screen) {
  require @latest.has_size_of(frame)
  claim @latest.is_copy_of(frame)

  for row in 0..frame.height {
    if @latest.update_row(frame, row) { @lines[row].want(frame.stored_row(row), @colors) }
  }
}

fn Line.want(edit self, source: Row, colors: Colors) {
  proved require @has_width(source.cells.size)
  claim @has_width(source.cells.size)

  @needs_painting = true
  @wanted.repaint(source, 0, source.cells.size)
  @wanted.end_line()
  if colors != :full { recolor(edit @wanted, colors) }
  @wanted_digest = @wanted.digest()
}

fn recolor(edit row: Row, colors: Colors) {
  claim row.cells.size == old row.cells.size

  var start = 0
  while start < row.cells.size {
    decreases row.cells.size - start

    end = row.style_end(start, row.cells.size)
    style = map_style(row.cells[start].style(), colors)
    row.restyle(start, end, pack(style), pack_mask(Mask.all()))
    start = end
  }
}

// Prints each range of cells that changed, and erases the default spaces that end the row if any of
// those did.
//
// A range that overwrites half of a wide character always takes in the other half, which has
// changed too. So it doesn't matter what the terminal would leave of that.
fn paint_row(before: Row, after: Row, row: Size, edit pen: Pen, edit out: Text) {
  require before.cells.size == after.cells.size

  spaces_start = start_of_default_spaces(after)
  var painted = 0
  while next_changed_range(before, after, painted) is some((start, end)) {
    decreases after.cells.size - painted

    // `print_cells` may have gone on into those spaces already.
    if start >= spaces_start {
      return pen.erase_rest(after, row, max(spaces_start, painted), edit out)
    }

    painted = print_cells(after, row, start, min(end, spaces_start), edit pen, edit out)
  }
}

// Returns the column from which a row has only default spaces.
fn start_of_default_spaces(row: Row) -> Size {
  if row.cells.find_last_where(cell => cell != default_space) is some(last) { last + 1 } else { 0 }
}
