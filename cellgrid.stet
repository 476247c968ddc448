// A text screen whose character, colors and styles share one 64-bit word per cell.
//
//     var screen = Screen.new(80, 24)
//     screen.write("Hello, 世界", Style { foreground: :indexed(2), bold: true })

pub module

// Every index, sum and `require` in the package has to be proved, in code that's added later too.
must only panic explicitly

import ./src/colors
import ./src/geometry { visible_part }
import ./src/painter
import ./src/pieces { Glyph, Piece, Pieces }
import ./src/rewrap
import ./src/row as rows { Row }
import ./src/run as runs
import ./src/safety { is_safe_text }
import ./src/standalone { cells_of, is_one_wide_character }
import ./src/style as styles { StyleBits }

pub type Width = rows.Width
pub type Level = styles.Level
pub type Color = styles.Color
pub type Style = styles.Style
pub type Mask = styles.Mask
pub type Run = runs.Run
pub type Position = geometry.Position
pub type Rect = geometry.Rect
pub type Painter = painter.Painter
pub type Colors = colors.Colors

// What a person sees as one character. It starts at `column`, and its width is 1 or 2.
pub data Character { text: Text, style: Style, column: Size, width: Size }

// The rows are a ring that starts at `top`, so that scrolling the whole screen moves none of them.
//
// After a write that fills a row, the cursor's column equals `width`. It wraps only when more text
// comes, so writing the last cell doesn't scroll.
pub type Screen {
  pub readonly width: Width,
  pub readonly height: Size,
  pub readonly cursor: Position,
  ring: List<Row>,
  top: Size,
}
  claim @ring.size == @height and @top < @height
  claim every row in @ring { row.cells.size == @width }
  claim @cursor.column <= @width and @cursor.row < @height

pub data BadSize { width: Int, height: Int }

BadSize is Shown {
  fn text(self) -> LogLine {
    "a screen needs {rows.min_width} to {rows.max_width} columns and a row, not {@width}x{@height}"
  }
}

fn is_valid_size(width: Int, height: Int) -> Bool {
  rows.min_width <= width <= rows.max_width and 1 <= height and Size.of(height) is not none
}

// Makes a screen of spaces in the default style, with the cursor at the top left.
pub fn Screen.new(width: Int, height: Int) -> Screen fails BadSize {
  claim never panics
  claim terminates
  claim if 2 <= width <= 1_048_576 and 1 <= height <= 1 << 32 { succeeds }
  claim if succeeds { result.width == width and result.height == height }

  if not is_valid_size(width, height) { fail BadSize { width, height } }
  Screen.blank(width, height)
}

fn Screen.blank(width: Width, height: Size) -> Screen {
  require height > 0

  ring = List.filled(height, Row.new(width))
  Screen { width, height, cursor: Position { column: 0, row: 0 }, ring, top: 0 }
}

// Returns where a row of the screen is in the ring.
fn Screen.slot(self, row: Size) -> Size {
  require row < @height

  if @top + row < @height { @top + row } else { @top + row - @height }
}

spec fn Screen.line(self, row: Int) -> Row {
  require 0 <= row < @height

  @ring[@slot(row)]
}

// Returns the character that covers a cell, or none if the cell is off the screen.
pub fn Screen.character_at(self, column: Int, row: Int) -> Character? {
  claim never panics
  claim terminates
  claim if result is some(character) { is_safe_text(character.text) }

  if not (0 <= column < @width and 0 <= row < @height) { return none }
  line = @ring[@slot(row)]
  (start, end) = line.whole_characters(column, column + 1)
  var text = ""
  line.add_text(start, end, edit text)
  proof rows.text_is_safe(line, start, end)
  Character { text, style: line.cells[start].style(), column: start, width: end - start }
}

// Returns all of a row's cells, to read or paint.
pub fn Screen.row(self, row: Size) -> Run {
  require row < @height
  claim @is_source_of(result) and result.row == row and result.start == 0 and result.end == @width

  runs.whole_row(@ring[@slot(row)], row)
}

// Whether a row's line ran out of room, and goes on in the next row.
pub fn Screen.wraps(self, row: Size) -> Bool {
  require row < @height

  @ring[@slot(row)].wraps
}

pub fn Screen.move_to(edit self, column: Size, row: Size) {
  require column <= @width, row < @height

  @cursor = Position { column, row }
}

// Writes at the cursor, as a terminal does. Text wraps at the right edge, and the screen scrolls at
// the bottom. A cluster, such as a letter and its accents, has to arrive in one call.
pub inline fn Screen.write(edit self, text: Str, style: Style = Style {}) {
  claim never panics
  claim terminates
  claim if is_one_wide_character(text) { @has_written(old self, text, 2, styles.pack(style)) }

  @write_packed(text, styles.pack(style))
}

fn Screen.write_packed(edit self, text: Str, bits: StyleBits) {
  claim if is_one_wide_character(text) { @has_written(old self, text, 2, bits) }

  var pieces = Pieces.new(text)
  loop {
    invariant if is_one_wide_character(text) {
      if pieces.rest.is_empty() {
        @has_written(old self, text, 2, bits)
      } else {
        pieces.rest == text and pieces.is_at_wide() and @cursor == old @cursor
      }
    }

    decreases pieces.rest.size

    if pieces.is_between_clusters() { pieces.skip(@write_in_row(pieces.rest, bits)) }
    piece = pieces.next() else return
    match piece {
      :glyph(glyph) => @write_glyph(glyph, bits)
      :tab => @cursor.column = next_tab_stop(@cursor.column, @width)
      :line_feed => {
        @ring[@slot(@cursor.row)].end_line()
        @next_row()
      }
      :carriage_return => @cursor.column = 0
      :invisible => {}
    }
  }
}

// Writes the standalone characters at the start of `text`, as far as they fit in the cursor's row.
// Returns how many bytes they took.
inline fn Screen.write_in_row(edit self, text: Str, bits: StyleBits) -> Size {
  claim result <= text.size and text.is_boundary(result)
  claim @cursor.row == old @cursor.row and @cursor.column >= old @cursor.column
  claim @line(@cursor.row).cells[(old @cursor.column)..@cursor.column]
    == cells_of(utf8_chars(text.bytes[..result]), bits)
  claim if is_one_wide_character(text) {
    if result == 0 {
      @cursor == old @cursor
    } else {
      result == text.size and @has_written(old self, text, 2, bits)
    }
  }

  (size, end) = @ring[@slot(@cursor.row)].put_text(@cursor.column, @width, text, bits)
  @cursor.column = end
  size
}

inline fn Screen.write_glyph(edit self, glyph: Glyph, bits: StyleBits) {
  proved require glyph.is_safe()
  claim @has_written(old self, glyph.text(), glyph.width(), bits)

  at = @advance(glyph.width())
  @ring[@slot(at.row)].put_glyph(at.column, glyph, bits)
}

// A character went where the cursor was, or if it didn't fit there, to the start of the next row.
// The cursor is now just after it.
spec fn Screen.has_written(self, before: Screen, text: [u8], width: Int, style: StyleBits) -> Bool {
  fits = before.cursor.column + width <= @width
  column = if fits { before.cursor.column } else { 0 }
  row = if fits { before.cursor.row } else { min(before.cursor.row + 1, @height - 1) }
  @cursor.row == row
    and @cursor.column == column + width
    and @line(@cursor.row).holds(column, text, width, style)
    and (fits or @cursor.row == 0 or @line(@cursor.row - 1).wraps)
}

// Writes a label or a pane. Text starts at the top left of `area` and wraps inside it, as if the
// screen were large enough, and only the cells that are on the screen are written. Returns the text
// that didn't fit `area`. It never scrolls or moves the cursor.
pub inline fn Screen.write_in(edit self, area: Rect, text: Str, style: Style = Style {}) -> Str {
  from text
  claim never panics
  claim terminates

  // An inline function's guards become its caller's, so this one only packs the style.
  @write_packed_in(area, text, styles.pack(style))
}

fn Screen.write_packed_in(edit self, area: Rect, text: Str, bits: StyleBits) -> Str {
  from text

  if area.width == 0 or area.height == 0 { return text }
  if not (0 <= area.column < @width and 0 <= area.row < @height) {
    // A pane that's far past an edge is just as hidden beside it, where its end can't overflow.
    near = Rect { ..area, column: min(area.column, @width), row: min(area.row, @height) }
    return @go_on_writing_in(near, near.column, text, bits)
  }

  // Most labels are done after this.
  limit = min(area.column + area.width, @width)
  (size, column) = @ring[@slot(area.row)].put_text(area.column, limit, text, bits)
  if size == text.size { return text[text.size..] }
  @go_on_writing_in(area, column, text[size..], bits)
}

// The text starts at `column` of the first row of `area`.
fn Screen.go_on_writing_in(edit self, area: Rect, column: Int, text: Str, bits: StyleBits) -> Str {
  from text
  require area.column <= @width, area.row <= @height
  require area.column <= column <= area.column + area.width

  // Each row goes between the pane's own edges, and each but the first starts at the left one.
  claim before fill_row(_, left, start, right, _, _) {
    is_next_row_of(area, column, left, start, right)
  }

  claim before skip_row(left, start, right, _) { is_next_row_of(area, column, left, start, right) }

  var pieces = Pieces.new(text)
  (left, right) = (area.column, area.column + area.width)
  for row in area.row..area.row + area.height {
    start = if row == area.row { column } else { left }
    size = pieces.rest.size
    if 0 <= row < @height {
      fill_row(edit @ring[@slot(row)], left, start, right, edit pieces, bits)
    } else {
      skip_row(left, start, right, edit pieces)
    }

    // What doesn't fit a whole row won't fit any of the others, however many there are.
    if pieces.rest.is_empty() or start == left and pieces.rest.size == size { break }
  }

  pieces.rest
}

spec fn is_next_row_of(area: Rect, column: Int, left: Int, start: Int, right: Int) -> Bool {
  is_first = fill_row never called and skip_row never called
  left == area.column
    and right == left + area.width
    and start == if is_first { column } else { left }
}

// Takes pieces up to the end of a line, or until the next one doesn't fit. The pane's edges may be
// outside the row.
fn fill_row(
  edit row: Row,
  left: Int,
  start: Int,
  right: Int,
  edit pieces: Pieces,
  style: StyleBits,
) {
  proved require is_in_pane(left, start, right)
  claim row.cells.size == old row.cells.size

  // A wide character that doesn't fit is left whole, for the next row or for the caller.
  spec is_too_wide = (old pieces).is_at_wide() and start + 2 > right
  claim if is_too_wide {
    pieces.rest == old pieces.rest and row.is_kept_outside(old row, start, start)
  }

  var column = start
  loop {
    invariant left <= column <= right
    invariant if is_too_wide {
      column == start and identical(pieces, old pieces) and identical(row, old row)
    }

    decreases pieces.rest.size

    if pieces.is_between_clusters() and 0 <= column < row.cells.size {
      (size, end) = row.put_text(column, min(right, row.cells.size), pieces.rest, style)
      pieces.skip(size)
      column = end
    }

    at = column
    piece = take_piece(left, edit column, right, edit pieces) else return
    if piece is :glyph(glyph) { put_clipped(edit row, at, glyph, style) }
  }
}

// Takes the same pieces as `fill_row`, for a row that's off the screen.
fn skip_row(left: Int, start: Int, right: Int, edit pieces: Pieces) {
  proved require is_in_pane(left, start, right)

  var column = start
  while take_piece(left, edit column, right, edit pieces) is not none {
    invariant left <= column <= right
    decreases pieces.rest.size
  }
}

// Takes the next piece in a row of a pane, and moves `column` past it. Returns none after a line
// feed, or if no more text fits.
inline fn take_piece(left: Int, edit column: Int, right: Int, edit pieces: Pieces) -> Piece? {
  proved require is_in_pane(left, column, right)

  if pieces.rest.is_empty() { return none }
  var ahead = copy pieces
  piece = try ahead.next()
  if piece.width() > right - column { return none }
  pieces = ahead
  match piece {
    :glyph(glyph) => column += glyph.width()
    :tab => column = left + next_tab_stop(column - left, right - left)
    :line_feed => return none
    :carriage_return => column = left
    :invisible => {}
  }

  piece
}

spec fn is_in_pane(left: Int, column: Int, right: Int) -> Bool {
  left <= column <= right and right - left <= Size.largest()
}

// Writes as much of a glyph as is in the row. Half of a wide one is a space.
inline fn put_clipped(edit row: Row, column: Int, glyph: Glyph, style: StyleBits) {
  proved require glyph.is_safe()
  claim row.cells.size == old row.cells.size

  (start, end) = visible_part(column, glyph.width(), row.cells.size) else return
  row.put_glyph(start, if end - start == glyph.width() { glyph } else { :char(' ', false) }, style)
}

const tab_width = 8

fn next_tab_stop(column: Size, width: Size) -> Size { min((column + 1).round_up(tab_width), width) }

// Moves the cursor past some columns that have to be in one row, and returns where they start.
fn Screen.advance(edit self, columns: Size) -> Position {
  require 1 <= columns <= 2

  spec from = old @cursor
  claim if from.column + columns <= @width {
    result == from
  } else {
    result.column == 0
      and result.row == min(from.row + 1, @height - 1)
      and (result.row == 0 or @line(result.row - 1).wraps)
  }

  claim @cursor.row == result.row and @cursor.column == result.column + columns

  if @cursor.column + columns > @width {
    @ring[@slot(@cursor.row)].wrap_at(@cursor.column)
    @next_row()
  }

  start = @cursor
  @cursor.column += columns
  start
}

fn Screen.next_row(edit self) {
  @cursor.column = 0
  if @cursor.row + 1 < @height {
    @cursor.row += 1
  } else {
    // Unlike `scroll`, this lets the last row's line go on in the new one.
    @ring[@top].clear(0)
    @top = (@top + 1) % @height
  }
}

// Gives each character in `area` the parts of `style` that `mask` chooses. A double-width character
// counts if either half is in it.
pub fn Screen.restyle(edit self, area: Rect, style: Style, mask: Mask) {
  claim never panics
  claim terminates
  claim @has_text_of(old self)
  claim @is_restyle_of(old self, area, styles.pack(style), styles.pack_mask(mask), @height)

  (left, right) = visible_part(area.column, area.width, @width) else return
  (top, bottom) = visible_part(area.row, area.height, @height) else return
  (style_bits, mask_bits) = (styles.pack(style), styles.pack_mask(mask))
  for row in top..bottom {
    invariant @is_restyle_of(old self, area, style_bits, mask_bits, row)

    @ring[@slot(row)].restyle(left, right, style_bits, mask_bits)
  }
}

// The part of `area` above the row `limit` has been restyled, and nothing else.
spec fn Screen.is_restyle_of(
  self,
  before: Screen,
  area: Rect,
  style: StyleBits,
  mask: StyleBits,
  limit: Int,
) -> Bool {
  @height == before.height and every slot in 0..@height {
    row = if slot >= @top { slot - @top } else { slot - @top + @height }
    if area.row <= row < min(area.row + area.height, limit) {
      @ring[slot].is_restyle_of(
        before.ring[slot],
        area.column,
        area.column + area.width,
        style,
        mask,
      )
    } else {
      identical(@ring[slot], before.ring[slot])
    }
  }
}

// Everything but colors and styles is the same.
spec fn Screen.has_text_of(self, other: Screen) -> Bool {
  @height == other.height
    and @top == other.top
    and @cursor == other.cursor
    and every slot in 0..@height { @ring[slot].has_text_of(other.ring[slot]) }
}

// Fills `area` with spaces. A double-width character that's half in it becomes two spaces.
pub fn Screen.erase(edit self, area: Rect, style: Style = Style {}) {
  claim never panics
  claim terminates

  (left, right) = visible_part(area.column, area.width, @width) else return
  (top, bottom) = visible_part(area.row, area.height, @height) else return
  bits = styles.pack(style)
  for row in top..bottom { @ring[@slot(row)].erase(left, right, bits) }
  if right - left == @width { @end_line_above(top) }
}

// Erases the whole screen, and moves the cursor to the top left.
pub fn Screen.clear(edit self, style: Style = Style {}) {
  claim never panics
  claim terminates

  @erase(Rect { column: 0, row: 0, width: @width, height: @height }, style)
  @move_to(0, 0)
}

// Keeps a later resize from joining `row` to the one above, once they're no longer one line.
fn Screen.end_line_above(edit self, row: Size) {
  require row <= @height

  if row > 0 { @ring[@slot(row - 1)].end_line() }
}

// Moves the text up by `count` rows, or down if it's negative. Rows that leave are dropped, and
// those that come in are spaces in `style`. The cursor stays where it is.
pub fn Screen.scroll(edit self, count: Int, style: Style = Style {}) {
  claim never panics
  claim terminates

  @scroll_rows(0, @height, count, style)
}

// Like `scroll`, for just the rows from `top` up to but not including `bottom`.
pub fn Screen.scroll_rows(edit self, top: Size, bottom: Size, count: Int, style: Style = Style {}) {
  require top <= bottom <= @height
  claim never panics
  claim terminates

  distance = count.clamp(top - bottom, bottom - top).abs()
  if distance == 0 { return }

  // The rows that leave are erased, and come back in at the other end.
  leaving = if count > 0 { top } else { bottom - distance }
  @erase(Rect { column: 0, row: leaving, width: @width, height: distance }, style)
  @end_line_above(if count > 0 { bottom } else { top })
  if bottom - top == @height {
    @top = (@top + if count > 0 { distance } else { @height - distance }) % @height
  } else if count > 0 {
    for row in top + distance..bottom { @ring.swap(@slot(row), @slot(row - distance)) }
  } else {
    for row in reverse top..leaving { @ring.swap(@slot(row), @slot(row + distance)) }
  }
}

// Changes the size, and wraps each line again at the new width. The cursor stays with its
// character.
//
// If the rows don't all fit, the blank ones below the text go first, apart from the cursor's.
// Returns how many more had to be dropped. They go from the top, as far as the cursor's row, and
// then from the bottom.
pub fn Screen.resize(edit self, width: Int, height: Int) -> Size fails BadSize {
  claim never panics
  claim terminates
  claim if succeeds { @has_size(width, height) } else { identical(self, old self) }
  claim if 2 <= width <= 1_048_576 and 1 <= height <= 1 << 32 { succeeds }

  // Unless rows were dropped, no letter is lost, added, reordered or restyled.
  claim if succeeds and result == 0 { @letters() == (old self).letters() }

  if not is_valid_size(width, height) { fail BadSize { width, height } }
  var old_rows = @ring.take()
  old_rows.rotate_left(@top)
  var layout = rewrap.plan(old_rows, @cursor, width)
  layout.close_up(height, old_rows, width)
  dropped = max(layout.needed_rows() - height, 0)
  first_kept = min(dropped, layout.cursor.row)
  var ring = rewrap.carry_out(layout.moves, edit old_rows, first_kept, width, height)
  ring[height - 1].end_line()
  self = Screen { width, height, cursor: Position { column: 0, row: 0 }, ring, top: 0 }
  @move_to(layout.cursor.column, layout.cursor.row - first_kept)
  dropped
}

// Every character but the spaces, with its width and style, from the top left.
spec fn Screen.letters(self) -> [rows.Letter] { rows.letters_of(@ring[@top..] + @ring[..@top]) }

// Visits each run of characters in which `after` differs from `before`, from the top left. The
// frames needn't have been made from one another. If their sizes differ, every row is a run.
pub fn each_change<E>(before: Screen, after: Screen, visit: fn(Run) fails E) fails E {
  claim before visit_run(run, _) { after.is_source_of(run) and has_a_change(run, before, after) }
  claim if succeeds {
    has_visited_changes(before, after, Position { column: 0, row: after.height })
  }

  var search = Position { column: 0, row: 0 }
  while next_change(before, after, edit search) is some(run) {
    invariant has_visited_changes(before, after, search)
    decreases (after.height - search.row, after.width - search.column)

    visit_run(run, visit)
  }
}

// A claim can't name the calls of a closure, so it names these.
inline fn visit_run<E>(run: Run, visit: fn(Run) fails E) fails E { visit(run) }

spec fn has_visited_changes(before: Screen, after: Screen, search: Position) -> Bool {
  every row in 0..after.height {
    every column in 0..after.width {
      not is_passed(column, row, search)
        or before.agrees_at(after, column, row)
        or any visit_run(run, _) returned _ { runs.covers(run, column, row) }
    }
  }
}

// What it takes to turn one frame into another. It borrows the newer one.
pub type Patch { pub readonly runs: List<Run>, pub readonly is_resize: Bool, after: read Screen }
  claim every run in @runs { @after.is_source_of(run) }

// Like `each_change`, but collects the runs. Their list is all that it allocates.
pub fn diff(before: Screen, after: Screen) -> Patch {
  from after
  claim never panics
  claim terminates
  claim identical(result.after, after)
  claim result.is_resize == not before.has_size(after.width, after.height)
  claim covers_changes(result.runs, before, after, Position { column: 0, row: after.height })

  // An unchanged row has no run, and tests/memory.tests checks that it takes no memory.
  claim every run in result.runs { has_a_change(run, before, after) }

  var found = List<Run>(), search = Position { column: 0, row: 0 }
  while next_change(before, after, edit search) is some(run) {
    invariant covers_changes(found, before, after, search)
    decreases (after.height - search.row, after.width - search.column)

    found.push(run)
  }

  Patch { runs: found, is_resize: not before.has_size(after.width, after.height), after }
}

// Turns the older of a patch's two frames into the newer.
pub fn Screen.apply(edit self, patch: Patch) {
  require patch.is_resize or @has_size(patch.after.width, patch.after.height)
  claim never panics
  claim terminates
  claim @has_size(patch.after.width, patch.after.height) and @cursor == patch.after.cursor
  claim @is_repaint_of(old self, patch, patch.runs.size)

  if patch.is_resize {
    @ring.clear()  // The new rows can then have the old ones' memory.
    self = Screen.blank(patch.after.width, patch.after.height)
  }

  for done, run in patch.runs {
    invariant @has_size(patch.after.width, patch.after.height)
    invariant @is_repaint_of(old self, patch, done)

    runs.apply(run, edit @ring[@slot(run.row)])
  }

  @cursor = patch.after.cursor
}

// Screens are equal if their cells, line ends and cursors are, however they came to be that way.
Screen is Equal {
  fn equals(self, other: Screen) -> Bool {
    claim never panics
    claim terminates

    var search = Position { column: 0, row: 0 }
    @cursor == other.cursor and next_change(self, other, edit search) is none
  }
}

pub fn Screen.has_size(self, width: Int, height: Int) -> Bool {
  @width == width and @height == height
}

// Finds the first run at or after `search`, and moves `search` past it.
fn next_change(before: Screen, after: Screen, edit search: Position) -> Run? {
  from after
  proved require after.can_resume_at(search)
  claim never allocates
  claim after.can_resume_at(search)
  claim result is none or is_passed(old search.column, old search.row, search)
  claim if result is some(run) { after.is_source_of(run) } else { search.row >= after.height }
  claim if result is some(run) { has_a_change(run, before, after) }
  claim if result is some(run) {
    search.row == run.row and search.column == run.end
      or search.row == run.row + 1 and search.column == 0 and run.end == after.width
  }

  claim every row in 0..after.height {
    every column in 0..after.width {
      if is_passed(column, row, search) and not is_passed(column, row, old search) {
        before.agrees_at(after, column, row)
          or result is some(run) and runs.covers(run, column, row)
      }
    }
  }

  while search.row < after.height {
    invariant every y in 0..after.height {
      every x in 0..after.width {
        if is_passed(x, y, search) and not is_passed(x, y, old search) {
          before.agrees_at(after, x, y)
        }
      }
    }

    Position { column, row } = search
    line = after.ring[after.slot(row)]
    search = Position { column: 0, row: row + 1 }
    if not before.has_size(after.width, after.height) { return after.row(row) }
    if runs.next_change(before.ring[before.slot(row)], line, row, column) is some(run) {
      search = Position { column: run.end, row }
      return run
    }
  }

  none
}

spec fn Screen.can_resume_at(self, search: Position) -> Bool {
  search.column == 0 or search.row < @height and @line(search.row).is_boundary(search.column)
}

spec fn is_passed(column: Int, row: Int, search: Position) -> Bool {
  row < search.row or row == search.row and column < search.column
}

// Two screens of one size have the same text, width and style in a cell. In the last column, they
// also agree on whether the row wraps.
pub spec fn Screen.agrees_at(self, other: Screen, column: Int, row: Int) -> Bool {
  @has_size(other.width, other.height)
    and 0 <= row < @height
    and @ring[@slot(row)].agrees_at(other.ring[other.slot(row)], column)
}

spec fn Screen.is_source_of(self, run: Run) -> Bool {
  run.row < @height and runs.is_from(run, @ring[@slot(run.row)])
}

spec fn has_a_change(run: Run, before: Screen, after: Screen) -> Bool {
  any column in run.start..run.end { not before.agrees_at(after, column, run.row) }
}

// Each cell that the search has passed is either unchanged or in a run.
spec fn covers_changes(found: [Run], before: Screen, after: Screen, search: Position) -> Bool {
  every row in 0..after.height {
    every column in 0..after.width {
      if is_passed(column, row, search) {
        before.agrees_at(after, column, row) or is_in_a_run(found, found.size, column, row)
      }
    }
  }
}

spec fn is_in_a_run(found: [Run], count: Int, column: Int, row: Int) -> Bool {
  any i in 0..min(count, found.size) { runs.covers(found[i], column, row) }
}

// The cells in the first `count` runs are up to date, and so are those that already were.
spec fn Screen.is_repaint_of(self, before: Screen, patch: Patch, count: Int) -> Bool {
  every row in 0..@height {
    every column in 0..@width {
      was_right = not patch.is_resize and before.agrees_at(patch.after, column, row)
      if was_right or is_in_a_run(patch.runs, count, column, row) {
        @agrees_at(patch.after, column, row)
      }
    }
  }
}
