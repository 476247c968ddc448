// A text screen whose character, colors and styles share one 64-bit word per cell.
//
//     var screen = Screen.new(80, 24)
//     screen.write("Hello, 世界", Style { foreground: :indexed(2), bold: true })

pub module

// Every index, sum and `require` in the package has to be proved, in code that's added later too.
must only panic explicitly

import ./src/colors
import ./src/geometry { visible_part }
import ./src/painter
import ./src/pieces { Glyph, Piece, Pieces }
import ./src/rewrap
import ./src/row as rows { Row }
import ./src/run as runs
import ./src/safety { is_safe_text }
import ./src/standalone { cells_of, is_one_wide_character }
import ./src/style as styles { StyleBits }

part src/screen/changes, src/screen/panes, src/screen/writing

pub type Width = rows.Width
pub type Level = styles.Level
pub type Color = styles.Color
pub type Style = styles.Style
pub type Mask = styles.Mask
pub type Run = runs.Run
pub type Position = geometry.Position
pub type Rect = geometry.Rect
pub type Painter = painter.Painter
pub type Colors = colors.Colors

// What a person sees as one character. It starts at `column`, and its width is 1 or 2.
pub data Character { text: Text, style: Style, column: Size, width: Size }

// The rows are a ring that starts at `top`, so that scrolling the whole screen moves none of them.
//
// After a write that fills a row, the cursor's column equals `width`. It wraps only when more text
// comes, so writing the last cell doesn't scroll.
pub type Screen {
  pub readonly width: Width,
  pub readonly height: Size,
  pub readonly cursor: Position,
  ring: List<Row>,
  top: Size,
}
  claim @ring.size == @height and @top < @height
  claim every row in @ring { row.cells.size == @width }
  claim @cursor.column <= @width and @cursor.row < @height

pub data BadSize { width: Int, height: Int }

BadSize is Shown {
  fn text(self) -> LogLine {
    "a screen needs {rows.min_width} to {rows.max_width} columns and a row, not {@width}x{@height}"
  }
}

fn is_valid_size(width: Int, height: Int) -> Bool {
  rows.min_width <= width <= rows.max_width and 1 <= height and Size.of(height) is not none
}

// Makes a screen of spaces in the default style, with the cursor at the top left.
pub fn Screen.new(width: Int, height: Int) -> Screen fails BadSize {
  claim never panics
  claim terminates
  claim if 2 <= width <= 1_048_576 and 1 <= height <= 1 << 32 { succeeds }
  claim if succeeds { result.width == width and result.height == height }

  if not is_valid_size(width, height) { fail BadSize { width, height } }
  Screen.blank(width, height)
}

fn Screen.blank(width: Width, height: Size) -> Screen {
  require height > 0

  ring = List.filled(height, Row.new(width))
  Screen { width, height, cursor: Position { column: 0, row: 0 }, ring, top: 0 }
}

// Returns where a row of the screen is in the ring.
fn Screen.slot(self, row: Size) -> Size {
  require row < @height

  if @top + row < @height { @top + row } else { @top + row - @height }
}

spec fn Screen.line(self, row: Int) -> Row {
  require 0 <= row < @height

  @ring[@slot(row)]
}

// Lends a row to the package's other modules. Callers get a `Run` from `row` instead.
internal fn Screen.stored_row(self, row: Size) -> read Row {
  require row < @height
  claim result.cells.size == @width

  @ring[@slot(row)]
}

// Returns the character that covers a cell, or none if the cell is off the screen.
pub fn Screen.character_at(self, column: Int, row: Int) -> Character? {
  claim never panics
  claim terminates
  claim if result is some(character) { is_safe_text(character.text) }

  if not (0 <= column < @width and 0 <= row < @height) { return none }
  line = @ring[@slot(row)]
  (start, end) = line.whole_characters(column, column + 1)
  var text = ""
  line.add_text(start, end, edit text)
  proof rows.text_is_safe(line, start, end)
  Character { text, style: line.cells[start].style(), column: start, width: end - start }
}

// Returns all of a row's cells, to read or paint.
pub fn Screen.row(self, row: Size) -> Run {
  require row < @height
  claim @is_source_of(result) and result.row == row and result.start == 0 and result.end == @width

  runs.whole_row(@ring[@slot(row)], row)
}

// Whether a row's line ran out of room, and goes on in the next row.
pub fn Screen.wraps(self, row: Size) -> Bool {
  require row < @height

  @ring[@slot(row)].wraps
}

pub fn Screen.move_to(edit self, column: Size, row: Size) {
  require column <= @width, row < @height

  @cursor = Position { column, row }
}

// Writes at the cursor, as a terminal does. Text wraps at the right edge, and the screen scrolls at
// the bottom. A cluster, such as a letter and its accents, has to arrive in one call.
pub inline fn Screen.write(edit self, text: Str, style: Style = Style {}) {
  claim never panics
  claim terminates
  claim if is_one_wide_character(text) { @has_written(old self, text, 2, styles.pack(style)) }

  @write_packed(text, styles.pack(style))
}

// Writes a label or a pane. Text starts at the top left of `area` and wraps inside it, as if the
// screen were large enough, and only the cells that are on the screen are written. Returns the text
// that didn't fit `area`. It never scrolls or moves the cursor.
pub inline fn Screen.write_in(edit self, area: Rect, text: Str, style: Style = Style {}) -> Str {
  from text
  claim never panics
  claim terminates

  // An inline function's guards become its caller's, so this one only packs the style.
  @write_packed_in(area, text, styles.pack(style))
}

// Gives each character in `area` the parts of `style` that `mask` chooses. A double-width character
// counts if either half is in it.
pub fn Screen.restyle(edit self, area: Rect, style: Style, mask: Mask) {
  claim never panics
  claim terminates
  claim @has_text_of(old self)
  claim @is_restyle_of(old self, area, styles.pack(style), styles.pack_mask(mask), @height)

  (left, right) = visible_part(area.column, area.width, @width) else return
  (top, bottom) = visible_part(area.row, area.height, @height) else return
  (style_bits, mask_bits) = (styles.pack(style), styles.pack_mask(mask))
  for row in top..bottom {
    invariant @is_restyle_of(old self, area, style_bits, mask_bits, row)

    @ring[@slot(row)].restyle(left, right, style_bits, mask_bits)
  }
}

// The part of `area` above the row `limit` has been restyled, and nothing else.
spec fn Screen.is_restyle_of(
  self,
  before: Screen,
  area: Rect,
  style: StyleBits,
  mask: StyleBits,
  limit: Int,
) -> Bool {
  @height == before.height and every slot in 0..@height {
    row = if slot >= @top { slot - @top } else { slot - @top + @height }
    if area.row <= row < min(area.row + area.height, limit) {
      @ring[slot].is_restyle_of(
        before.ring[slot],
        area.column,
        area.column + area.width,
        style,
        mask,
      )
    } else {
      identical(@ring[slot], before.ring[slot])
    }
  }
}

// Everything but colors and styles is the same.
spec fn Screen.has_text_of(self, other: Screen) -> Bool {
  @height == other.height
    and @top == other.top
    and @cursor == other.cursor
    and every slot in 0..@height { @ring[slot].has_text_of(other.ring[slot]) }
}

// Fills `area` with spaces. A double-width character that's half in it becomes two spaces.
pub fn Screen.erase(edit self, area: Rect, style: Style = Style {}) {
  claim never panics
  claim terminates

  (left, right) = visible_part(area.column, area.width, @width) else return
  (top, bottom) = visible_part(area.row, area.height, @height) else return
  bits = styles.pack(style)
  for row in top..bottom { @ring[@slot(row)].erase(left, right, bits) }
  if right - left == @width { @end_line_above(top) }
}

// Erases the whole screen, and moves the cursor to the top left.
pub fn Screen.clear(edit self, style: Style = Style {}) {
  claim never panics
  claim terminates

  @erase(Rect { column: 0, row: 0, width: @width, height: @height }, style)
  @move_to(0, 0)
}

// Keeps a later resize from joining `row` to the one above, once they're no longer one line.
fn Screen.end_line_above(edit self, row: Size) {
  require row <= @height

  if row > 0 { @ring[@slot(row - 1)].end_line() }
}

// Moves the text up by `count` rows, or down if it's negative. Rows that leave are dropped, and
// those that come in are spaces in `style`. The cursor stays where it is.
pub fn Screen.scroll(edit self, count: Int, style: Style = Style {}) {
  claim never panics
  claim terminates

  @scroll_rows(0, @height, count, style)
}

// Like `scroll`, for just the rows from `top` up to but not including `bottom`.
pub fn Screen.scroll_rows(edit self, top: Size, bottom: Size, count: Int, style: Style = Style {}) {
  require top <= bottom <= @height
  claim never panics
  claim terminates

  distance = count.clamp(top - bottom, bottom - top).abs()
  if distance == 0 { return }

  // The rows that leave are erased, and come back in at the other end.
  leaving = if count > 0 { top } else { bottom - distance }
  @erase(Rect { column: 0, row: leaving, width: @width, height: distance }, style)
  @end_line_above(if count > 0 { bottom } else { top })
  if bottom - top == @height {
    @top = (@top + if count > 0 { distance } else { @height - distance }) % @height
  } else if count > 0 {
    for row in top + distance..bottom { @ring.swap(@slot(row), @slot(row - distance)) }
  } else {
    for row in reverse top..leaving { @ring.swap(@slot(row), @slot(row + distance)) }
  }
}

// Changes the size, and wraps each line again at the new width. The cursor stays with its
// character.
//
// If the rows don't all fit, the blank ones below the text go first, apart from the cursor's.
// Returns how many more had to be dropped. They go from the top, as far as the cursor's row, and
// then from the bottom.
pub fn Screen.resize(edit self, width: Int, height: Int) -> Size fails BadSize {
  claim never panics
  claim terminates
  claim if succeeds { @has_size(width, height) } else { identical(self, old self) }
  claim if 2 <= width <= 1_048_576 and 1 <= height <= 1 << 32 { succeeds }

  // Unless rows were dropped, no letter is lost, added, reordered or restyled.
  claim if succeeds and result == 0 { @letters() == (old self).letters() }

  if not is_valid_size(width, height) { fail BadSize { width, height } }
  var old_rows = @ring.take()
  old_rows.rotate_left(@top)
  var layout = rewrap.plan(old_rows, @cursor, width)
  layout.close_up(height, old_rows, width)
  dropped = max(layout.needed_rows() - height, 0)
  first_kept = min(dropped, layout.cursor.row)
  var ring = rewrap.carry_out(layout.moves, edit old_rows, first_kept, width, height)
  ring[height - 1].end_line()
  self = Screen { width, height, cursor: Position { column: 0, row: 0 }, ring, top: 0 }
  @move_to(layout.cursor.column, layout.cursor.row - first_kept)
  dropped
}

// Every character but the spaces, with its width and style, from the top left.
spec fn Screen.letters(self) -> [rows.Letter] { rows.letters_of(@ring[@top..] + @ring[..@top]) }

// Visits each run of characters in which `after` differs from `before`, from the top left. The
// frames needn't have been made from one another. If their sizes differ, every row is a run.
pub fn each_change<E>(before: Screen, after: Screen, visit: fn(Run) fails E) fails E {
  claim before visit_run(run, _) { after.is_source_of(run) and has_a_change(run, before, after) }
  claim if succeeds {
    has_visited_changes(before, after, Position { column: 0, row: after.height })
  }

  var search = Position { column: 0, row: 0 }
  while next_run(before, after, edit search) is some(run) {
    invariant has_visited_changes(before, after, search)
    decreases (after.height - search.row, after.width - search.column)

    visit_run(run, visit)
  }
}

// What it takes to turn one frame into another. It borrows the newer one.
pub type Patch { pub readonly runs: List<Run>, pub readonly is_resize: Bool, after: read Screen }
  claim every run in @runs { @after.is_source_of(run) }

// Like `each_change`, but collects the runs. Their list is all that it allocates.
pub fn diff(before: Screen, after: Screen) -> Patch {
  from after
  claim never panics
  claim terminates
  claim identical(result.after, after)
  claim result.is_resize == not before.has_size(after.width, after.height)
  claim covers_changes(result.runs, before, after, Position { column: 0, row: after.height })

  // An unchanged row has no run, and tests/memory.tests checks that it takes no memory.
  claim every run in result.runs { has_a_change(run, before, after) }

  var found = List<Run>(), search = Position { column: 0, row: 0 }
  while next_run(before, after, edit search) is some(run) {
    invariant covers_changes(found, before, after, search)
    decreases (after.height - search.row, after.width - search.column)

    found.push(run)
  }

  Patch { runs: found, is_resize: not before.has_size(after.width, after.height), after }
}

// Turns the older of a patch's two frames into the newer.
pub fn Screen.apply(edit self, patch: Patch) {
  require patch.is_resize or @has_size(patch.after.width, patch.after.height)
  claim never panics
  claim terminates
  claim @has_size(patch.after.width, patch.after.height) and @cursor == patch.after.cursor
  claim @is_repaint_of(old self, patch, patch.runs.size)

  if patch.is_resize {
    @ring.clear()  // The new rows can then have the old ones' memory.
    self = Screen.blank(patch.after.width, patch.after.height)
  }

  for done, run in patch.runs {
    invariant @has_size(patch.after.width, patch.after.height)
    invariant @is_repaint_of(old self, patch, done)

    runs.apply(run, edit @ring[@slot(run.row)])
  }

  @cursor = patch.after.cursor
}

// Screens are equal if their cells, line ends and cursors are, however they came to be that way.
Screen is Equal {
  fn equals(self, other: Screen) -> Bool {
    claim never panics
    claim terminates

    var search = Position { column: 0, row: 0 }
    @cursor == other.cursor and next_run(self, other, edit search) is none
  }
}

pub fn Screen.has_size(self, width: Int, height: Int) -> Bool {
  @width == width and @height == height
}

// Two screens of one size have the same text, width and style in a cell. In the last column, they
// also agree on whether the row wraps.
pub spec fn Screen.agrees_at(self, other: Screen, column: Int, row: Int) -> Bool {
  @has_size(other.width, other.height)
    and 0 <= row < @height
    and @ring[@slot(row)].agrees_at(other.ring[other.slot(row)], column)
}
