// Moves text to a new width. It plans first without making any rows, since a resize may keep only a
// few of them.

import ./geometry { Position }
import ./row {
  Letter, Row, Width, letters_of, max_width, a_copy_has_the_same_letters, blanks_add_nothing,
  letters_join,
}

part proofs/rewrap

// The columns from `start` up to `end` of the old row `source` go to `column` of the new `row`.
// `wraps` says that they're the last in that row, and that the line goes on.
pub data Move { source: Size, start: Size, end: Size, row: Size, column: Size, wraps: Bool = false }

// `text_rows` counts down to the last row that has text.
pub data Layout { moves: List<Move> = [], cursor: Position, text_rows: Size = 0 }

pub fn Layout.needed_rows(self) -> Int { max(@text_rows, @cursor.row + 1) }

pub fn plan(rows: [Row], cursor: Position, width: Width) -> Layout {
  proved require cursor.row < rows.size and cursor.column <= rows[0].cells.size
  proved require every row in rows { row.cells.size == rows[0].cells.size }
  claim result.has_placed(rows, rows.size, width)
  claim result.cursor.column <= width

  spec is_same_width = rows[0].cells.size == width
  var layout = Layout { cursor }, first: Size = 0
  for index, row in rows {
    invariant first <= index and (first == index or is_same_width or index < rows.size)
    invariant layout.has_placed(rows, if is_same_width { index } else { first }, width)
    invariant if is_same_width { layout.moves.size == index }
    invariant if is_same_width or cursor.row < first { layout.cursor.column <= width }

    // At the same width, each row stays just as it is.
    if row.cells.size == width {
      layout.moves.push(Move {
        source: index,
        start: 0,
        end: width,
        row: index,
        column: 0,
        wraps: row.wraps,
      })

      proof if row.is_blank_from(0) { blanks_add_nothing(row, 0, 0, width) }
      if row.text_end() > 0 { layout.text_rows = index + 1 }
    } else if not row.wraps or index == rows.size - 1 {
      layout.add_line(rows, first, index + 1, cursor, width)
      first = index + 1
    }
  }

  layout
}

// Takes out blank rows that are below all the text and above the cursor's row, from the lowest up,
// until the cursor's row is within `height` or none is left. `rows` and `width` are what the layout
// was planned for, and only the claim reads them.
pub fn Layout.close_up(edit self, height: Size, rows: [Row], width: Width) {
  require height > 0
  proved require @has_letters_of(rows, width)
  claim @has_letters_of(rows, width) and @cursor.column == old @cursor.column

  first = max(@text_rows, height - 1)
  count = @cursor.row - first
  if count <= 0 { return }
  proof moves_are_in_order(@moves, rows, width)
  start = @moves.partition_point(move => move.row < first)
  end = @moves.partition_point(move => move.row < @cursor.row)

  // If a line ended in one of those rows, the row above them mustn't go on in the cursor's.
  ends_line = @moves[start..end].count(move => move.wraps) < count
  if ends_line and start > 0 { @moves[start - 1].wraps = false }
  for edit move in @moves[end..] { move.row -= count }
  @moves.remove_range(start, end)
  @cursor.row = first
  proof blank_moves_add_nothing(old @moves, rows, start)
  proof blank_moves_add_nothing(@moves, rows, start)
  proof same_moves_have_the_same_letters(@moves, old @moves, rows, start)
}

// Makes the new rows, from row `first` of the layout. Each old row is freed once its text has
// moved, so there are never two whole screens, and the new rows get memory that's still in the
// cache.
pub fn carry_out(
  moves: [Move],
  edit old_rows: List<Row>,
  first: Size,
  width: Width,
  height: Size,
) -> List<Row> {
  proved require is_plan(moves, old_rows, width)
  claim result.size == height
  claim every row in result { row.cells.size == width }

  spec sources = old old_rows
  spec has_room = first == 0 and has_no_letters_below(moves, sources, height)
  claim if has_room { letters_of(result) == moved_letters(moves, sources) }

  var rows = List<Row>(), freed: Size = 0
  rows.reserve_exact(height)
  old_rows.reverse()
  for done, move in moves {
    invariant rows.size <= height and every row in rows { row.cells.size == width }
    invariant freed <= if done == 0 { 0 } else { moves[done - 1].source }
    invariant old_rows.size == sources.size - freed
    invariant every i, row in old_rows { identical(row, sources[sources.size - 1 - i]) }
    invariant if has_room { is_filled_by(rows, moves[..done]) }
    invariant if has_room { letters_of(rows) == moved_letters(moves[..done], sources) }

    if not (0 <= move.row - first < height) { continue }
    old_rows.truncate(old_rows.size - (move.source - freed))
    freed = move.source
    add_blank_rows(edit rows, move.row - first + 1, width)
    move.copy_cells(old_rows[old_rows.size - 1], edit rows[move.row - first])
  }

  old_rows.clear()
  add_blank_rows(edit rows, height, width)
  rows
}

inline fn add_blank_rows(edit rows: List<Row>, height: Size, width: Width) {
  claim rows.size == max(old rows.size, height)
  claim has_more_blank_rows(rows, old rows, width)
  claim letters_of(rows) == letters_of(old rows)

  while rows.size < height { rows.push(Row.new(width)) }

  proof blank_rows_add_nothing(rows, old rows.size)
}

inline fn Move.copy_cells(self, source: Row, edit target: Row) {
  proved require @fits(source, target.cells.size)
  claim target.cells.size == old target.cells.size
  claim if (old target).is_blank_from(@column) {
    target.letters() == (old target).letters() + source.letters_between(@start, @end)
      and target.is_blank_from(@next_column())
  }

  target.copy_from(@column, source, @start, @end)
  prove if (old target).is_blank_from(@column) {
    target.is_blank_from(@next_column()) and target.has_copy(0, old target, 0, @column)
  }

  if @wraps { target.wrap_at(@column + @end - @start) }
  proof if (old target).is_blank_from(@column) {
    letters_are_appended(self, source, old target, target)
  }

  // A row that `close_up` parted from the next may have come with a gap.
  if not @wraps { target.end_line() }
}

// The line is the old rows from `first` up to `after`. An offset counts columns from its start, in
// an i128 because nothing but memory limits a screen's height.
fn Layout.add_line(
  edit self,
  rows: [Row],
  first: Size,
  after: Size,
  cursor: Position,
  width: Width,
) {
  require first < after <= rows.size
  proved require @has_placed(rows, first, width)
  claim @has_placed(rows, after, width)
  claim if old @cursor.column <= width or first <= cursor.row < after { @cursor.column <= width }
  claim @moves.size >= old @moves.size and @cursor.row <= max(old @cursor.row, @moves.size)

  (text_end, cursor_offset) = measure(rows, first, after, cursor)
  needed_end = max(text_end, cursor_offset else 0)
  var row = if @moves.last() is some(last) { last.row + 1 } else { 0 }
  var column = 0, offset: i128 = 0
  for index in first..after {
    invariant @has_reached(rows, index, 0, row, column, width)
    invariant has_no_letters_below(@moves, rows, @text_rows)
    invariant column <= offset <= offset_of(rows, first, index) and (index == first or column > 0)
    invariant @keeps_cursor(old self, width)
    invariant if cursor_offset is some(at) {
      @cursor.column <= width or is_short_of(at, offset, offset_of(rows, first, index))
    }

    source = rows[index]
    var start: Size = 0
    while start < source.line_end() {
      invariant start <= source.line_end() and source.is_boundary(start)
      invariant @has_reached(rows, index, start, row, column, width)
      invariant has_no_letters_below(@moves, rows, @text_rows)
      invariant column <= offset <= offset_of(rows, first, index) + start
      invariant column > 0 or start < source.line_end()
      invariant @keeps_cursor(old self, width)
      invariant if cursor_offset is some(at) {
        @cursor.column <= width or is_short_of(at, offset, offset_of(rows, first, index) + start)
      }

      decreases (source.line_end() - start, column)

      end = source.fitting_end(start, width - column)
      if end == start {
        // The spaces at the end of a line keep their styles while they fit, but never take a row.
        if offset >= needed_end { break }
        @moves[@moves.size - 1].wraps = true
        (row, column) = (row + 1, 0)
        continue
      }

      @moves.push(Move { source: index, start, end, row, column })
      if offset < text_end { @text_rows = row + 1 }
      proof letters_join(source, 0, start, end)
      proof if text_end <= offset { blanks_add_nothing(source, start, start, end) }

      // A cursor that's between two moves ends up with the second.
      if cursor_offset is some(at) and offset <= at <= offset + end - start {
        @cursor = Position { column: column + Int(at - offset), row }
      }

      column += end - start
      offset += end - start
      start = end
    }

    proof blanks_add_nothing(source, 0, start, source.cells.size)
  }
}

// Returns the offset at which only spaces remain, and the cursor's offset if it's in the line.
fn measure(rows: [Row], first: Size, after: Size, cursor: Position) -> (i128, i128?) {
  require first < after <= rows.size
  claim is_blank_past(rows, first, after, result.0)
  claim if first <= cursor.row < after { result.1 is not none }
  claim if result.1 is some(at) { 0 <= at <= offset_of(rows, first, after) }

  var offset: i128 = 0, text_end: i128 = 0, cursor_offset: i128? = none
  for index in first..after {
    invariant offset == offset_of(rows, first, index) and text_end <= offset + 1

    row = rows[index]
    row_text_end = row.text_end()
    if row_text_end > 0 { text_end = offset + row_text_end }
    if index == cursor.row { cursor_offset = offset + min(cursor.column, row.line_end()) }
    offset += row.line_end()
  }

  (text_end, cursor_offset)
}
