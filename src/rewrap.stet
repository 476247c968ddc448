// Moves text to a new width. It plans first without making any rows, since a resize may keep only a
// few of them.

import ./geometry { Position }
import ./row { Row, Width }

// The columns from `start` up to `end` of the old row `source` go to `column` of the new `row`.
// `wraps` says that they're the last in that row, and that the line goes on.
pub data Move { source: Size, start: Size, end: Size, row: Size, column: Size, wraps: Bool = false }

// `needed_rows` counts down to the last row that has text or the cursor.
pub data Layout { moves: List<Move> = [], cursor: Position, needed_rows: Size = 0 }

pub fn plan(rows: [read Row], cursor: Position, width: Width) -> Layout {
  var layout = Layout { cursor }, first: Size = 0
  for index, row in rows {
    // At the same width, each row stays just as it is.
    if row.cells.size == width {
      layout.moves.push(Move {
        source: index,
        start: 0,
        end: width,
        row: index,
        column: 0,
        wraps: row.wraps,
      })

      if row.text_end() > 0 { layout.needed_rows = index + 1 }
    } else if not row.wraps or index == rows.size - 1 {
      layout.add_line(rows[first..index + 1], first, cursor, width)
      first = index + 1
    }
  }

  layout.needed_rows = max(layout.needed_rows, layout.cursor.row + 1)
  layout
}

// Makes the new rows, from row `first` of the layout. Each old row is freed once its text has
// moved, so there are never two whole screens, and the new rows get memory that's still in the
// cache.
pub fn carry_out(
  moves: [Move],
  edit old_rows: List<Row>,
  first: Size,
  width: Width,
  height: Size,
) -> List<Row> {
  claim result.size == height
  claim every row in result { row.cells.size == width }

  var rows = List<Row>(), freed: Size = 0
  rows.reserve_exact(height)
  old_rows.reverse()
  for move in moves {
    invariant rows.size <= height and every row in rows { row.cells.size == width }

    if not (0 <= move.row - first < height) { continue }
    old_rows.truncate(old_rows.size - (move.source - freed))
    freed = move.source
    while rows.size <= move.row - first { rows.push(Row.new(width)) }

    edit target = rows[move.row - first]
    target.copy_from(move.column, old_rows[old_rows.size - 1], move.start, move.end)
    if move.wraps { target.wrap_at(move.column + move.end - move.start) }
  }

  old_rows.clear()
  rows.grow_to(height, Row.new(width))
  rows
}

// `line` is the old rows of one line, which start at row `first`. An offset counts columns from the
// start of the line.
fn Layout.add_line(edit self, line: [read Row], first: Size, cursor: Position, width: Width) {
  (text_end, cursor_offset) = measure(line, first, cursor)
  needed_end = max(text_end, cursor_offset else 0)
  var row = if @moves.last() is some(last) { last.row + 1 } else { 0 }
  var column = 0, offset = 0
  for index, source in line {
    var start = 0
    while start < source.line_end() {
      end = source.fitting_end(start, width - column)
      if end == start {
        // The spaces at the end of a line keep their styles while they fit, but never take a row.
        if offset >= needed_end { break }
        @moves[@moves.size - 1].wraps = true
        (row, column) = (row + 1, 0)
        continue
      }

      @moves.push(Move { source: first + index, start, end, row, column })

      // A cursor that's between two moves ends up with the second.
      if cursor_offset is some(at) and offset <= at <= offset + end - start {
        @cursor = Position { column: column + at - offset, row }
      }

      column += end - start
      offset += end - start
      start = end
    }
  }

  if text_end > 0 { @needed_rows = row + 1 }
}

// Returns the offset at which only spaces remain, and the cursor's offset if it's in the line.
fn measure(line: [read Row], first: Size, cursor: Position) -> (Int, Int?) {
  var offset = 0, text_end = 0, cursor_offset: Int? = none
  for index, row in line {
    row_text_end = row.text_end()
    if row_text_end > 0 { text_end = offset + row_text_end }
    if first + index == cursor.row { cursor_offset = offset + min(cursor.column, row.line_end()) }
    offset += row.line_end()
  }

  (text_end, cursor_offset)
}
