// A copy of a frame's rows, kept to tell which rows of the next frame have changed.

import ../cellgrid { Screen }
import ./row { Row, Width, min_width, next_changed_range }

pub type Snapshot { pub readonly width: Width, rows: List<Row> }
  claim every row in @rows { row.cells.size == @width }

// It has no rows, so it isn't the size of any frame.
pub fn Snapshot.empty() -> Snapshot {
  claim result.height() == 0

  Snapshot { width: min_width, rows: [] }
}

pub fn Snapshot.blank(width: Width, height: Size) -> Snapshot {
  claim result.width == width and result.height() == height

  Snapshot { width, rows: List.filled(height, Row.new(width)) }
}

pub fn Snapshot.height(self) -> Size { @rows.size }

pub fn Snapshot.has_size_of(self, frame: Screen) -> Bool { frame.has_size(@width, @rows.size) }

pub spec fn Snapshot.is_copy_of(self, frame: Screen) -> Bool {
  @has_size_of(frame) and every row in 0..@rows.size { are_same(@rows[row], frame.stored_row(row)) }
}

spec fn are_same(a: Row, b: Row) -> Bool {
  every column in 0..b.cells.size { a.agrees_at(b, column) }
}

pub fn Snapshot.matches(self, frame: Screen) -> Bool {
  claim never allocates
  claim result == @is_copy_of(frame)

  if not @has_size_of(frame) { return false }
  for row, kept in @rows {
    if next_changed_range(kept, frame.stored_row(row), 0) is not none { return false }
  }

  true
}

// Copies one row of a frame, and returns whether it had changed.
pub fn Snapshot.update_row(edit self, frame: Screen, row: Size) -> Bool {
  require @has_size_of(frame), row < frame.height

  source = frame.stored_row(row)
  if next_changed_range(@rows[row], source, 0) is none { return false }
  @rows[row].repaint(source, 0, @width)
  true
}
