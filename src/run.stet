// The unit in which changes between frames are reported.

import ./row { Row, text_is_safe }
import ./safety { is_safe_text }
import ./style { Style }

// Whole characters that are side by side in one row, from column `start` up to but not including
// `end`. A run borrows them from the frame that it was found in.
pub type Run {
  pub readonly row: Size,
  pub readonly start: Size,
  pub readonly end: Size,
  source: read Row,
}
  claim @start < @end and @source.is_boundary(@start) and @source.is_boundary(@end)

// The text of each of the run's cells in turn.
pub spec fn Run.cell_texts(self) -> [u8] { @source.text_between(@start, @end) }

pub fn Run.text(self) -> Text {
  claim result.bytes == @cell_texts() and is_safe_text(result)

  var text = ""
  @add_text(edit text)
  text
}

// Appends the run's text to a buffer that the caller can reuse.
pub fn Run.add_text(self, edit out: Text) {
  claim out.bytes == old out.bytes + @cell_texts() and is_safe_text(@cell_texts())

  proof text_is_safe(@source, @start, @end)
  @source.add_text(@start, @end, edit out)
}

// Splits the run where its style changes, and visits the parts from left to right.
pub fn Run.each_span<E>(self, visit: fn(Run, Style) fails E) fails E {
  var start = @start
  while start < @end {
    decreases @end - start

    first = @source.cells[start]
    end = @source.style_end(start, @end)
    visit(Run { row: @row, start, end, source: @source }, first.style())
    start = end
  }
}

// Returns the first run in which `after` differs from `before`, at `column` or to the right of it.
pub fn next_change(before: Row, after: Row, row: Size, column: Size) -> Run? {
  from after
  require before.cells.size == after.cells.size, after.is_boundary(column)

  (start, end) = try after.next_change(before, column)
  Run { row, start, end, source: after }
}

pub fn whole_row(source: Row, row: Size) -> Run {
  Run { row, start: 0, end: source.cells.size, source }
}

pub fn apply(run: Run, edit target: Row) {
  require target.cells.size == run.source.cells.size
  claim target.cells.size == old target.cells.size

  target.repaint(run.source, run.start, run.end)
}

pub spec fn is_from(run: Run, source: Row) -> Bool { identical(run.source, source) }

pub spec fn covers(run: Run, column: Int, row: Int) -> Bool {
  run.row == row and run.start <= column < run.end
}
