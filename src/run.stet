// The unit in which changes between frames are reported.

import ./row { Row, next_changed_range, text_is_safe, texts_join }
import ./safety { is_safe_text }
import ./style { Style }

// Whole characters that are side by side in one row, from column `start` up to but not including
// `end`. A run borrows them from the frame that it was found in.
pub type Run {
  pub readonly row: Size,
  pub readonly start: Size,
  pub readonly end: Size,
  source: read Row,
} where start < end <= source.cells.size
  claim @source.is_boundary(@start) and @source.is_boundary(@end)

// The text of each of the run's cells in turn.
pub spec fn Run.cell_texts(self) -> [u8] { @source.text_between(@start, @end) }

pub fn Run.text(self) -> Text {
  claim never panics
  claim terminates
  claim result.bytes == @cell_texts() and is_safe_text(result)

  var text = ""
  @add_text(edit text)
  text
}

// Appends the run's text to a buffer that the caller can reuse.
pub fn Run.add_text(self, edit out: Text) {
  claim never panics
  claim terminates
  claim out.bytes == old out.bytes + @cell_texts() and is_safe_text(@cell_texts())

  proof text_is_safe(@source, @start, @end)
  @source.add_text(@start, @end, edit out)
}

// Splits the run where its style changes, and visits the parts from left to right.
pub fn Run.each_span<E>(self, visit: fn(Run, Style) fails E) fails E {
  claim before visit_span(span, style, _) { span.is_span_of(self, style) }
  claim if succeeds { @is_visited_up_to(@end) }

  var start = @start
  while start < @end {
    // Each span starts where the last one ended.
    invariant @is_visited_up_to(start)
    decreases @end - start

    first = @source.cells[start]
    end = @source.style_end(start, @end)
    visit_span(Run { row: @row, start, end, source: @source }, first.style(), visit)
    start = end
  }
}

// A claim can't name the calls of a closure, so it names these.
inline fn visit_span<E>(span: Run, style: Style, visit: fn(Run, Style) fails E) fails E {
  visit(span, style)
}

spec fn Run.is_span_of(self, run: Run, style: Style) -> Bool {
  @row == run.row
    and is_from(self, run.source)
    and run.start <= @start
    and @end <= run.end
    and every column in @start..@end { @source.cells[column].style() == style }
}

spec fn Run.is_visited_up_to(self, limit: Int) -> Bool {
  every column in @start..limit {
    any visit_span(span, _, _) returned _ { covers(span, column, @row) }
  }
}

// Returns the first run in which `after` differs from `before`, at `column` or to the right of it.
pub fn next_in_row(before: Row, after: Row, row: Size, column: Size) -> Run? {
  from after
  require before.cells.size == after.cells.size, after.is_boundary(column)

  (start, end) = try next_changed_range(before, after, column)
  Run { row, start, end, source: after }
}

pub fn whole_row(source: Row, row: Size) -> Run {
  Run { row, start: 0, end: source.cells.size, source }
}

pub fn apply(run: Run, edit target: Row) {
  require target.cells.size == run.source.cells.size
  claim target.cells.size == old target.cells.size

  target.repaint(run.source, run.start, run.end)
}

pub spec fn is_from(run: Run, source: Row) -> Bool { identical(run.source, source) }

pub spec fn covers(run: Run, column: Int, row: Int) -> Bool {
  run.row == row and run.start <= column < run.end
}

pub spec fn text_up_to(run: Run, column: Int) -> [u8] { run.source.text_between(run.start, column) }

pub proof fn span_adds_its_text(run: Run, span: Run) {
  require is_from(span, run.source), run.start <= span.start
  claim text_up_to(run, span.end) == text_up_to(run, span.start) + span.cell_texts()

  texts_join(run.source, run.start, span.start, span.end)
}
