// Laws about how the package is called. This file is only here for its proofs, and can't be
// imported by users.

import ./cellgrid { Run, Screen, diff, each_change }
import ./src/run as runs

// Applying the reported runs to the old frame gives exactly the new one.
pub fn catch_up(edit frame: Screen, after: Screen) {
  claim never panics
  claim frame.has_size(after.width, after.height) and frame.cursor == after.cursor
  claim every row in 0..after.height {
    every column in 0..after.width { frame.agrees_at(after, column, row) }
  }

  frame.apply(diff(frame, after))
}

// Comparing frames allocates nothing, unless the caller's closure does.
pub fn count_changes(before: Screen, after: Screen) -> Int {
  claim never allocates

  var count = 0
  each_change(before, after, _ => { count += 1 })
  count
}

// The caller's closure is given each cell that changed, and nothing in a row that didn't.
pub fn is_repainted(before: Screen, after: Screen, column: Size, row: Size) -> Bool {
  require column < after.width, row < after.height
  claim never panics
  claim terminates
  claim result or before.agrees_at(after, column, row)
  claim if result {
    any x in 0..after.width { not before.agrees_at(after, x, row) }
  }

  var is_given = false
  spec var last_row = 0
  spec var last_end = 0
  each_change(before, after, run => {
    invariant if row < last_row or row == last_row and column < last_end {
      is_given or before.agrees_at(after, column, row)
    }

    if run.row == row and run.start <= column < run.end { is_given = true }
    spec last_row = run.row
    spec last_end = run.end
  })

  is_given
}

// A caller that reads a run span by span gets all of its text, once and in order.
pub fn read_by_spans(run: Run) -> Text {
  claim never panics
  claim terminates
  claim result.bytes == run.cell_texts()

  var out = ""
  spec var reached = run.start
  run.each_span((span, _) => {
    // The spans so far have given the run's text up to `reached`.
    invariant run.start <= reached <= run.end and out.bytes == runs.text_up_to(run, reached)

    span.add_text(edit out)
    proof runs.span_adds_its_text(run, span)
    spec reached = span.end
  })

  out
}
