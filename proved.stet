// A law about several calls. This file is only here for its proof, and can't be imported by users.

import ./cellgrid { Screen, diff }

// Applying the reported runs to the old frame gives exactly the new one.
pub fn catch_up(edit frame: Screen, after: Screen) {
  claim frame.has_size(after.width, after.height) and frame.cursor == after.cursor
  claim every row in 0..after.height {
    every column in 0..after.width { frame.agrees_at(after, column, row) }
  }

  frame.apply(diff(frame, after))
}
