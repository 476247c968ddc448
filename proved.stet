// Laws about how the package is called. This file is only here for its proofs, and can't be
// imported by users.

import ./cellgrid { Screen, diff, each_change }

// Applying the reported runs to the old frame gives exactly the new one.
pub fn catch_up(edit frame: Screen, after: Screen) {
  claim frame.has_size(after.width, after.height) and frame.cursor == after.cursor
  claim every row in 0..after.height {
    every column in 0..after.width { frame.agrees_at(after, column, row) }
  }

  frame.apply(diff(frame, after))
}

// Comparing frames allocates nothing, unless the caller's closure does.
pub fn count_changes(before: Screen, after: Screen) -> Int {
  claim never allocates

  var count = 0
  each_change(before, after, _ => { count += 1 })
  count
}
