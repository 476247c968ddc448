// Searches that go through cells a block at a time. They're inline, so that each `simd fn` which
// calls one gets the vector instructions that it's built for.

import masks
import ./cell { Cell }

// How many cells are tested at once.
pub const block_size = 16

// Counts the cells at the start whose words show that they're the same in both.
pub inline fn count_certainly_same(a: [Cell], b: [Cell]) -> Size {
  require a.size == b.size
  claim result <= a.size
  claim every i in 0..result { a[i] == b[i] and not a[i].is_cluster() }

  // Runs are often one space apart, and a mask takes longer to come than a test of one cell.
  if a.size >= 2 and a[1].doubt(b[1]) != 0 { return Int(a[0].doubt(b[0]) == 0) }
  count_until(a, b, (x, y) => x.doubt(y) != 0)
}

// Counts the cells at the start whose words show that they differ.
pub inline fn count_certainly_different(a: [Cell], b: [Cell]) -> Size {
  require a.size == b.size
  claim result <= a.size

  count_until(a, b, (x, y) => (x == y) | x.is_cluster())
}

// Returns where the first pair of cells passes a test, or their number if none does.
pub inline fn count_until(a: [Cell], b: [Cell], stops: pure fn(Cell, Cell) -> Bool) -> Size {
  require a.size == b.size

  var at: Size = 0
  while at + block_size <= a.size {
    invariant every i in 0..at { not stops(a[i], b[i]) }

    found = masks.bitmask_x16(k => stops(a[at + k], b[at + k]))
    if found != 0 { return at + found.trailing_zeros() }
    at += block_size
  }

  // The last block overlaps the one before, in which nothing stopped the count.
  if a.size >= block_size {
    last = a.size - block_size
    return last + masks.bitmask_x16(k => stops(a[last + k], b[last + k])).trailing_zeros()
  }

  while at < a.size and not stops(a[at], b[at]) { at += 1 }
  at
}

// Counts the cells at the start that aren't clusters.
pub inline fn count_untagged(cells: [Cell]) -> Size {
  claim result <= cells.size
  claim every i in 0..result { not cells[i].is_cluster() }
  claim if result < cells.size { cells[result].is_cluster() }

  count_until(cells, cells, (cell, _) => cell.is_cluster())
}
