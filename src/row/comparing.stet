// Compares two rows by what their cells hold, however each numbers its clusters.

part of row

spec fn Row.matches_at(self, other: Row, column: Int) -> Bool {
  0 <= column < min(@cells.size, other.cells.size)
    and are_alike(@cells[column], @clusters, other.cells[column], other.clusters)
}

// Whether a row wraps counts as a part of its last cell.
pub spec fn Row.agrees_at(self, other: Row, column: Int) -> Bool {
  @matches_at(other, column) and (column + 1 < @cells.size or @wraps == other.wraps)
}

// Returns the first range of characters in which `after` differs from `before`, at `column` or to
// the right of it. Whether a row wraps counts as a part of its last character.
pub simd fn next_changed_range(before: Row, after: Row, column: Size) -> (Size, Size)? {
  require before.cells.size == after.cells.size, column <= after.cells.size
  claim if result is some((start, end)) {
    start < end and after.is_boundary(start) and after.is_boundary(end)
  }

  claim if result is some((_, end)) { column < end }
  claim if result is some((start, _)) and after.is_boundary(column) { column <= start }
  claim if result is some((start, end)) {
    any i in start..end { not before.agrees_at(after, i) }
  }

  claim every i in column..(if result is some((start, _)) { start } else { after.cells.size }) {
    before.agrees_at(after, i)
  }

  width = after.cells.size
  if column == width { return none }
  limit = if after.wraps == before.wraps {
    width
  } else {
    after.whole_characters(width - 1, width).0
  }

  var start = column
  while start < limit {
    decreases limit - start

    start += count_certainly_same(after.cells[start..limit], before.cells[start..limit])
    if start == limit or not after.has_same_cell(before, start) { break }
    start += 1
  }

  if start == width { return none }
  var end = start + 1
  while end < width {
    decreases width - end

    end += count_certainly_different(after.cells[end..], before.cells[end..])
    if end == width or end < limit and after.is_boundary(end) and after.has_same_cell(before, end) {
      break
    }

    end += 1
  }

  after.whole_characters(start, end)
}

// Rows with the same cells have the same digest, and others seldom do.
pub simd fn Row.digest(self) -> u64 {
  var sum: u64 = 0
  for column, cell in @cells {
    word = u64(cell.without_index()) +% (u64(column) *% 0x9e37_79b9_7f4a_7c15)
    mixed = (word ^ (word >> 32)) *% 0xd6e8_feb8_6659_fd93
    sum +%= mixed ^ (mixed >> 32)
  }

  if @clusters.count() == 0 { return sum }
  var at = count_untagged(@cells)
  while at < @cells.size {
    invariant at == @cells.size or @cells[at].is_cluster()
    decreases @cells.size - at

    sum = fnv.hash_64(@cluster_at(at), sum)
    at += 1 + count_untagged(@cells[at + 1..])
  }

  sum
}

// Each row numbers its clusters in its own way. So two rows' words only say which cells are the
// same if no column has a cluster in both.
pub simd fn Row.can_compare_words(self, other: Row) -> Bool {
  require other.cells.size == @cells.size
  claim if result {
    every i in 0..@cells.size { @matches_at(other, i) == (@cells[i] == other.cells[i]) }
  }

  @clusters.count() == 0
    or count_until(@cells, other.cells, (x, y) => x.is_cluster() & y.is_cluster()) == @cells.size
}

pub inline fn Row.has_same_cell(self, other: Row, column: Size) -> Bool {
  require column < @cells.size, column < other.cells.size
  claim result == other.matches_at(self, column)

  (mine, theirs) = (@cells[column], other.cells[column])
  if not (mine.is_cluster() and theirs.is_cluster()) { return mine == theirs }
  mine.kind() == theirs.kind()
    and mine.style_bits() == theirs.style_bits()
    and @clusters.at(mine.code()) == other.clusters.at(theirs.code())
}
