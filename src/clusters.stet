// The side table for text that takes more than one code point, such as a letter with its accents.
// The entries share one buffer, so adding one seldom allocates.
//
// Overwriting a cell leaves its cluster in the table, so that writes don't have to look at what
// they replace. `make_room` and `clear` reclaim those, and nothing else decides when.

import ./cell { Cell }
import ./safety { is_safe_text }
import ./scans { count_untagged }

// A cell has 21 bits for an index.
pub const max_clusters = 1 << 21

// `settled_size` is how large the buffer was when its entries were last known to be all in use.
pub type Clusters { buffer: Text = "", ends: List<Size> = [], settled_size: Size = 0 }
  claim (@ends.last() else 0) == @buffer.size
  claim every i in 0..@ends.size {
    @ends[i] <= @buffer.size and (i == 0 or @ends[i - 1] <= @ends[i])
  }
  claim every end in @ends { @buffer.is_boundary(end) }
  claim every i in 0..@ends.size { is_safe_text(@entry(i)) }

pub fn Clusters.new() -> Clusters { Clusters {} }

pub fn Clusters.count(self) -> Size { @ends.size }

// Returns the new entry's index.
pub fn Clusters.add(edit self, cluster: Str) -> Size {
  proved require is_safe_text(cluster)
  claim result == old @count() and @count() == result + 1
  claim @entry(result) == cluster.bytes
  claim @extends(old self)

  @buffer.add(cluster)
  @ends.push(@buffer.size)
  @ends.size - 1
}

pub fn Clusters.at(self, index: Size) -> Str {
  require index < @count()
  claim result.bytes == @entry(index)

  start = if index == 0 { 0 } else { @ends[index - 1] }
  @buffer[start..@ends[index]]
}

// How much text a table may keep however little is in use. Ordinary clusters stay within this, so
// redrawing them reuses the buffer.
fn spare_bytes(width: Size) -> Int { 16 * width }

// Gets ready to add `count` entries. It drops those that the row's `cells` no longer use if the
// table would have more than two for each column, or if its text has doubled since that was last
// done, not counting the spare bytes.
pub fn Clusters.make_room(edit self, count: Size, edit cells: [Cell]) {
  proved require count <= cells.size and 2 * cells.size <= max_clusters
  proved require every cell in cells { not cell.is_cluster() or cell.code() < @count() }
  claim @count() + count <= 2 * cells.size
  claim every i in 0..cells.size { is_moved(cells[i], self, (old cells)[i], old self) }

  has_room = @count() + count <= 2 * cells.size
  has_doubled = @buffer.size > 2 * @settled_size + spare_bytes(cells.size)
  if has_room and not has_doubled { return }
  var in_use = Clusters.new()
  move_clusters(edit cells, self, edit in_use)
  in_use.settled_size = in_use.buffer.size
  self = in_use
}

// Drops every entry, for a row of this width that's being wholly overwritten. It keeps the buffer
// for the next entries, unless that holds more than the spare bytes.
pub fn Clusters.clear(edit self, width: Size) {
  claim @count() == 0

  if @buffer.size > spare_bytes(width) { @buffer = "" } else { @buffer.clear() }
  @ends.clear()
  @settled_size = 0
}

// Points the tagged cells, which refer to `source`, at copies of their clusters in `target`.
pub simd fn move_clusters(edit cells: [Cell], source: Clusters, edit target: Clusters) {
  proved require target.count() + cells.size <= max_clusters
  proved require every cell in cells { not cell.is_cluster() or cell.code() < source.count() }
  claim target.count() <= old target.count() + cells.size
  claim target.extends(old target)
  claim every i in 0..cells.size { is_moved(cells[i], target, (old cells)[i], source) }

  var at: Size = 0
  while at < cells.size {
    invariant at <= cells.size and target.count() <= old target.count() + at
    invariant every i in 0..at { is_moved(cells[i], target, (old cells)[i], source) }
    invariant every i in at..cells.size { cells[i] == (old cells)[i] }

    at += count_untagged(cells[at..])
    cell = cells.get(at) else return
    cells[at] = Cell.of_cluster(target.add(source.at(cell.code())), cell.kind(), cell.style_bits())
    at += 1
  }
}

spec fn is_moved(cell: Cell, target: Clusters, original: Cell, source: Clusters) -> Bool {
  are_alike(cell, target, original, source)
    and (not cell.is_cluster() or cell.code() < target.count())
}

// Whether two cells, each read with its own table, have the same text, kind and style.
pub spec fn are_alike(a: Cell, a_table: Clusters, b: Cell, b_table: Clusters) -> Bool {
  if not (a.is_cluster() and b.is_cluster()) { return a == b }
  a.kind() == b.kind()
    and a.style_bits() == b.style_bits()
    and a_table.entry(a.code()) == b_table.entry(b.code())
}

pub spec fn Clusters.entry(self, index: Int) -> [u8] {
  opaque

  if not (0 <= index < @ends.size) { return [] }
  @buffer.bytes.slice(if index == 0 { 0 } else { @ends[index - 1] }, @ends[index]) else []
}

pub spec fn Clusters.extends(self, earlier: Clusters) -> Bool {
  earlier.count() <= @count() and every i in 0..earlier.count() { @entry(i) == earlier.entry(i) }
}
