// The side table for text that takes more than one code point, such as a letter with its accents.
// The entries share one buffer, so adding one seldom allocates.

import ./safety { is_safe_text }

// `settled_size` is how large the buffer was when its entries were last known to be all in use.
pub type Clusters { buffer: Text = "", ends: List<Size> = [], settled_size: Size = 0 }
  claim (@ends.last() else 0) == @buffer.size
  claim every i in 0..@ends.size {
    @ends[i] <= @buffer.size and (i == 0 or @ends[i - 1] <= @ends[i])
  }
  claim every end in @ends { @buffer.is_boundary(end) }
  claim every i in 0..@ends.size { is_safe_text(@entry(i)) }

pub fn Clusters.new() -> Clusters { Clusters {} }

pub fn Clusters.count(self) -> Size { @ends.size }

// Returns the new entry's index.
pub fn Clusters.add(edit self, cluster: Str) -> Size {
  proved require is_safe_text(cluster)
  claim result == old @count() and @count() == result + 1
  claim @entry(result) == cluster.bytes
  claim @extends(old self)

  @buffer.add(cluster)
  @ends.push(@buffer.size)
  @ends.size - 1
}

pub fn Clusters.at(self, index: Size) -> Str {
  require index < @count()
  claim result.bytes == @entry(index)

  start = if index == 0 { 0 } else { @ends[index - 1] }
  @buffer[start..@ends[index]]
}

// Records that every entry is in use.
pub fn Clusters.settle(edit self) {
  claim @count() == old @count() and @extends(old self)

  @settled_size = @buffer.size
}

// Whether the text has more than doubled since then, not counting `spare` bytes.
pub fn Clusters.has_doubled(self, spare: Size) -> Bool { @buffer.size > 2 * @settled_size + spare }

// Keeps the buffer for the next entries, unless it holds more than `spare` bytes.
pub fn Clusters.clear(edit self, spare: Size) {
  claim @count() == 0

  if @buffer.size > spare { @buffer = "" } else { @buffer.clear() }
  @ends.clear()
  @settled_size = 0
}

pub spec fn Clusters.entry(self, index: Int) -> [u8] {
  opaque

  if not (0 <= index < @ends.size) { return [] }
  @buffer.bytes.slice(if index == 0 { 0 } else { @ends[index - 1] }, @ends[index]) else []
}

pub spec fn Clusters.extends(self, earlier: Clusters) -> Bool {
  earlier.count() <= @count() and every i in 0..earlier.count() { @entry(i) == earlier.entry(i) }
}
