// The side table for text that takes more than one code point, such as a letter with its accents.
// The entries share one buffer, so adding one seldom allocates.

pub type Clusters { buffer: Text = "", ends: List<Size> = [] }

pub fn Clusters.new() -> Clusters { Clusters {} }

pub fn Clusters.count(self) -> Size { @ends.size }

// Returns the new entry's index.
pub fn Clusters.add(edit self, cluster: Str) -> Size {
  claim result == old @count() and @count() == result + 1

  @buffer.add(cluster)
  @ends.push(@buffer.size)
  @ends.size - 1
}

pub fn Clusters.at(self, index: Size) -> Str {
  start = if index == 0 { 0 } else { @ends[index - 1] }
  @buffer[start..@ends[index]]
}

pub fn Clusters.clear(edit self) {
  @buffer.clear()
  @ends.clear()
}
