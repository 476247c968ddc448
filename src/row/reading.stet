// Reads a row's text, and finds where its style changes.

part of row

pub fn Row.cluster_at(self, column: Size) -> Str {
  require column < @cells.size, @cells[column].is_cluster()

  @clusters.at(@cells[column].code())
}

// The UTF-8 of one cell. The second half of a wide character has none.
pub spec fn Row.text_at(self, column: Int) -> [u8] {
  opaque

  claim is_safe_text(result)

  cell = @cells.get(column) else return []
  if cell.is_cluster() { return @clusters.entry(cell.code()) }
  proof utf8_one(cell.code())
  if cell.kind() == :tail { [] } else { utf8_of(cell.code()) }
}

// The plain way to read some columns, which is one at a time.
pub spec fn Row.text_between(self, start: Int, end: Int) -> [u8] {
  decreases end - start

  if end <= start { [] } else { @text_between(start, end - 1) + @text_at(end - 1) }
}

// What a person sees of a cell that's neither a space nor a gap.
pub spec data Letter { text: List<u8>, kind: Kind, style: StyleBits }

spec fn Row.letter_at(self, column: Int) -> [Letter] {
  opaque

  cell = @cells.get(column) else return []
  if is_blank(cell) { return [] }
  [Letter { text: @text_at(column), kind: cell.kind(), style: cell.style_bits() }]
}

pub spec fn Row.letters_between(self, start: Int, end: Int) -> [Letter] {
  decreases end - start

  if end <= start { [] } else { @letters_between(start, end - 1) + @letter_at(end - 1) }
}

pub spec fn Row.letters(self) -> [Letter] { @letters_between(0, @cells.size) }

// The letters of some rows, in the order that they're read.
pub spec fn letters_of(rows: [Row]) -> [Letter] {
  last = rows.last() else return []
  letters_of(rows[..rows.size - 1]) + last.letters()
}

// Appends the text of the columns from `start` up to `end`.
pub simd fn Row.add_text(self, start: Size, end: Size, edit out: Text) {
  require start <= end <= @cells.size
  claim out.bytes == old out.bytes + @text_between(start, end)

  var at = start
  while at < end {
    // Whichever way each stretch was read, it gave what the plain way does.
    invariant start <= at <= end and out.bytes == old out.bytes + @text_between(start, at)

    if @cells[at].is_ascii() and at + block_size <= @cells.size {
      count = add_ascii(@cells[at..at + block_size], end - at, edit out)
      proof ascii_text(self, at, count)
      proof texts_join(self, start, at, at + count)

      // This is a branch so that the next block needn't wait for this one's count.
      if count == block_size {
        at += block_size
        continue
      }

      at += count
      if at == end { return }
    }

    next = @add_up_to_ascii(at, end, edit out)
    proof texts_join(self, start, at, next)
    at = next
  }
}

// Appends a cell's text and that of the cells after it, up to one that's ASCII. Returns its column.
inline fn Row.add_up_to_ascii(self, start: Size, end: Size, edit out: Text) -> Size {
  require start < end <= @cells.size
  claim start < result <= end
  claim out.bytes == old out.bytes + @text_between(start, result)

  var at = start
  loop {
    invariant out.bytes == old out.bytes + @text_between(start, at)

    cell = @cells[at]
    if cell.is_cluster() {
      out.add(@clusters.at(cell.code()))
    } else if cell.kind() != :tail {
      out.push_char(Char.of(u32(cell.code())) else panic("an untagged cell is made from a Char"))
    }

    at += 1
    if at >= end or @cells[at].is_ascii() { return at }
  }
}

// Appends the ASCII at the start of a block, up to `limit` characters, and returns how many. It
// appends the whole block and takes back the rest, which needs no branch on the count.
inline fn add_ascii(block: [Cell], limit: Size, edit out: Text) -> Size {
  require block.size == block_size
  claim result <= min(limit, block_size)
  claim every k in 0..result { block[k].is_ascii() }
  claim out.bytes == old out.bytes + low_bytes(block[..result])

  var bytes: [Ascii; block_size] = [0; block_size]
  for k in 0..block_size { bytes[k] = u8.wrap(u64(block[k])) & 0x7f }
  others = masks.bitmask_x16(k => not block[k].is_ascii())
  (size, count) = (out.size, min(others.trailing_zeros(), limit))
  out.add(bytes[..].as_str())
  out.truncate(size + count)
  count
}

spec fn low_bytes(cells: [Cell]) -> [u8] { cells.map(cell => u8.wrap(u64(cell))) }

// Returns where the cells from `start` stop having its style, or `end` if that comes first.
pub simd fn Row.style_end(self, start: Size, end: Size) -> Size {
  require start < end <= @cells.size
  claim start < result <= end
  claim result == end or @is_boundary(result)
  claim every i in start..result { @cells[i].style_bits() == @cells[start].style_bits() }

  style = @cells[start].style_bits()
  var at = start + 1
  while at < end and at + block_size <= @cells.size {
    invariant start < at <= @cells.size and @cells[at - 1].style_bits() == style

    others = masks.bitmask_x16(k => @cells[at + k].style_bits() != style)
    if others != 0 { return min(at + others.trailing_zeros(), end) }
    at += block_size
  }

  while at < end and @cells[at].style_bits() == style { at += 1 }
  min(at, end)
}
