// Writes, erases and copies a row's cells, without ever leaving half of a wide character.

part of row

// The cells outside a range are as they were, except that one becomes a space in its own style if
// it was half of a character that reached into the range.
pub spec fn Row.is_kept_outside(self, before: Row, start: Int, end: Int) -> Bool {
  @cells.size == before.cells.size and @wraps == before.wraps and every i, cell in before.cells {
    start <= i < end
      or if is_covered(cell.kind(), i, start, end) {
        @cells[i] == Cell.blank(cell.style_bits())
      } else {
        @matches_at(before, i)
      }
  }
}

// Writes the standalone characters at the start of `text`, as far as they fit before `limit`.
// Returns how many bytes they took, and the column after them.
pub simd fn Row.put_text(
  edit self,
  start: Size,
  limit: Size,
  text: Str,
  style: StyleBits,
) -> (Size, Size) {
  require start <= limit <= @cells.size
  claim @cells.size == old @cells.size
  claim result.0 <= text.size and start <= result.1 <= limit
  claim text.is_boundary(result.0)

  spec taken = utf8_chars(text.bytes[..result.0])
  claim every code in taken { standalone_width(code) > 0 }
  claim @cells[start..result.1] == cells_of(taken, style)
  claim @is_kept_outside(old self, start, result.1)
  claim if start + standalone_width(code_at(text, 0)) > limit { result == (0, start) }
  claim if is_one_wide_character(text) {
    result == (0, start)
      or result.0 == text.size and result.1 == start + 2 and @holds(start, text, 2, style)
  }

  if start == limit { return (0, start) }
  first = @cells[start]
  (size, end) = put_standalone(text, style, edit @cells, start, limit)
  if end > start {
    if first.kind() == :tail { @cells[start - 1] = Cell.blank(first.style_bits()) }
    if end < @cells.size and @cells[end].kind() == :tail {
      @cells[end] = Cell.blank(@cells[end].style_bits())
    }
  }

  proof if is_one_wide_character(text) { one_wide_character(text, style) }
  (size, end)
}

// A character with this text, width and style starts at `column`.
pub spec fn Row.holds(self, column: Int, text: [u8], width: Int, style: StyleBits) -> Bool {
  @cells.get(column) is some(cell)
    and @text_at(column) == text
    and cell.kind() == (if width == 2 { :wide } else { :narrow })
    and cell.style_bits() == style
}

pub fn Row.put_glyph(edit self, column: Size, glyph: Glyph, style: StyleBits) {
  require column + glyph.width() <= @cells.size
  proved require glyph.is_safe()
  claim @cells.size == old @cells.size
  claim @holds(column, glyph.text(), glyph.width(), style)
  claim @is_kept_outside(old self, column, column + glyph.width())

  match glyph {
    :char(char, is_wide) => @put_char(column, char, is_wide, style)
    :cluster(cluster, is_wide) => @put_cluster(column, cluster, is_wide, style)
    // Unicode's way to show an accent by itself is to put it on a no-break space.
    :lone_marks(marks) => @put_cluster(column, "\u{a0}{marks}", false, style)
    // And its way to keep apart what would join is a zero-width space.
    :joins_next(text, is_wide) => @put_cluster(column, "{text}\u{200b}", is_wide, style)
    :joins_previous(text, is_wide) => @put_cluster(column, "\u{200b}{text}", is_wide, style)
  }
}

fn Row.put_char(edit self, column: Size, char: Char, is_wide: Bool, style: StyleBits) {
  require column + Int(is_wide) < @cells.size
  proved require is_safe(Int(char))
  claim @cells.size == old @cells.size

  @put(column, Cell.of_char(char, first_kind(is_wide), style))
}

fn Row.put_cluster(edit self, column: Size, cluster: Str, is_wide: Bool, style: StyleBits) {
  require column + Int(is_wide) < @cells.size
  proved require is_safe_text(cluster)
  claim @cells.size == old @cells.size
  claim @holds(column, cluster, 1 + Int(is_wide), style)
  claim @is_kept_outside(old self, column, column + 1 + Int(is_wide))

  @clusters.make_room(1, edit @cells)
  index = @clusters.add(cluster)
  @put(column, Cell.of_cluster(index, first_kind(is_wide), style))
}

fn first_kind(is_wide: Bool) -> Kind {
  if is_wide { :wide } else { :narrow }
}

fn Row.put(edit self, column: Size, cell: Cell) {
  require cell.kind() != :tail, column + Int(cell.kind() == :wide) < @cells.size
  proved require if cell.is_cluster() {
    cell.code() < @clusters.count()
  } else {
    is_safe(cell.code())
  }

  claim @cells.size == old @cells.size
  claim @cells[column] == cell
  claim @is_kept_outside(old self, column, column + 1 + Int(cell.kind() == :wide))

  is_wide = cell.kind() == :wide
  @cut_around(column, column + 1 + Int(is_wide))
  @cells[column] = cell
  if is_wide { @cells[column + 1] = cell.tail() }
}

pub fn Row.clear(edit self, style: StyleBits) {
  claim @cells.size == old @cells.size

  @cells.fill(Cell.blank(style))
  @wraps = false
  @clusters.clear(@cells.size)
}

pub fn Row.erase(edit self, start: Size, end: Size, style: StyleBits) {
  require start < end <= @cells.size
  claim @cells.size == old @cells.size

  if end - start == @cells.size { return @clear(style) }
  @cut_around(start, end)
  @cells[start..end].fill(Cell.blank(style))
  if end == @cells.size { @wraps = false }
}

// Records that the line leaves this row at `column`, which is its end or its last cell.
pub fn Row.wrap_at(edit self, column: Size) {
  require @cells.size - 1 <= column <= @cells.size
  claim @cells.size == old @cells.size
  claim @wraps and @is_blank_from(column)
  claim if (old self).is_boundary(column) { @has_copy(0, old self, 0, column) }

  if column < @cells.size {
    @put(column, Cell.of_char(' ', :gap, @cells[column].style_bits()))
  }

  @wraps = true
}

pub fn Row.end_line(edit self) {
  claim @cells.size == old @cells.size
  claim @letters() == (old self).letters()

  edit last = @cells[@cells.size - 1]
  if last.kind() == :gap { last = Cell.blank(last.style_bits()) }
  @wraps = false
  proof a_copy_has_the_same_letters(self, 0, old self, 0, @cells.size - 1)
  prove @letter_at(@cells.size - 1) == (old self).letter_at(@cells.size - 1)
}

// Copies the whole characters of `source` from `start` up to `end`, so that they begin at `column`.
pub fn Row.copy_from(edit self, column: Size, source: Row, start: Size, end: Size) {
  require start <= end, source.is_boundary(start), source.is_boundary(end)
  require column + end - start <= @cells.size
  claim @cells.size == old @cells.size
  claim @wraps == old @wraps
  claim @has_copy(column, source, start, end)
  claim start == end or @is_kept_outside(old self, column, column + end - start)
  claim if column == start {
    every i in 0..@cells.size {
      if start <= i < end or (old self).matches_at(source, i) { @matches_at(source, i) }
    }
  }

  count = end - start
  if count == @cells.size {
    // None of the row's clusters will be in use, so they all go at once. `make_room` would keep
    // them, or spend time copying them, and a painter copies whole rows at every change.
    @clusters.clear(@cells.size)
  } else {
    @clusters.make_room(count, edit @cells)
    @cut_around(column, column + count)
  }

  @cells[column..column + count].copy_from(source.cells[start..end])
  if source.clusters.count() > 0 {
    move_clusters(edit @cells[column..column + count], source.clusters, edit @clusters)
  }
}

pub spec fn Row.has_copy(self, column: Int, source: Row, start: Int, end: Int) -> Bool {
  0 <= start
    and end <= source.cells.size
    and 0 <= column <= @cells.size - (end - start)
    and every i in start..end {
      are_alike(@cells[column + i - start], @clusters, source.cells[i], source.clusters)
    }
}

// Copies a range that `next_changed_range` found.
pub fn Row.repaint(edit self, source: Row, start: Size, end: Size) {
  require start <= end <= @cells.size, source.is_boundary(start), source.is_boundary(end)
  claim @cells.size == old @cells.size
  claim every i in 0..@cells.size {
    if start <= i < end or (old self).agrees_at(source, i) { @agrees_at(source, i) }
  }

  @copy_from(start, source, start, end)
  if end == @cells.size { @wraps = source.wraps }
}

// Prepares some columns to be overwritten, by blanking a wide character that's only half in them.
fn Row.cut_around(edit self, start: Size, end: Size) {
  require start <= end <= @cells.size
  claim @cells.size == old @cells.size and @is_boundary(start) and @is_boundary(end)

  @cut_at(start)
  @cut_at(end)
}

fn Row.cut_at(edit self, column: Size) {
  require column <= @cells.size

  if @is_boundary(column) { return }
  blank = Cell.blank(@cells[column].style_bits())
  @cells[column - 1] = blank
  @cells[column] = blank
}
