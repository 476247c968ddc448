// One row of cells. Only this module can change a row, so its claim covers every screen.
//
// Each row has its own table of clusters. So a row can move without renumbering anything, and
// clearing it frees its clusters, but a tagged word only has a meaning beside its own row.

import fnv
import masks
import ./cell { Cell, Kind, are_halves }
import ./clusters { Clusters }
import ./pieces { Glyph }
import ./safety { is_safe, is_safe_text, safe_texts_join }
import ./standalone {
  cells_of, is_one_wide_character, one_wide_character, put_standalone, standalone_width,
}
import ./style { StyleBits }
import ./utf8 { code_at }

part proofs/row

// A double-width character needs two columns.
pub const min_width = 2

// A row's table holds up to two clusters for each column, and a cell has 21 bits for an index.
pub const max_width = 1 << 20

pub type Width = Int where min_width <= it <= max_width

// `wraps` says that the row's line goes on in the next row.
pub type Row { pub readonly cells: List<Cell>, pub readonly wraps: Bool, clusters: Clusters }
  claim min_width <= @cells.size <= max_width
  claim has_no_halves(@cells)
  claim every cell in @cells {
    if cell.is_cluster() { cell.code() < @clusters.count() } else { is_safe(cell.code()) }
  }

// Each wide cell is followed by a tail in the same style, and a tail is found nowhere else.
pub spec fn has_no_halves(cells: [Cell]) -> Bool {
  every i in 0..cells.size {
    (if cells[i].kind() == :wide { i + 1 < cells.size and are_halves(cells[i], cells[i + 1]) })
      and (if cells[i].kind() == :tail { i > 0 and are_halves(cells[i - 1], cells[i]) })
  }
}

// Whether two cells, each read with its own table, have the same text, kind and style.
spec fn are_alike(a: Cell, a_table: Clusters, b: Cell, b_table: Clusters) -> Bool {
  if not (a.is_cluster() and b.is_cluster()) { return a == b }
  a.kind() == b.kind()
    and a.style_bits() == b.style_bits()
    and a_table.entry(a.code()) == b_table.entry(b.code())
}

spec fn Row.matches_at(self, other: Row, column: Int) -> Bool {
  0 <= column < min(@cells.size, other.cells.size)
    and are_alike(@cells[column], @clusters, other.cells[column], other.clusters)
}

// Whether a row wraps counts as a part of its last cell.
pub spec fn Row.agrees_at(self, other: Row, column: Int) -> Bool {
  @matches_at(other, column) and (column + 1 < @cells.size or @wraps == other.wraps)
}

// The cells outside a range are as they were, except that one becomes a space in its own style if
// it was half of a character that reached into the range.
pub spec fn Row.is_kept_outside(self, before: Row, start: Int, end: Int) -> Bool {
  @cells.size == before.cells.size and @wraps == before.wraps and every i, cell in before.cells {
    start <= i < end
      or if is_covered(cell.kind(), i, start, end) {
        @cells[i] == Cell.blank(cell.style_bits())
      } else {
        @matches_at(before, i)
      }
  }
}

pub fn Row.new(width: Width) -> Row {
  claim result.cells.size == width

  Row { cells: List.filled(width, Cell.blank(0)), wraps: false, clusters: Clusters.new() }
}

// Whether a character starts at this column, or the row ends there.
pub fn Row.is_boundary(self, column: Size) -> Bool {
  column == @cells.size or column < @cells.size and @cells[column].kind() != :tail
}

// Returns this column, or the next if this one is in the middle of a wide character.
pub fn Row.boundary_from(self, column: Size) -> Size {
  require column <= @cells.size

  column + Int(not @is_boundary(column))
}

// Widens a range of columns to take in any wide character that's only half in it.
pub fn Row.whole_characters(self, start: Size, end: Size) -> (Size, Size) {
  require start < end <= @cells.size

  (start - Int(not @is_boundary(start)), end + Int(not @is_boundary(end)))
}

// Returns how many columns are part of the row's line, which is all of them but a gap.
pub fn Row.line_end(self) -> Size { @cells.size - Int(@cells[@cells.size - 1].kind() == :gap) }

// Returns the column from which there are only spaces.
pub fn Row.text_end(self) -> Size {
  claim result <= @cells.size and @is_blank_from(result)

  if @cells.find_last_where(cell => not cell.is_space()) is some(last) { last + 1 } else { 0 }
}

// Returns where the line has to be cut for its whole characters from `start` to fit in `room`.
pub fn Row.fitting_end(self, start: Size, room: Size) -> Size {
  end = min(start + room, @line_end())
  end - Int(not @is_boundary(end))
}

pub fn Row.cluster_at(self, column: Size) -> Str {
  require column < @cells.size, @cells[column].is_cluster()

  @clusters.at(@cells[column].code())
}

// The UTF-8 of one cell. The second half of a wide character has none.
pub spec fn Row.text_at(self, column: Int) -> [u8] {
  opaque

  claim is_safe_text(result)

  cell = @cells.get(column) else return []
  if cell.is_cluster() { return @clusters.entry(cell.code()) }
  proof utf8_one(cell.code())
  if cell.kind() == :tail { [] } else { utf8_of(cell.code()) }
}

// The plain way to read some columns, which is one at a time.
pub spec fn Row.text_between(self, start: Int, end: Int) -> [u8] {
  decreases end - start

  if end <= start { [] } else { @text_between(start, end - 1) + @text_at(end - 1) }
}

// What a person sees of a cell that's neither a space nor a gap.
pub spec data Letter { text: List<u8>, kind: Kind, style: StyleBits }

spec fn is_blank(cell: Cell) -> Bool {
  cell.kind() == :gap or cell.kind() != :tail and not cell.is_cluster() and cell.code() == ' '
}

spec fn Row.letter_at(self, column: Int) -> [Letter] {
  opaque

  cell = @cells.get(column) else return []
  if is_blank(cell) { return [] }
  [Letter { text: @text_at(column), kind: cell.kind(), style: cell.style_bits() }]
}

pub spec fn Row.letters_between(self, start: Int, end: Int) -> [Letter] {
  decreases end - start

  if end <= start { [] } else { @letters_between(start, end - 1) + @letter_at(end - 1) }
}

pub spec fn Row.letters(self) -> [Letter] { @letters_between(0, @cells.size) }

// The letters of some rows, in the order that they're read.
pub spec fn letters_of(rows: [Row]) -> [Letter] {
  last = rows.last() else return []
  letters_of(rows[..rows.size - 1]) + last.letters()
}

pub spec fn Row.is_blank_from(self, column: Int) -> Bool {
  every i in max(column, 0)..@cells.size { is_blank(@cells[i]) }
}

// Appends the text of the columns from `start` up to `end`.
pub simd fn Row.add_text(self, start: Size, end: Size, edit out: Text) {
  require start <= end <= @cells.size
  claim out.bytes == old out.bytes + @text_between(start, end)

  var at = start
  while at < end {
    // Whichever way each stretch was read, it gave what the plain way does.
    invariant start <= at <= end and out.bytes == old out.bytes + @text_between(start, at)

    if @cells[at].is_ascii() and at + block_size <= @cells.size {
      count = add_ascii(@cells[at..at + block_size], end - at, edit out)
      proof ascii_text(self, at, count)
      proof texts_join(self, start, at, at + count)

      // This is a branch so that the next block needn't wait for this one's count.
      if count == block_size {
        at += block_size
        continue
      }

      at += count
      if at == end { return }
    }

    next = @add_up_to_ascii(at, end, edit out)
    proof texts_join(self, start, at, next)
    at = next
  }
}

// Appends a cell's text and that of the cells after it, up to one that's ASCII. Returns its column.
inline fn Row.add_up_to_ascii(self, start: Size, end: Size, edit out: Text) -> Size {
  require start < end <= @cells.size
  claim start < result <= end
  claim out.bytes == old out.bytes + @text_between(start, result)

  var at = start
  loop {
    invariant out.bytes == old out.bytes + @text_between(start, at)

    cell = @cells[at]
    if cell.is_cluster() {
      out.add(@clusters.at(cell.code()))
    } else if cell.kind() != :tail {
      out.push_char(Char.of(u32(cell.code())) else panic("an untagged cell is made from a Char"))
    }

    at += 1
    if at >= end or @cells[at].is_ascii() { return at }
  }
}

// Appends the ASCII at the start of a block, up to `limit` characters, and returns how many. It
// appends the whole block and takes back the rest, which needs no branch on the count.
inline fn add_ascii(block: [Cell], limit: Size, edit out: Text) -> Size {
  require block.size == block_size
  claim result <= min(limit, block_size)
  claim every k in 0..result { block[k].is_ascii() }
  claim out.bytes == old out.bytes + low_bytes(block[..result])

  var bytes: [Ascii; block_size] = [0; block_size]
  for k in 0..block_size { bytes[k] = u8.wrap(u64(block[k])) & 0x7f }
  others = masks.bitmask_x16(k => not block[k].is_ascii())
  (size, count) = (out.size, min(others.trailing_zeros(), limit))
  out.add(bytes[..].as_str())
  out.truncate(size + count)
  count
}

spec fn low_bytes(cells: [Cell]) -> [u8] { cells.map(cell => u8.wrap(u64(cell))) }

// Returns where the cells from `start` stop having its style, or `end` if that comes first.
pub simd fn Row.style_end(self, start: Size, end: Size) -> Size {
  require start < end <= @cells.size
  claim start < result <= end
  claim result == end or @is_boundary(result)
  claim every i in start..result { @cells[i].style_bits() == @cells[start].style_bits() }

  style = @cells[start].style_bits()
  var at = start + 1
  while at < end and at + block_size <= @cells.size {
    invariant start < at <= @cells.size and @cells[at - 1].style_bits() == style

    others = masks.bitmask_x16(k => @cells[at + k].style_bits() != style)
    if others != 0 { return min(at + others.trailing_zeros(), end) }
    at += block_size
  }

  while at < end and @cells[at].style_bits() == style { at += 1 }
  min(at, end)
}

// Writes the standalone characters at the start of `text`, as far as they fit before `limit`.
// Returns how many bytes they took, and the column after them.
pub simd fn Row.put_text(
  edit self,
  start: Size,
  limit: Size,
  text: Str,
  style: StyleBits,
) -> (Size, Size) {
  require start <= limit <= @cells.size
  claim @cells.size == old @cells.size
  claim result.0 <= text.size and start <= result.1 <= limit
  claim text.is_boundary(result.0)

  spec taken = utf8_chars(text.bytes[..result.0])
  claim every code in taken { standalone_width(code) > 0 }
  claim @cells[start..result.1] == cells_of(taken, style)
  claim @is_kept_outside(old self, start, result.1)
  claim if start + standalone_width(code_at(text, 0)) > limit { result == (0, start) }
  claim if is_one_wide_character(text) {
    result == (0, start)
      or result.0 == text.size and result.1 == start + 2 and @holds(start, text, 2, style)
  }

  if start == limit { return (0, start) }
  first = @cells[start]
  (size, end) = put_standalone(text, style, edit @cells, start, limit)
  if end > start {
    if first.kind() == :tail { @cells[start - 1] = Cell.blank(first.style_bits()) }
    if end < @cells.size and @cells[end].kind() == :tail {
      @cells[end] = Cell.blank(@cells[end].style_bits())
    }
  }

  proof if is_one_wide_character(text) { one_wide_character(text, style) }
  (size, end)
}

// A character with this text, width and style starts at `column`.
pub spec fn Row.holds(self, column: Int, text: [u8], width: Int, style: StyleBits) -> Bool {
  @cells.get(column) is some(cell)
    and @text_at(column) == text
    and cell.kind() == (if width == 2 { :wide } else { :narrow })
    and cell.style_bits() == style
}

pub fn Row.put_glyph(edit self, column: Size, glyph: Glyph, style: StyleBits) {
  require column + glyph.width() <= @cells.size
  proved require glyph.is_safe()
  claim @cells.size == old @cells.size
  claim @holds(column, glyph.text(), glyph.width(), style)
  claim @is_kept_outside(old self, column, column + glyph.width())

  match glyph {
    :char(char, is_wide) => @put_char(column, char, is_wide, style)
    :cluster(cluster, is_wide) => @put_cluster(column, cluster, is_wide, style)
    // Unicode's way to show an accent by itself is to put it on a no-break space.
    :lone_marks(marks) => @put_cluster(column, "\u{a0}{marks}", false, style)
    // And its way to keep apart what would join is a zero-width space.
    :prefix(text, is_wide) => @put_cluster(column, "{text}\u{200b}", is_wide, style)
    :emoji_end(text, is_wide) => @put_cluster(column, "\u{200b}{text}", is_wide, style)
  }
}

fn Row.put_char(edit self, column: Size, char: Char, is_wide: Bool, style: StyleBits) {
  require column + Int(is_wide) < @cells.size
  proved require is_safe(Int(char))
  claim @cells.size == old @cells.size

  @put(column, Cell.of_char(char, first_kind(is_wide), style))
}

fn Row.put_cluster(edit self, column: Size, cluster: Str, is_wide: Bool, style: StyleBits) {
  require column + Int(is_wide) < @cells.size
  proved require is_safe_text(cluster)
  claim @cells.size == old @cells.size
  claim @holds(column, cluster, 1 + Int(is_wide), style)
  claim @is_kept_outside(old self, column, column + 1 + Int(is_wide))

  @make_room_for_clusters(1)
  index = @clusters.add(cluster)
  @put(column, Cell.of_cluster(index, first_kind(is_wide), style))
}

fn first_kind(is_wide: Bool) -> Kind {
  if is_wide { :wide } else { :narrow }
}

fn Row.put(edit self, column: Size, cell: Cell) {
  require cell.kind() != :tail, column + Int(cell.kind() == :wide) < @cells.size
  proved require if cell.is_cluster() {
    cell.code() < @clusters.count()
  } else {
    is_safe(cell.code())
  }

  claim @cells.size == old @cells.size
  claim @cells[column] == cell
  claim @is_kept_outside(old self, column, column + 1 + Int(cell.kind() == :wide))

  is_wide = cell.kind() == :wide
  @cut_around(column, column + 1 + Int(is_wide))
  @cells[column] = cell
  if is_wide { @cells[column + 1] = cell.tail() }
}

// A wide character that's half in the range is restyled whole, since it can only have one style.
pub fn Row.restyle(edit self, start: Size, end: Size, style: StyleBits, mask: StyleBits) {
  require start < end <= @cells.size
  claim @has_text_of(old self)
  claim @is_restyle_of(old self, start, end, style, mask)

  (first, after) = @whole_characters(start, end)
  restyle_cells(edit @cells[first..after], style, mask)
}

simd fn restyle_cells(edit cells: [Cell], style: StyleBits, mask: StyleBits) {
  claim every i in 0..cells.size { cells[i] == (old cells)[i].restyled(style, mask) }

  for edit cell in cells { cell = cell.restyled(style, mask) }
}

pub spec fn Row.has_text_of(self, other: Row) -> Bool {
  @cells.size == other.cells.size
    and @wraps == other.wraps
    and @clusters == other.clusters
    and every i in 0..@cells.size { @cells[i].has_text_of(other.cells[i]) }
}

// The characters that reach into the range have been restyled, and no others.
pub spec fn Row.is_restyle_of(
  self,
  before: Row,
  start: Int,
  end: Int,
  style: StyleBits,
  mask: StyleBits,
) -> Bool {
  @cells.size == before.cells.size and every i, cell in before.cells {
    @cells[i]
      == if is_covered(cell.kind(), i, start, end) { cell.restyled(style, mask) } else { cell }
  }
}

spec fn is_covered(kind: Kind, column: Int, start: Int, end: Int) -> Bool {
  start <= column < end
    or kind == :wide and start <= column + 1 < end
    or kind == :tail and start <= column - 1 < end
}

pub fn Row.clear(edit self, style: StyleBits) {
  claim @cells.size == old @cells.size

  @cells.fill(Cell.blank(style))
  @wraps = false
  @clusters.clear(@spare_bytes())
}

pub fn Row.erase(edit self, start: Size, end: Size, style: StyleBits) {
  require start < end <= @cells.size
  claim @cells.size == old @cells.size

  if end - start == @cells.size { return @clear(style) }
  @cut_around(start, end)
  @cells[start..end].fill(Cell.blank(style))
  if end == @cells.size { @wraps = false }
}

// Records that the line leaves this row at `column`, which is its end or its last cell.
pub fn Row.wrap_at(edit self, column: Size) {
  require @cells.size - 1 <= column <= @cells.size
  claim @cells.size == old @cells.size
  claim @wraps and @is_blank_from(column)
  claim if (old self).is_boundary(column) { @has_copy(0, old self, 0, column) }

  if column < @cells.size {
    @put(column, Cell.of_char(' ', :gap, @cells[column].style_bits()))
  }

  @wraps = true
}

pub fn Row.end_line(edit self) {
  claim @cells.size == old @cells.size
  claim @letters() == (old self).letters()

  edit last = @cells[@cells.size - 1]
  if last.kind() == :gap { last = Cell.blank(last.style_bits()) }
  @wraps = false
  proof a_copy_has_the_same_letters(self, 0, old self, 0, @cells.size - 1)
  prove @letter_at(@cells.size - 1) == (old self).letter_at(@cells.size - 1)
}

// Copies the whole characters of `source` from `start` up to `end`, so that they begin at `column`.
pub fn Row.copy_from(edit self, column: Size, source: Row, start: Size, end: Size) {
  require start <= end, source.is_boundary(start), source.is_boundary(end)
  require column + end - start <= @cells.size
  claim @cells.size == old @cells.size
  claim @wraps == old @wraps
  claim @has_copy(column, source, start, end)
  claim start == end or @is_kept_outside(old self, column, column + end - start)
  claim if column == start {
    every i in 0..@cells.size {
      if start <= i < end or (old self).matches_at(source, i) { @matches_at(source, i) }
    }
  }

  count = end - start
  if count == @cells.size {
    @clusters.clear(@spare_bytes())
  } else {
    @make_room_for_clusters(count)
    @cut_around(column, column + count)
  }

  @cells[column..column + count].copy_from(source.cells[start..end])
  if source.clusters.count() > 0 {
    move_clusters(edit @cells[column..column + count], source.clusters, edit @clusters)
  }
}

pub spec fn Row.has_copy(self, column: Int, source: Row, start: Int, end: Int) -> Bool {
  0 <= start
    and end <= source.cells.size
    and 0 <= column <= @cells.size - (end - start)
    and every i in start..end {
      are_alike(@cells[column + i - start], @clusters, source.cells[i], source.clusters)
    }
}

// Copies a range that `next_change` found.
pub fn Row.repaint(edit self, source: Row, start: Size, end: Size) {
  require start <= end <= @cells.size, source.is_boundary(start), source.is_boundary(end)
  claim @cells.size == old @cells.size
  claim every i in 0..@cells.size {
    if start <= i < end or (old self).agrees_at(source, i) { @agrees_at(source, i) }
  }

  @copy_from(start, source, start, end)
  if end == @cells.size { @wraps = source.wraps }
}

// Returns the first range of characters that differ from `before`, at `column` or to the right of
// it. Whether the row wraps counts as a part of its last character.
pub simd fn Row.next_change(self, before: Row, column: Size) -> (Size, Size)? {
  require before.cells.size == @cells.size, column <= @cells.size
  claim if result is some((start, end)) {
    start < end and @is_boundary(start) and @is_boundary(end)
  }

  claim if result is some((_, end)) { column < end }
  claim if result is some((start, _)) and @is_boundary(column) { column <= start }
  claim if result is some((start, end)) {
    any i in start..end { not before.agrees_at(self, i) }
  }

  claim every i in column..(if result is some((start, _)) { start } else { @cells.size }) {
    before.agrees_at(self, i)
  }

  width = @cells.size
  if column == width { return none }
  limit = if @wraps == before.wraps { width } else { @whole_characters(width - 1, width).0 }

  var start = column
  while start < limit {
    decreases limit - start

    start += count_certainly_same(@cells[start..limit], before.cells[start..limit])
    if start == limit or not @has_same_cell(before, start) { break }
    start += 1
  }

  if start == width { return none }
  var end = start + 1
  while end < width {
    decreases width - end

    end += count_certainly_different(@cells[end..], before.cells[end..])
    if end == width or end < limit and @has_same_cell(before, end) and @is_boundary(end) { break }
    end += 1
  }

  @whole_characters(start, end)
}

// Rows with the same cells have the same digest, and others seldom do.
pub simd fn Row.digest(self) -> u64 {
  var sum: u64 = 0
  for column, cell in @cells {
    word = u64(cell.without_index()) +% (u64(column) *% 0x9e37_79b9_7f4a_7c15)
    mixed = (word ^ (word >> 32)) *% 0xd6e8_feb8_6659_fd93
    sum +%= mixed ^ (mixed >> 32)
  }

  if @clusters.count() == 0 { return sum }
  var at = count_untagged(@cells)
  while at < @cells.size {
    invariant at == @cells.size or @cells[at].is_cluster()
    decreases @cells.size - at

    sum = fnv.hash_64(@cluster_at(at), sum)
    at += 1 + count_untagged(@cells[at + 1..])
  }

  sum
}

// Each row numbers its clusters in its own way. So two rows' words only say which cells are the
// same if no column has a cluster in both.
pub simd fn Row.can_compare_words(self, other: Row) -> Bool {
  require other.cells.size == @cells.size
  claim if result {
    every i in 0..@cells.size { @matches_at(other, i) == (@cells[i] == other.cells[i]) }
  }

  @clusters.count() == 0
    or count_until(@cells, other.cells, (x, y) => x.is_cluster() & y.is_cluster()) == @cells.size
}

pub inline fn Row.has_same_cell(self, other: Row, column: Size) -> Bool {
  require column < @cells.size, column < other.cells.size
  claim result == other.matches_at(self, column)

  (mine, theirs) = (@cells[column], other.cells[column])
  if not (mine.is_cluster() and theirs.is_cluster()) { return mine == theirs }
  mine.kind() == theirs.kind()
    and mine.style_bits() == theirs.style_bits()
    and @clusters.at(mine.code()) == other.clusters.at(theirs.code())
}

const block_size = 16

// Counts the cells at the start whose words show that they're the same in both.
inline fn count_certainly_same(a: [Cell], b: [Cell]) -> Size {
  require a.size == b.size
  claim result <= a.size
  claim every i in 0..result { a[i] == b[i] and not a[i].is_cluster() }

  // Runs are often one space apart, and a mask takes longer to come than a test of one cell.
  if a.size >= 2 and a[1].doubt(b[1]) != 0 { return Int(a[0].doubt(b[0]) == 0) }
  count_until(a, b, (x, y) => x.doubt(y) != 0)
}

// Counts the cells at the start whose words show that they differ.
inline fn count_certainly_different(a: [Cell], b: [Cell]) -> Size {
  require a.size == b.size
  claim result <= a.size

  count_until(a, b, (x, y) => (x == y) | x.is_cluster())
}

// Returns where the first pair of cells passes a test, or their number if none does.
inline fn count_until(a: [Cell], b: [Cell], stops: pure fn(Cell, Cell) -> Bool) -> Size {
  require a.size == b.size

  var at: Size = 0
  while at + block_size <= a.size {
    invariant every i in 0..at { not stops(a[i], b[i]) }

    found = masks.bitmask_x16(k => stops(a[at + k], b[at + k]))
    if found != 0 { return at + found.trailing_zeros() }
    at += block_size
  }

  // The last block overlaps the one before, in which nothing stopped the count.
  if a.size >= block_size {
    last = a.size - block_size
    return last + masks.bitmask_x16(k => stops(a[last + k], b[last + k])).trailing_zeros()
  }

  while at < a.size and not stops(a[at], b[at]) { at += 1 }
  at
}

// Prepares some columns to be overwritten, by blanking a wide character that's only half in them.
fn Row.cut_around(edit self, start: Size, end: Size) {
  require start <= end <= @cells.size
  claim @cells.size == old @cells.size and @is_boundary(start) and @is_boundary(end)

  @cut_at(start)
  @cut_at(end)
}

fn Row.cut_at(edit self, column: Size) {
  require column <= @cells.size

  if @is_boundary(column) { return }
  blank = Cell.blank(@cells[column].style_bits())
  @cells[column - 1] = blank
  @cells[column] = blank
}

// How much text the table may keep however little is in use. Ordinary clusters stay within this, so
// redrawing them reuses the buffer.
fn Row.spare_bytes(self) -> Size { 16 * @cells.size }

// Overwriting a cell leaves its cluster in the table, so that writes don't have to look at what
// they replace. Those are dropped here, once the table would have two entries for each column, or
// its text has doubled since they last were.
fn Row.make_room_for_clusters(edit self, count: Size) {
  proved require count <= @cells.size
  claim @clusters.count() + count <= 2 * @cells.size
  claim @cells.size == old @cells.size
  claim @wraps == old @wraps
  claim every i in 0..@cells.size { @matches_at(old self, i) }

  has_room = @clusters.count() + count <= 2 * @cells.size
  if has_room and not @clusters.has_doubled(@spare_bytes()) { return }
  var in_use = Clusters.new()
  move_clusters(edit @cells, @clusters, edit in_use)
  in_use.settle()
  @clusters = in_use
}

// Points the tagged cells, which refer to `source`, at copies of their clusters in `target`.
simd fn move_clusters(edit cells: [Cell], source: Clusters, edit target: Clusters) {
  proved require target.count() + cells.size <= 2 * max_width
  proved require every cell in cells { not cell.is_cluster() or cell.code() < source.count() }
  claim target.count() <= old target.count() + cells.size
  claim target.extends(old target)
  claim every i in 0..cells.size { is_moved(cells[i], target, (old cells)[i], source) }

  var at: Size = 0
  while at < cells.size {
    invariant at <= cells.size and target.count() <= old target.count() + at
    invariant every i in 0..at { is_moved(cells[i], target, (old cells)[i], source) }
    invariant every i in at..cells.size { cells[i] == (old cells)[i] }

    at += count_untagged(cells[at..])
    cell = cells.get(at) else return
    cells[at] = Cell.of_cluster(target.add(source.at(cell.code())), cell.kind(), cell.style_bits())
    at += 1
  }
}

inline fn count_untagged(cells: [Cell]) -> Size {
  claim result <= cells.size
  claim every i in 0..result { not cells[i].is_cluster() }
  claim if result < cells.size { cells[result].is_cluster() }

  count_until(cells, cells, (cell, _) => cell.is_cluster())
}

spec fn is_moved(cell: Cell, target: Clusters, original: Cell, source: Clusters) -> Bool {
  are_alike(cell, target, original, source)
    and (not cell.is_cluster() or cell.code() < target.count())
}
