// One row of cells. Only this module can change a row, so its claim covers every screen. This
// file has a row's shape, and its parts in row/ read, write, restyle and compare rows.
//
// Each row has its own table of clusters. So a row can move without renumbering anything, and
// clearing it frees its clusters, but a tagged word only has a meaning beside its own row.

import fnv
import masks
import ./cell { Cell, Kind, are_halves }
import ./clusters { Clusters, are_alike, max_clusters, move_clusters }
import ./pieces { Glyph }
import ./safety { is_safe, is_safe_text, safe_texts_join }
import ./scans {
  block_size, count_certainly_different, count_certainly_same, count_until, count_untagged,
}
import ./standalone {
  cells_of, is_one_wide_character, one_wide_character, put_standalone, standalone_width,
}
import ./style { StyleBits }
import ./utf8 { code_at }

part row/comparing, row/reading, row/restyling, row/writing, proofs/row

// A double-width character needs two columns.
pub const min_width = 2

// A row's table holds up to two clusters for each column.
pub const max_width = max_clusters / 2

pub type Width = Int where min_width <= it <= max_width

// `wraps` says that the row's line goes on in the next row.
pub type Row { pub readonly cells: List<Cell>, pub readonly wraps: Bool, clusters: Clusters }
  claim min_width <= @cells.size <= max_width
  claim has_no_halves(@cells)
  claim every cell in @cells {
    if cell.is_cluster() { cell.code() < @clusters.count() } else { is_safe(cell.code()) }
  }

// Each wide cell is followed by a tail in the same style, and a tail is found nowhere else.
pub spec fn has_no_halves(cells: [Cell]) -> Bool {
  every i in 0..cells.size {
    (if cells[i].kind() == :wide { i + 1 < cells.size and are_halves(cells[i], cells[i + 1]) })
      and (if cells[i].kind() == :tail { i > 0 and are_halves(cells[i - 1], cells[i]) })
  }
}

pub fn Row.new(width: Width) -> Row {
  claim result.cells.size == width

  Row { cells: List.filled(width, Cell.blank(0)), wraps: false, clusters: Clusters.new() }
}

// Whether a character starts at this column, or the row ends there.
pub fn Row.is_boundary(self, column: Size) -> Bool {
  column == @cells.size or column < @cells.size and @cells[column].kind() != :tail
}

// Returns this column, or the next if this one is in the middle of a wide character.
pub fn Row.boundary_from(self, column: Size) -> Size {
  require column <= @cells.size

  column + Int(not @is_boundary(column))
}

// Widens a range of columns to take in any wide character that's only half in it.
pub fn Row.whole_characters(self, start: Size, end: Size) -> (Size, Size) {
  require start < end <= @cells.size

  (start - Int(not @is_boundary(start)), end + Int(not @is_boundary(end)))
}

// Whether a cell belongs to a character that's at least half in a range of columns.
spec fn is_covered(kind: Kind, column: Int, start: Int, end: Int) -> Bool {
  start <= column < end
    or kind == :wide and start <= column + 1 < end
    or kind == :tail and start <= column - 1 < end
}

// Returns how many columns are part of the row's line, which is all of them but a gap.
pub fn Row.line_end(self) -> Size { @cells.size - Int(@cells[@cells.size - 1].kind() == :gap) }

// Returns the column from which there are only spaces.
pub fn Row.text_end(self) -> Size {
  claim result <= @cells.size and @is_blank_from(result)

  if @cells.find_last_where(cell => not cell.is_space()) is some(last) { last + 1 } else { 0 }
}

// A blank cell shows no text. It's a space or a gap, in any style.
spec fn is_blank(cell: Cell) -> Bool {
  cell.kind() == :gap or cell.kind() != :tail and not cell.is_cluster() and cell.code() == ' '
}

pub spec fn Row.is_blank_from(self, column: Int) -> Bool {
  every i in max(column, 0)..@cells.size { is_blank(@cells[i]) }
}

// Returns where the line has to be cut for its whole characters from `start` to fit in `room`.
pub fn Row.fitting_end(self, start: Size, room: Size) -> Size {
  end = min(start + room, @line_end())
  end - Int(not @is_boundary(end))
}
