// Changes the colors and styles of a row's cells, and nothing else.

part of row

// A wide character that's half in the range is restyled whole, since it can only have one style.
pub fn Row.restyle(edit self, start: Size, end: Size, style: StyleBits, mask: StyleBits) {
  require start < end <= @cells.size
  claim @has_text_of(old self)
  claim @is_restyle_of(old self, start, end, style, mask)

  (first, after) = @whole_characters(start, end)
  restyle_cells(edit @cells[first..after], style, mask)
}

simd fn restyle_cells(edit cells: [Cell], style: StyleBits, mask: StyleBits) {
  claim every i in 0..cells.size { cells[i] == (old cells)[i].restyled(style, mask) }

  for edit cell in cells { cell = cell.restyled(style, mask) }
}

pub spec fn Row.has_text_of(self, other: Row) -> Bool {
  @cells.size == other.cells.size
    and @wraps == other.wraps
    and @clusters == other.clusters
    and every i in 0..@cells.size { @cells[i].has_text_of(other.cells[i]) }
}

// The characters that reach into the range have been restyled, and no others.
pub spec fn Row.is_restyle_of(
  self,
  before: Row,
  start: Int,
  end: Int,
  style: StyleBits,
  mask: StyleBits,
) -> Bool {
  @cells.size == before.cells.size and every i, cell in before.cells {
    @cells[i]
      == if is_covered(cell.kind(), i, start, end) { cell.restyled(style, mask) } else { cell }
  }
}
