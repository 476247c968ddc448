// How `write_in` lays text out in a pane, which is a rectangle that may be partly off the screen.

part of cellgrid

fn Screen.write_packed_in(edit self, area: Rect, text: Str, bits: StyleBits) -> Str {
  from text

  if area.width == 0 or area.height == 0 { return text }
  if not (0 <= area.column < @width and 0 <= area.row < @height) {
    // A pane that's far past an edge is just as hidden beside it, where its end can't overflow.
    near = Rect { ..area, column: min(area.column, @width), row: min(area.row, @height) }
    return @go_on_writing_in(near, near.column, text, bits)
  }

  // Most labels are done after this.
  limit = min(area.column + area.width, @width)
  (size, column) = @ring[@slot(area.row)].put_text(area.column, limit, text, bits)
  if size == text.size { return text[text.size..] }
  @go_on_writing_in(area, column, text[size..], bits)
}

// The text starts at `column` of the first row of `area`.
fn Screen.go_on_writing_in(edit self, area: Rect, column: Int, text: Str, bits: StyleBits) -> Str {
  from text
  require area.column <= @width, area.row <= @height
  require area.column <= column <= area.column + area.width

  // Each row goes between the pane's own edges, and each but the first starts at the left one.
  claim before fill_row(_, left, start, right, _, _) {
    is_next_row_of(area, column, left, start, right)
  }

  claim before skip_row(left, start, right, _) { is_next_row_of(area, column, left, start, right) }

  var pieces = Pieces.new(text)
  (left, right) = (area.column, area.column + area.width)
  for row in area.row..area.row + area.height {
    start = if row == area.row { column } else { left }
    size = pieces.rest.size
    if 0 <= row < @height {
      fill_row(edit @ring[@slot(row)], left, start, right, edit pieces, bits)
    } else {
      skip_row(left, start, right, edit pieces)
    }

    // What doesn't fit a whole row won't fit any of the others, however many there are.
    if pieces.rest.is_empty() or start == left and pieces.rest.size == size { break }
  }

  pieces.rest
}

spec fn is_next_row_of(area: Rect, column: Int, left: Int, start: Int, right: Int) -> Bool {
  is_first = fill_row never called and skip_row never called
  left == area.column
    and right == left + area.width
    and start == if is_first { column } else { left }
}

// Takes pieces up to the end of a line, or until the next one doesn't fit. The pane's edges may be
// outside the row.
fn fill_row(
  edit row: Row,
  left: Int,
  start: Int,
  right: Int,
  edit pieces: Pieces,
  style: StyleBits,
) {
  proved require is_in_pane(left, start, right)
  claim row.cells.size == old row.cells.size

  // A wide character that doesn't fit is left whole, for the next row or for the caller.
  spec is_too_wide = (old pieces).is_at_wide() and start + 2 > right
  claim if is_too_wide {
    pieces.rest == old pieces.rest and row.is_kept_outside(old row, start, start)
  }

  var column = start
  loop {
    invariant left <= column <= right
    invariant if is_too_wide {
      column == start and identical(pieces, old pieces) and identical(row, old row)
    }

    decreases pieces.rest.size

    if pieces.is_between_clusters() and 0 <= column < row.cells.size {
      (size, end) = row.put_text(column, min(right, row.cells.size), pieces.rest, style)
      pieces.skip(size)
      column = end
    }

    at = column
    piece = take_piece(left, edit column, right, edit pieces) else return
    if piece is :glyph(glyph) { put_clipped(edit row, at, glyph, style) }
  }
}

// Takes the same pieces as `fill_row`, for a row that's off the screen.
fn skip_row(left: Int, start: Int, right: Int, edit pieces: Pieces) {
  proved require is_in_pane(left, start, right)

  var column = start
  while take_piece(left, edit column, right, edit pieces) is not none {
    invariant left <= column <= right
    decreases pieces.rest.size
  }
}

// Takes the next piece in a row of a pane, and moves `column` past it. Returns none after a line
// feed, or if no more text fits.
inline fn take_piece(left: Int, edit column: Int, right: Int, edit pieces: Pieces) -> Piece? {
  proved require is_in_pane(left, column, right)

  if pieces.rest.is_empty() { return none }
  var ahead = copy pieces
  piece = try ahead.next()
  if piece.width() > right - column { return none }
  pieces = ahead
  match piece {
    :glyph(glyph) => column += glyph.width()
    :tab => column = left + next_tab_stop(column - left, right - left)
    :line_feed => return none
    :carriage_return => column = left
    :invisible => {}
  }

  piece
}

spec fn is_in_pane(left: Int, column: Int, right: Int) -> Bool {
  left <= column <= right and right - left <= Size.largest()
}

// Writes as much of a glyph as is in the row. Half of a wide one is a space.
inline fn put_clipped(edit row: Row, column: Int, glyph: Glyph, style: StyleBits) {
  proved require glyph.is_safe()
  claim row.cells.size == old row.cells.size

  (start, end) = visible_part(column, glyph.width(), row.cells.size) else return
  row.put_glyph(start, if end - start == glyph.width() { glyph } else { :char(' ', false) }, style)
}
