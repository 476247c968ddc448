// How `write` puts text at the cursor, wraps it and scrolls.

part of cellgrid

fn Screen.write_packed(edit self, text: Str, bits: StyleBits) {
  claim if is_one_wide_character(text) { @has_written(old self, text, 2, bits) }

  var pieces = Pieces.new(text)
  loop {
    invariant if is_one_wide_character(text) {
      if pieces.rest.is_empty() {
        @has_written(old self, text, 2, bits)
      } else {
        pieces.rest == text and pieces.is_at_wide() and @cursor == old @cursor
      }
    }

    decreases pieces.rest.size

    if pieces.is_between_clusters() { pieces.skip(@write_in_row(pieces.rest, bits)) }
    piece = pieces.next() else return
    match piece {
      :glyph(glyph) => @write_glyph(glyph, bits)
      :tab => @cursor.column = next_tab_stop(@cursor.column, @width)
      :line_feed => {
        @ring[@slot(@cursor.row)].end_line()
        @next_row()
      }
      :carriage_return => @cursor.column = 0
      :invisible => {}
    }
  }
}

// Writes the standalone characters at the start of `text`, as far as they fit in the cursor's row.
// Returns how many bytes they took.
inline fn Screen.write_in_row(edit self, text: Str, bits: StyleBits) -> Size {
  claim result <= text.size and text.is_boundary(result)
  claim @cursor.row == old @cursor.row and @cursor.column >= old @cursor.column
  claim @line(@cursor.row).cells[(old @cursor.column)..@cursor.column]
    == cells_of(utf8_chars(text.bytes[..result]), bits)
  claim if is_one_wide_character(text) {
    if result == 0 {
      @cursor == old @cursor
    } else {
      result == text.size and @has_written(old self, text, 2, bits)
    }
  }

  (size, end) = @ring[@slot(@cursor.row)].put_text(@cursor.column, @width, text, bits)
  @cursor.column = end
  size
}

inline fn Screen.write_glyph(edit self, glyph: Glyph, bits: StyleBits) {
  proved require glyph.is_safe()
  claim @has_written(old self, glyph.text(), glyph.width(), bits)

  at = @advance(glyph.width())
  @ring[@slot(at.row)].put_glyph(at.column, glyph, bits)
}

// A character went where the cursor was, or if it didn't fit there, to the start of the next row.
// The cursor is now just after it.
spec fn Screen.has_written(self, before: Screen, text: [u8], width: Int, style: StyleBits) -> Bool {
  fits = before.cursor.column + width <= @width
  column = if fits { before.cursor.column } else { 0 }
  row = if fits { before.cursor.row } else { min(before.cursor.row + 1, @height - 1) }
  @cursor.row == row
    and @cursor.column == column + width
    and @line(@cursor.row).holds(column, text, width, style)
    and (fits or @cursor.row == 0 or @line(@cursor.row - 1).wraps)
}

const tab_width = 8

fn next_tab_stop(column: Size, width: Size) -> Size { min((column + 1).round_up(tab_width), width) }

// Moves the cursor past some columns that have to be in one row, and returns where they start.
fn Screen.advance(edit self, columns: Size) -> Position {
  require 1 <= columns <= 2

  spec from = old @cursor
  claim if from.column + columns <= @width {
    result == from
  } else {
    result.column == 0
      and result.row == min(from.row + 1, @height - 1)
      and (result.row == 0 or @line(result.row - 1).wraps)
  }

  claim @cursor.row == result.row and @cursor.column == result.column + columns

  if @cursor.column + columns > @width {
    @ring[@slot(@cursor.row)].wrap_at(@cursor.column)
    @next_row()
  }

  start = @cursor
  @cursor.column += columns
  start
}

fn Screen.next_row(edit self) {
  @cursor.column = 0
  if @cursor.row + 1 < @height {
    @cursor.row += 1
  } else {
    // Unlike `scroll`, this lets the last row's line go on in the new one.
    @ring[@top].clear(0)
    @top = (@top + 1) % @height
  }
}
