part of rewrap

// The letters that some moves take from `rows`, in the order of the moves.
spec fn moved_letters(moves: [Move], rows: [Row]) -> [Letter] {
  last = moves.last() else return []
  moved_letters(moves[..moves.size - 1], rows) + last.letters(rows)
}

spec fn Move.letters(self, rows: [Row]) -> [Letter] {
  if @source < rows.size { rows[@source].letters_between(@start, @end) } else { [] }
}

spec fn Move.next_column(self) -> Int { @column + @end - @start }

// The move takes whole characters, has room for them, and only wraps a row that's full.
spec fn Move.fits(self, source: Row, width: Int) -> Bool {
  @start < @end
    and source.is_boundary(@start)
    and source.is_boundary(@end)
    and @next_column() <= width
    and (not @wraps or @next_column() >= width - 1)
}

spec fn Move.follows(self, earlier: Move) -> Bool {
  earlier.source <= @source
    and (earlier.row < @row or earlier.row == @row and earlier.next_column() == @column)
}

// Each move fits, and goes after the one before it.
spec fn is_plan(moves: [Move], rows: [Row], width: Int) -> Bool {
  every i, move in moves {
    move.source < rows.size
      and move.fits(rows[move.source], width)
      and (i == 0 or move.follows(moves[i - 1]))
  }
}

spec fn has_no_letters_below(moves: [Move], rows: [Row], limit: Int) -> Bool {
  every move in moves { move.row < limit or move.letters(rows) == [] }
}

// The layout has each letter of the first `count` rows, and nothing from the others.
spec fn Layout.has_placed(self, rows: [Row], count: Int, width: Int) -> Bool {
  0 <= count <= rows.size
    and is_plan(@moves, rows, width)
    and (every i, move in @moves {
      move.source < count and move.row <= min(i, @moves[@moves.size - 1].row)
    })
    and has_no_letters_below(@moves, rows, @text_rows)
    and moved_letters(@moves, rows) == letters_of(rows[..count])
}

// The layout has each letter of `rows`, and none of them is below its `text_rows`.
spec fn Layout.has_letters_of(self, rows: [Row], width: Int) -> Bool {
  is_plan(@moves, rows, width)
    and has_no_letters_below(@moves, rows, @text_rows)
    and moved_letters(@moves, rows) == letters_of(rows)
}

// Partway through a line, the layout has the letters before column `start` of the old row `index`,
// and the next ones go to `column` of the new `row`.
spec fn Layout.has_reached(
  self,
  rows: [Row],
  index: Int,
  start: Int,
  row: Int,
  column: Int,
  width: Int,
) -> Bool {
  0 <= index <= rows.size
    and 0 <= column <= width
    and 0 <= row <= @moves.size
    and is_plan(@moves, rows, width)
    and (every i, move in @moves {
      move.row <= min(i, row) and (move.source < index or move.source == index and start > 0)
    })
    and (if @moves.last() is some(last) {
      if column == 0 { last.row < row } else { last.row == row and last.next_column() == column }
    } else {
      column == 0
    })
    and moved_letters(@moves, rows)
      == letters_of(rows[..index])
        + if index < rows.size { rows[index].letters_between(0, start) } else { [] }
}

// The cursor is no further off the new screen than it was.
spec fn Layout.keeps_cursor(self, earlier: Layout, width: Int) -> Bool {
  @moves.size >= earlier.moves.size
    and @cursor.row <= max(earlier.cursor.row, @moves.size)
    and (@cursor.column <= width or earlier.cursor.column > width)
}

// The cursor's offset is still to come, and none of the columns that were passed has been left out.
spec fn is_short_of(cursor_offset: Int, offset: Int, passed: Int) -> Bool {
  offset == passed and (offset == 0 or offset < cursor_offset)
}

// The new rows have nothing after the place where the last move ended.
spec fn is_filled_by(rows: [Row], moves: [Move]) -> Bool {
  last = moves.last() else return rows.is_empty()
  rows.size <= last.row
    or rows.size == last.row + 1 and rows[last.row].is_blank_from(last.next_column())
}

spec fn has_more_blank_rows(rows: [Row], earlier: [Row], width: Int) -> Bool {
  rows.size >= earlier.size
    and identical(rows[..earlier.size], earlier)
    and every i in earlier.size..rows.size {
      rows[i].cells.size == width and rows[i].is_blank_from(0)
    }
}

spec fn is_blank_past(rows: [Row], first: Int, after: Int, offset: Int) -> Bool {
  every index, row in rows {
    if first <= index < after { row.is_blank_from(offset - offset_of(rows, first, index)) }
  }
}

// How many columns of a line that starts at row `first` come before row `index`.
spec fn offset_of(rows: [Row], first: Int, index: Int) -> Int {
  claim 0 <= result <= max(index, 0) * max_width
  claim if 0 <= first < index <= rows.size { result > 0 }
  decreases index

  if not (0 <= first < index <= rows.size) { return 0 }
  offset_of(rows, first, index - 1) + rows[index - 1].line_end()
}

proof fn blank_rows_add_nothing(rows: [Row], count: Int) {
  require 0 <= count <= rows.size, every i in count..rows.size { rows[i].is_blank_from(0) }
  claim letters_of(rows) == letters_of(rows[..count])
  decreases rows.size

  if count < rows.size {
    spec last = rows[rows.size - 1]
    blanks_add_nothing(last, 0, 0, last.cells.size)
    blank_rows_add_nothing(rows[..rows.size - 1], count)
  }
}

proof fn moves_are_in_order(moves: [Move], rows: [Row], width: Int) {
  require is_plan(moves, rows, width)
  claim every j, later in moves {
    every i in 0..j {
      moves[i].source <= later.source and moves[i].row <= later.row
    }
  }

  decreases moves.size

  if moves.size > 0 { moves_are_in_order(moves[..moves.size - 1], rows, width) }
}

proof fn blank_moves_add_nothing(moves: [Move], rows: [Row], count: Int) {
  require 0 <= count <= moves.size, every i in count..moves.size { moves[i].letters(rows) == [] }
  claim moved_letters(moves, rows) == moved_letters(moves[..count], rows)
  decreases moves.size

  if count < moves.size {
    blank_moves_add_nothing(moves[..moves.size - 1], rows, count)
  }
}

proof fn same_moves_have_the_same_letters(moves: [Move], others: [Move], rows: [Row], count: Int) {
  require 0 <= count <= min(moves.size, others.size)
  require every i in 0..count { moves[i].letters(rows) == others[i].letters(rows) }
  claim moved_letters(moves[..count], rows) == moved_letters(others[..count], rows)
  decreases count

  if count > 0 {
    same_moves_have_the_same_letters(moves, others, rows, count - 1)
  }
}

proof fn letters_are_appended(move: Move, source: Row, before: Row, after: Row) {
  require move.start <= move.end, before.cells.size == after.cells.size
  require before.is_blank_from(move.column), after.is_blank_from(move.next_column())
  require after.has_copy(0, before, 0, move.column)
  require after.has_copy(move.column, source, move.start, move.end)
  claim after.letters() == before.letters() + source.letters_between(move.start, move.end)

  blanks_add_nothing(before, 0, move.column, before.cells.size)
  letters_join(after, 0, move.column, move.next_column())
  a_copy_has_the_same_letters(after, 0, before, 0, move.column)
}
