part of row

pub proof fn texts_join(row: Row, start: Int, middle: Int, end: Int) {
  require start <= middle <= end
  claim row.text_between(start, end)
    == row.text_between(start, middle) + row.text_between(middle, end)
  decreases end - middle

  if middle < end { texts_join(row, start, middle, end - 1) }
}

pub proof fn text_is_safe(row: Row, start: Int, end: Int) {
  claim is_safe_text(row.text_between(start, end))
  decreases end - start

  if start < end {
    text_is_safe(row, start, end - 1)
    safe_texts_join(row.text_between(start, end - 1), row.text_at(end - 1))
  }
}

proof fn ascii_text(row: Row, start: Int, count: Int) {
  require 0 <= start, 0 <= count <= row.cells.size - start
  require every k in 0..count { row.cells[start + k].is_ascii() }
  claim row.text_between(start, start + count) == low_bytes(row.cells[start..start + count])
  decreases count

  if count > 0 { ascii_text(row, start, count - 1) }
}

pub proof fn letters_join(row: Row, start: Int, middle: Int, end: Int) {
  require start <= middle <= end
  claim row.letters_between(start, end)
    == row.letters_between(start, middle) + row.letters_between(middle, end)
  decreases end - middle

  if middle < end { letters_join(row, start, middle, end - 1) }
}

pub proof fn blanks_add_nothing(row: Row, start: Int, middle: Int, end: Int) {
  require start <= middle <= end, row.is_blank_from(middle)
  claim row.letters_between(start, end) == row.letters_between(start, middle)
  decreases end - middle

  if middle < end { blanks_add_nothing(row, start, middle, end - 1) }
}

pub proof fn a_copy_has_the_same_letters(row: Row, column: Int, source: Row, start: Int, end: Int) {
  require start <= end, row.has_copy(column, source, start, end)
  claim row.letters_between(column, column + end - start) == source.letters_between(start, end)
  decreases end - start

  if start < end {
    a_copy_has_the_same_letters(row, column, source, start, end - 1)
  }
}
