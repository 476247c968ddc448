part of standalone

// The build works this out.
const lists_each_block: Bool = every block in 0..0x1000 {
  block_widths[block] == block_width(block * 16)
}

// What one call of `put_standalone` was given.
spec data Job { text: List<u8>, style: StyleBits, before: List<Cell>, start: Int }

// The text up to `at` is in the cells up to `column`.
spec fn Job.has_reached(self, cells: [Cell], at: Int, column: Int) -> Bool {
  is_utf8(@text)
    and @text.is_boundary(at)
    and is_typeset(cells, @before, @start, column, utf8_chars(@text[..at]), @style)
}

// Each of the next three takes a job on from `at` and `column`, where its cells were `earlier`.
proof fn more_ascii(job: Job, earlier: [Cell], cells: [Cell], at: Int, column: Int, count: Int) {
  require job.has_reached(earlier, at, column), 0 < count <= job.text.size - at
  require every k in 0..count { 0x20 <= job.text[at + k] <= 0x7e }
  require is_same_outside(cells, earlier, column, column + count)
  require every k in 0..count { is_narrow(cells[column + k], job.text[at + k], job.style) }
  claim job.has_reached(cells, at + count, column + count)

  ascii_chars(job.text, at, count)
  spec codes = utf8_chars(job.text[at..at + count])
  narrow_is_typeset(cells, earlier, column, codes, job.style)
  more_text(job, earlier, cells, at, column, at + count, column + count)
}

proof fn more_drawing(
  job: Job,
  earlier: [Cell],
  cells: [Cell],
  at: Int,
  column: Int,
  codes: [u32],
) {
  require job.has_reached(earlier, at, column), 0 < 3 * codes.size <= job.text.size - at
  require every k, code in codes {
    is_drawing(code) and is_three_byte_char_at(job.text, at + 3 * k, code)
  }

  require is_same_outside(cells, earlier, column, column + codes.size)
  require every k, code in codes { is_narrow(cells[column + k], code, job.style) }
  claim job.has_reached(cells, at + 3 * codes.size, column + codes.size)

  spec next = at + 3 * codes.size
  three_byte_chars(job.text, at, codes)
  narrow_is_typeset(cells, earlier, column, utf8_chars(job.text[at..next]), job.style)
  more_text(job, earlier, cells, at, column, next, column + codes.size)
}

proof fn one_more(job: Job, earlier: [Cell], cells: [Cell], at: Int, column: Int, end: Int) {
  require job.has_reached(earlier, at, column), at < job.text.size
  require is_typeset(cells, earlier, column, end, [code_at(job.text, at)], job.style)
  claim job.has_reached(cells, at + utf8_width(job.text[at]), end)

  more_text(job, earlier, cells, at, column, at + utf8_width(job.text[at]), end)
}

proof fn more_text(
  job: Job,
  earlier: [Cell],
  cells: [Cell],
  at: Int,
  column: Int,
  next: Int,
  end: Int,
) {
  require job.has_reached(earlier, at, column), at <= next, job.text.is_boundary(next)
  require is_typeset(cells, earlier, column, end, utf8_chars(job.text[at..next]), job.style)
  claim job.has_reached(cells, next, end)

  chars_join(job.text, 0, at, next)
  typeset_joins(
    job.before,
    earlier,
    cells,
    job.start,
    column,
    end,
    utf8_chars(job.text[..at]),
    utf8_chars(job.text[at..next]),
    job.style,
  )
}

proof fn typeset_joins(
  before: [Cell],
  earlier: [Cell],
  cells: [Cell],
  start: Int,
  middle: Int,
  end: Int,
  first: [Int],
  second: [Int],
  style: StyleBits,
) {
  require is_typeset(earlier, before, start, middle, first, style)
  require is_typeset(cells, earlier, middle, end, second, style)
  claim is_typeset(cells, before, start, end, first + second, style)

  cells_join(first, second, style)
}

proof fn cells_join(first: [Int], second: [Int], style: StyleBits) {
  claim cells_of(first + second, style) == cells_of(first, style) + cells_of(second, style)
}

proof fn narrow_is_typeset(
  cells: [Cell],
  before: [Cell],
  start: Int,
  codes: [Int],
  style: StyleBits,
) {
  require is_same_outside(cells, before, start, start + codes.size)
  require every code in codes { standalone_width(code) == 1 }
  require every k, code in codes { is_narrow(cells[start + k], code, style) }
  claim is_typeset(cells, before, start, start + codes.size, codes, style)

  narrow_cells(cells[start..start + codes.size], codes, style)
}

proof fn narrow_cells(cells: [Cell], codes: [Int], style: StyleBits) {
  require cells.size == codes.size
  require every k, code in codes {
    standalone_width(code) == 1 and is_narrow(cells[k], code, style)
  }

  claim cells == cells_of(codes, style)
  decreases codes.size

  if codes.size > 0 {
    narrow_cells(cells[..cells.size - 1], codes[..codes.size - 1], style)
  }
}

proof fn ascii_chars(text: [u8], at: Int, count: Int) {
  require is_utf8(text), text.is_boundary(at), 0 <= count <= text.size - at
  require every k in 0..count { text[at + k] < 0x80 }

  spec chars = utf8_chars(text[at..at + count])
  claim text.is_boundary(at + count)
  claim chars.size == count and every k in 0..count { chars[k] == text[at + k] }

  decreases count

  if count > 0 {
    ascii_chars(text, at, count - 1)
    next_char(text, at, at + count - 1)
  }
}

proof fn three_byte_chars(text: [u8], at: Int, codes: [u32]) {
  require is_utf8(text), text.is_boundary(at), 3 * codes.size <= text.size - at
  require every k, code in codes { is_three_byte_char_at(text, at + 3 * k, code) }

  spec chars = utf8_chars(text[at..at + 3 * codes.size])
  claim text.is_boundary(at + 3 * codes.size)
  claim chars.size == codes.size and every k, code in codes { chars[k] == code }

  decreases codes.size

  if codes.size > 0 {
    spec last = codes.size - 1
    three_byte_chars(text, at, codes[..last])
    next_char(text, at, at + 3 * last)
  }
}

pub proof fn one_wide_character(text: [u8], style: StyleBits) {
  require is_one_wide_character(text)

  spec code = code_at(text, 0)
  claim utf8_of(code) == text
  claim every at in 1..text.size { not text.is_boundary(at) }
  claim cells_of(utf8_chars(text), style)
    == [Cell.of_code(code, :wide, style), Cell.of_char(' ', :tail, style)]
}
