// Has the terminal scroll the rows that moved, and moves the lines' `shown` rows in the same way.
// Whatever is scrolled, the cells that are then wrong are painted. So a poor choice here only costs
// bytes.

part of painter

// About how many bytes it takes to scroll a band, and to move to a row.
const scroll_cost = 12
const move_cost = 8

fn Painter.scroll(edit self, edit out: Text) {
  bands = find_moved(@lines.map(line => line.shown_digest), @lines.map(line => line.wanted_digest))
  var start = 0
  for at, band in bands {
    invariant start <= at

    if bands.get(at + 1) is some(next) and next.top() < band.bottom() { continue }
    @scroll_together(bands[start..at + 1], edit out)
    start = at + 1
  }
}

spec fn are_moves(bands: [Band], height: Int) -> Bool {
  bands.size > 0 and every band in bands { band.is_move_within(height) }
}

// Each of these bands scrolls through some of the next one's rows, so they all move the same way,
// and one may fill the rows that another opens.
fn Painter.scroll_together(edit self, bands: [Band], edit out: Text) {
  proved require are_moves(bands, @lines.size)

  opened = opened_rows(bands, @lines.size)
  if not saves_bytes(bands, opened, @lines) { return }

  // The band in front goes first, and so does the row in front, so that none is run over.
  for band in if bands[0].is_going_up() { copy bands } else { bands.reversed() } {
    @pen.scroll(band, edit out)
    for step in 0..band.height {
      offset = if band.is_going_up() { step } else { band.height - 1 - step }
      @lines.edit_two(band.from + offset, band.to + offset, (from, to) => {
        swap(edit from.shown, edit to.shown)
        to.needs_painting = true  // Equal digests don't prove that the row is now right.
      })
    }
  }

  for row in opened {
    @lines[row].shown.clear(0)
    @lines[row].needs_painting = true
  }
}

// Returns the rows that scrolling the bands leaves erased.
fn opened_rows(bands: [Band], height: Size) -> List<Size> {
  proved require are_moves(bands, height)
  claim every row in result { row < height }

  var rows = List<Size>(), start = bands[0].top()
  for band in bands {
    for row in start..band.to { rows.push(row) }
    start = band.to + band.height
  }

  for row in start..bands[bands.size - 1].bottom() { rows.push(row) }
  rows
}

fn saves_bytes(bands: [Band], opened: [Size], lines: [Line]) -> Bool {
  proved require are_moves(bands, lines.size) and every row in opened { row < lines.size }

  var in_place: i128 = 0, scrolled = i128(scroll_cost * bands.size)
  for row in bands[0].top()..bands[bands.size - 1].bottom() {
    invariant 0 <= in_place <= row * Size.largest()

    in_place += lines[row].cost_in_place()
  }

  for row in opened { scrolled += lines[row].cost_once_erased() }
  scrolled < in_place
}

// Both branches give the same count, and the first is there for speed. Comparing words takes vector
// instructions, and without it a paint that scrolls a screen of ASCII takes 60% longer. The second
// is for rows whose clusters have to be compared by their text.
simd fn Line.cost_in_place(self) -> Size {
  if not @looks_different() { return 0 }
  end = start_of_default_spaces(@wanted)
  move_cost
    + if @wanted.can_compare_words(@shown) {
      printing_cost(end, column => @wanted.cells[column] != @shown.cells[column])
    } else {
      printing_cost(end, column => not @wanted.has_same_cell(@shown, column))
    }
}

simd fn Line.cost_once_erased(self) -> Size {
  end = start_of_default_spaces(@wanted)
  if end == 0 { return 0 }
  move_cost + printing_cost(end, column => @wanted.cells[column] != default_space)
}

// Counts a byte for each cell before `end` that's wrong, and for the cell after it, since that has
// to be printed or passed.
inline fn printing_cost(end: Size, is_wrong: pure fn(Int) -> Bool) -> Size {
  if end == 0 { return 0 }
  var count: Size = Int(is_wrong(0))
  for column in 1..end { count += Int(is_wrong(column - 1) | is_wrong(column)) }
  count
}
