// Has the terminal scroll the rows that moved, and moves the lines' `shown` rows in the same way.
// Whatever is scrolled, the cells that are then wrong are painted. So a poor choice here only costs
// bytes.

part of painter

// About how many bytes it takes to scroll a band, and to move to a row.
const scroll_cost = 12
const move_cost = 8

fn scroll(edit lines: [Line], edit pen: Pen, edit out: Text) {
  bands = find_moved(lines.map(line => line.shown_digest), lines.map(line => line.wanted_digest))
  var start = 0
  for at, band in bands {
    if bands.get(at + 1) is some(next) and next.top() < band.bottom() { continue }
    scroll_together(bands[start..at + 1], edit lines, edit pen, edit out)
    start = at + 1
  }
}

// Each of these bands scrolls through some of the next one's rows, so they all move the same way,
// and one may fill the rows that another opens.
fn scroll_together(bands: [Band], edit lines: [Line], edit pen: Pen, edit out: Text) {
  opened = opened_rows(bands)
  if not saves_bytes(bands, opened, lines) { return }

  // The band in front goes first, and so does the row in front, so that none is run over.
  for band in if bands[0].is_going_up() { copy bands } else { bands.reversed() } {
    pen.scroll(band, edit out)
    for step in 0..band.height {
      offset = if band.is_going_up() { step } else { band.height - 1 - step }
      lines.edit_two(band.from + offset, band.to + offset, (from, to) => {
        swap(edit from.shown, edit to.shown)
        to.is_changed = true
      })
    }
  }

  for row in opened {
    lines[row].shown.clear(0)
    lines[row].is_changed = true
  }
}

// Returns the rows that scrolling the bands leaves blank.
fn opened_rows(bands: [Band]) -> List<Size> {
  var rows = List<Size>(), start = bands[0].top()
  for band in bands {
    for row in start..band.to { rows.push(row) }
    start = band.to + band.height
  }

  for row in start..bands[bands.size - 1].bottom() { rows.push(row) }
  rows
}

fn saves_bytes(bands: [Band], opened: [Size], lines: [Line]) -> Bool {
  var saved = 0
  for band in bands {
    saved += lines[band.to..band.to + band.height].sum(line => line.cost_in_place()) - scroll_cost
  }

  for row in opened {
    saved += lines[row].cost_in_place() - lines[row].cost_from_blank()
  }

  saved > 0
}

simd fn Line.cost_in_place(self) -> Int {
  if @shown_digest == @wanted_digest { return 0 }
  end = start_of_blanks(@wanted)
  move_cost + printing_cost(end, column => @shown.cells[column] != @wanted.cells[column])
}

simd fn Line.cost_from_blank(self) -> Int {
  end = start_of_blanks(@wanted)
  if end == 0 { return 0 }
  move_cost + printing_cost(end, column => @wanted.cells[column] != Cell.blank(0))
}

// Counts a byte for each cell before `end` that's wrong, and for the cell after it, since that has
// to be printed or passed.
inline fn printing_cost(end: Size, is_wrong: pure fn(Int) -> Bool) -> Size {
  if end == 0 { return 0 }
  var count: Size = Int(is_wrong(0))
  for column in 1..end { count += Int(is_wrong(column - 1) | is_wrong(column)) }
  count
}
