// A slow, plain screen to compare the package with. It has no packed words, tails, tables or ring:
// a row is a list of whole characters, so it can't even describe half of one.

import cellgrid { Mask, Rect, Style }

pub data Letter { text: Text, width: Int, style: Style = Style {}, is_gap: Bool = false }
pub data Line { letters: List<Letter>, wraps: Bool = false }
pub data Model { width: Int, lines: List<Line>, column: Int = 0, row: Int = 0 }

fn spaces(count: Int, style: Style) -> List<Letter> {
  List.filled(count, Letter { text: " ", width: 1, style })
}

fn Line.width(self) -> Int { @letters.sum(letter => letter.width) }

// Returns each letter with its column.
pub fn Line.placed(self) -> List<(Int, Letter)> {
  var column = 0
  @letters.map(letter => {
    column += letter.width
    (column - letter.width, letter)
  })
}

fn Line.put(edit self, at: Int, new: Letter) {
  var kept: List<(Int, Letter)> = [(at, new)]
  for (start, letter) in @placed() {
    if start + letter.width <= at or start >= at + new.width {
      kept.push((start, letter))
      continue
    }

    for column in start..start + letter.width {
      if not (at <= column < at + new.width) { kept.push((column, spaces(1, letter.style)[0])) }
    }
  }

  @letters = kept.sorted_by(pair => pair.0).map(pair => pair.1)
}

pub fn Model.new(width: Int, height: Int) -> Model {
  Model { width, lines: List.filled(height, Line { letters: spaces(width, Style {}) }) }
}

fn Model.end_line(edit self, row: Int) {
  edit line = @lines.get(row) else return
  line.wraps = false
  for edit letter in line.letters { letter.is_gap = false }
}

fn Model.next_row(edit self) {
  (@column, @row) = (0, @row + 1)
  if @row == @lines.size {
    @lines = @lines[1..] + Model.new(@width, 1).lines
    @row -= 1
  }
}

pub fn Model.write(edit self, letter: Letter) {
  match letter.text {
    "\n" => {
      @end_line(@row)
      @next_row()
    }
    "" => {}
    "\r" => @column = 0
    "\t" => @column = min(@column / 8 * 8 + 8, @width)
    else => {
      if @column + letter.width > @width {
        edit line = @lines[@row]
        style = line.letters[line.letters.size - 1].style
        if @column < @width {
          line.put(@column, Letter { text: " ", width: 1, style, is_gap: true })
        }

        line.wraps = true
        @next_row()
      }

      @lines[@row].put(@column, letter)
      @column += letter.width
    }
  }
}

fn covers(area: Rect, column: Int, row: Int) -> Bool {
  0 <= column - area.column < area.width and 0 <= row - area.row < area.height
}

fn Model.put_clipped(edit self, column: Int, row: Int, letter: Letter) {
  edit line = @lines.get(row) else return
  if 0 <= column <= @width - letter.width { return line.put(column, letter) }
  for half in column..column + letter.width {
    if 0 <= half < @width { line.put(half, spaces(1, letter.style)[0]) }
  }
}

// Returns the letters that didn't fit.
pub fn Model.write_in(edit self, area: Rect, letters: [Letter]) -> List<Letter> {
  (left, right, bottom) = (area.column, area.column + area.width, area.row + area.height)
  var column = left, row = area.row
  for index, letter in letters {
    if column + letter.width > right { (column, row) = (left, row + 1) }
    if left >= right or row >= bottom or column + letter.width > right { return letters[index..] }
    match letter.text {
      "\n" => (column, row) = (left, row + 1)
      "" => {}
      "\r" => column = left
      "\t" => column = min(left + (column - left) / 8 * 8 + 8, right)
      else => @put_clipped(column, row, letter)
    }

    column += letter.width
  }

  []
}

pub fn Model.restyle(edit self, area: Rect, style: Style, mask: Mask) {
  for row in 0..@lines.size {
    for index, (column, letter) in @lines[row].placed() {
      if not (covers(area, column, row) or covers(area, column + letter.width - 1, row)) {
        continue
      }

      edit target = @lines[row].letters[index].style
      if mask.foreground { target.foreground = style.foreground }
      if mask.background { target.background = style.background }
      if mask.bold { target.bold = style.bold }
      if mask.dim { target.dim = style.dim }
      if mask.italic { target.italic = style.italic }
      if mask.underline { target.underline = style.underline }
      if mask.blink { target.blink = style.blink }
      if mask.inverse { target.inverse = style.inverse }
      if mask.hidden { target.hidden = style.hidden }
      if mask.strike { target.strike = style.strike }
    }
  }
}

pub fn Model.erase(edit self, area: Rect, style: Style) {
  for row in 0..@lines.size {
    for column in 0..@width {
      if covers(area, column, row) { @lines[row].put(column, spaces(1, style)[0]) }
    }

    if covers(area, @width - 1, row) {
      @end_line(row)
      if covers(area, 0, row) { @end_line(row - 1) }
    }
  }
}

pub fn Model.scroll(edit self, top: Int, bottom: Int, count: Int, style: Style) {
  if top == bottom { return }
  (leaves, enters) = if count > 0 { (top, bottom - 1) } else { (bottom - 1, top) }
  for _ in 0..count.abs() {
    _ = @lines.remove(leaves)
    @end_line(leaves - 1)
    @lines.insert(enters, Line { letters: spaces(@width, style) })
    @end_line(enters - 1)
  }
}

// A line with its wrapping undone. `cursor` counts columns from its start.
data Paragraph { letters: List<Letter> = [], cursor: Int? = none }

fn Model.paragraphs(self) -> List<Paragraph> {
  var all = List<Paragraph>(), open = Paragraph {}
  for row, line in @lines {
    start = open.letters.sum(letter => letter.width)
    open.letters += line.letters.filter(letter => not letter.is_gap)
    if row == @row {
      open.cursor = min(start + @column, open.letters.sum(letter => letter.width))
    }

    if not line.wraps { all.push(replace(edit open, Paragraph {})) }
  }

  all
}

fn has_text(letters: [Letter]) -> Bool { letters.any(letter => letter.text != " ") }

fn Model.append(edit self, paragraph: Paragraph) {
  var line = Line { letters: [] }, offset = 0
  for index, letter in paragraph.letters {
    if line.width() + letter.width > @width {
      is_before_cursor = paragraph.cursor is some(cursor) and offset < cursor
      if not (has_text(paragraph.letters[index..]) or is_before_cursor) { break }
      if line.width() < @width {
        line.letters.push(Letter { text: " ", width: 1, is_gap: true })
      }

      @lines.push(Line { letters: replace(edit line.letters, []), wraps: true })
    }

    if paragraph.cursor is some(cursor) and 0 <= cursor - offset <= letter.width {
      (@column, @row) = (line.width() + cursor - offset, @lines.size)
    }

    line.letters.push(letter)
    offset += letter.width
  }

  @lines.push(Line { letters: line.letters + spaces(@width - line.width(), Style {}) })
}

// Returns the number of rows that were dropped.
pub fn Model.resize(edit self, width: Int, height: Int) -> Int {
  if width != @width {
    paragraphs = @paragraphs()
    self = Model { width, lines: [] }
    for paragraph in paragraphs { @append(paragraph) }
  }

  // The blank rows between the text and the cursor's row go first, and aren't counted.
  while @row >= height and not @lines[@row - 1..].any(line => has_text(line.letters)) {
    @row -= 1
    gone = @lines.remove(@row)
    if not gone.wraps { @end_line(@row - 1) }
  }

  var dropped = 0
  while @lines.size > height {
    is_spare = @row < @lines.size - 1 and not has_text(@lines[@lines.size - 1].letters)
    if dropped > 0 or not is_spare { dropped += 1 }
    if is_spare or @row == 0 {
      _ = @lines.pop()
    } else {
      _ = @lines.remove(0)
      @row -= 1
    }
  }

  @end_line(height - 1)
  @lines += Model.new(width, height - @lines.size).lines
  dropped
}
