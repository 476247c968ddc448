// A strict terminal for the painter to write to. It takes only the commands that README.md lists,
// obeys them as xterm does, and fails the test at anything that terminals differ on.
//
// The exceptions are the differences that the painter has to cope with, where a test chooses what
// it imitates. Those are its `Fill` and its `Quirks`, one of which is tmux's.

import cellgrid { Character, Color, Colors, Screen, Style }
import unicode

pub type Ink = default | indexed(Int) | rgb(Int, Int, Int)

// `modes` holds the numbers that turned its styles on, such as 1 for bold.
pub data Look { foreground: Ink = :default, background: Ink = :default, modes: Set<Int> = Set() }

// A `torn` cell held half of a wide character whose other half was overwritten. Terminals differ in
// what they show there.
pub type Content = text(Text) | second_half | torn

pub data Spot { content: Content, look: Look }

// What erasing and scrolling fill with.
pub type Fill = current_background | default_background

// By default it draws each character just as the frame has it.
pub data Quirks {
  splits_clusters: Bool = false,  // Each code point takes its own width, as in xterm.
  erases_halves: Bool = false,  // Erasing half of a wide character leaves the other, as in tmux.
  own_widths: Map<Char, Int> = Map(),  // Where it disagrees with Unicode. It ignores one of 0.
}

pub data Terminal {
  width: Int,
  rows: List<List<Spot>>,
  fill: Fill,
  quirks: Quirks = Quirks {},
  column: Int = 0,
  row: Int = 0,
  will_wrap: Bool = false,
  is_wrapping_on: Bool = true,
  is_after_cluster: Bool = false,
  is_cursor_visible: Bool = true,
  look: Look = Look {},
  region: (Int, Int),
  title: Text? = none,
  printed: Text = "",
  erasures: Int = 0,
  scrolls: Int = 0,
}

// It starts as another program might have left it: full of red `x`, with inverse on and a scroll
// region of its last two rows.
pub fn Terminal.spoiled(width: Int, height: Int, fill: Fill) -> Terminal {
  red = Look { foreground: :indexed(1), background: :indexed(52) }
  Terminal {
    width,
    rows: List.filled(height, List.filled(width, Spot { content: :text("x"), look: red })),
    fill,
    column: width - 1,
    row: height - 1,
    will_wrap: true,
    look: Look { ..red, modes: Set.of([7]) },
    region: (max(height - 2, 0), height),
  }
}

// Returns the text of each of a row's cells. The second half of a wide character has none.
pub fn Terminal.cells(self, row: Int) -> List<Text> {
  @rows[row].map(spot => match spot.content {
    :text(text) => copy text
    :second_half => ""
    :torn => panic("row {row} has a torn cell")
  })
}

pub fn Terminal.text(self, row: Int) -> Text { @cells(row).join("") }

// `printed`, `erasures` and `scrolls` then say what this output did. The frame is only asked which
// characters make one cluster, since terminals disagree on that.
pub fn Terminal.receive(edit self, output: Str, frame: Screen) {
  (@printed, @erasures, @scrolls) = ("", 0, 0)
  var rest = output
  while rest.chars.first() is some(char) {
    if rest.strip_prefix("\u{1b}[") is some(command) {
      size = command.skip(0, parameter_bytes)
      @obey(command[..size], command[size..size + 1])
      rest = command[size + 1..]
    } else if rest.strip_prefix("\u{1b}]2;") is some(command) {
      (title, after) = command.cut_text("\u{1b}\\")
      expect not title.chars.any(inside => inside.is_unsafe_to_print())
      @title = title
      rest = after else panic("the title has no end")
    } else if frame.character_at(@column, @row) is some(character)
        and character.text.char_count() > 1
        and rest.starts_with(character.text) {
      @print_cluster(character.text, character.width)
      rest = rest[character.text.size..]
    } else {
      expect not char.is_unsafe_to_print() and unicode.char_width(char) > 0
      for (part, columns) in @drawn_parts("{char}", unicode.char_width(char)) {
        @print(part, columns)
      }

      rest = rest[char.utf8_size()..]
    }
  }
}

const parameter_bytes = ascii_set("0123456789;?")

fn Terminal.obey(edit self, parameters: Str, command: Str) {
  numbers = parameters.split(';').filter_map(number => number.to_int())
  (first, second) = (numbers.get(0) else 1, numbers.get(1) else 1)
  match (parameters, command) {
    ("?25", "h" | "l") => @is_cursor_visible = command == "h"
    ("?7", "h" | "l") => @is_wrapping_on = command == "h"
    (_, "H") => @move(second - 1, first - 1)
    (_, "C") => {
      expect @is_column_sure() and first > 0
      @move(@column + first, @row)
    }
    ("", "K") => {
      expect @is_column_sure()
      @erase(@row, @column, @width)
    }
    (_, "m") => @set_look(numbers)
    (_, "r") => {
      expect parameters == "" or 1 <= first < second <= @rows.size
      @region = (first - 1, numbers.get(1) else @rows.size)
      @move(0, 0)
    }
    (_, "S" | "T") => @scroll(first, command == "S")
    ("2", "J") => for row in 0..@rows.size { @erase(row, 0, @width) }
    else => panic("the terminal doesn't know {parameters}{command}")
  }
}

fn Terminal.move(edit self, column: Int, row: Int) {
  expect 0 <= column < @width and 0 <= row < @rows.size
  (@column, @row, @will_wrap, @is_after_cluster) = (column, row, false, false)
}

fn Terminal.is_column_sure(self) -> Bool { not @will_wrap and not @is_after_cluster }

fn Terminal.set_look(edit self, numbers: [Int]) {
  var rest = numbers
  while rest.first() is some(number) {
    (ink, size) = match rest {
      [38 | 48, 5, index, ..] => (Ink.indexed(index), 3)
      [38 | 48, 2, red, green, blue, ..] => (Ink.rgb(red, green, blue), 5)
      else => (Ink.default, 1)
    }

    match number {
      0 => @look = Look {}
      1..=5 | 7..=9 => _ = @look.modes.add(number)
      38 => @look.foreground = ink
      48 => @look.background = ink
      else => panic("the terminal has no style {number}")
    }

    rest = rest[size..]
  }
}

fn Terminal.print_cluster(edit self, text: Str, width: Int) {
  for (part, columns) in @drawn_parts(text, width) { @print(part, columns) }
  @is_after_cluster = true
}

// Returns what it draws for one of a frame's characters, and how wide each part is.
fn Terminal.drawn_parts(self, text: Str, width: Int) -> List<(Text, Int)> {
  if not @quirks.splits_clusters and text.char_count() > 1 { return [(copy text, width)] }
  text.chars
    .map(char => ("{char}", @quirks.own_widths.get(char) else unicode.char_width(char)))
    .filter(part => part.1 > 0)
}

fn Terminal.print(edit self, text: Str, width: Int) {
  expect not @is_cursor_visible and not @is_after_cluster and width > 0
  if @will_wrap or @column + width > @width {
    if @is_wrapping_on { panic("{text} wraps from row {@row}") }
    return
  }

  @tear_around(@row, @column, @column + width)
  for half in 0..width {
    content: Content = if half == 0 { :text(text) } else { :second_half }
    @rows[@row][@column + half] = Spot { content, look: @look }
  }

  @printed.add(text)
  @will_wrap = @column + width == @width
  @column = min(@column + width, @width - 1)
}

fn Terminal.erase(edit self, row: Int, start: Int, end: Int) {
  expect not @is_cursor_visible
  if not @quirks.erases_halves { @tear_around(row, start, end) }
  for column in start..end { @rows[row][column] = @blank() }
  @erasures += 1
}

fn Terminal.scroll(edit self, count: Int, is_up: Bool) {
  (top, bottom) = @region
  expect not @is_cursor_visible and 0 < count < bottom - top
  leaving = if is_up { top } else { bottom - count }
  for row in leaving..leaving + count { @rows[row] = List.filled(@width, @blank()) }
  @rows[top..bottom].rotate_left(if is_up { count } else { bottom - top - count })
  @scrolls += 1
}

fn Terminal.blank(self) -> Spot {
  background = if @fill == :current_background { @look.background } else { :default }
  Spot { content: :text(" "), look: Look { background } }
}

// Tears any wide character that's only half in the columns that are about to be overwritten.
fn Terminal.tear_around(edit self, row: Int, start: Int, end: Int) {
  for column in [start, end] {
    // With `erases_halves`, a second half may be left after a space. As in tmux, it does no harm
    // until it's printed on, and then tears whatever is before it.
    if column == end and @rows[row][end - 1].content == :text(" ") { continue }
    if column < @width and @rows[row][column].content == :second_half {
      @rows[row][column - 1].content = :torn
      @rows[row][column].content = :torn
    }
  }
}

// Checks all that a paint has to leave behind it, apart from whether the cursor is visible.
pub fn Terminal.expect_to_show(self, frame: Screen, colors: Colors) {
  expect frame.has_size(@width, @rows.size)
  for row in 0..@rows.size {
    for column in 0..@width {
      character = frame.character_at(column, row) else panic("the sizes are the same")
      if character.column == column { @expect_character(character, row, colors) }
    }
  }

  expect @look == Look {} and @region == (0, @rows.size) and @is_wrapping_on and @is_column_sure()
  expect (@column, @row) == (min(frame.cursor.column, @width - 1), frame.cursor.row)
}

// A character's cells hold all that this terminal draws for it, and then spaces. If that's too
// wide for them, they hold its first code point.
fn Terminal.expect_character(self, character: Character, row: Int, colors: Colors) {
  look = look_of(character.style, colors)
  var drawn = List<Spot>()
  for (text, width) in @drawn_parts(character.text, character.width) {
    drawn.push(Spot { content: :text(text), look })
    if width == 2 { drawn.push(Spot { content: :second_half, look }) }
  }

  for half in 0..character.width {
    column = character.column + half
    spot = @rows[row][column]
    if half >= drawn.size {
      expect (column, row, spot.content) == (column, row, :text(" "))
    } else if half > 0 and drawn.size > character.width and drawn[half].content != :second_half {
      // The second code point may have been cut off, and mustn't reach into the next cell.
      expect match spot.content {
        :text(text) =>
          text == " " or character.text.contains(text) and unicode.display_width(text) == 1
        :torn => true
        :second_half => false
      }
    } else {
      expect (column, row, spot) == (column, row, drawn[half])
    }
  }
}

fn look_of(style: Style, colors: Colors) -> Look {
  var look = Look {
    foreground: ink_of(style.foreground, colors),
    background: ink_of(style.background, colors),
  }

  modes = [
    (1, style.bold),
    (2, style.dim),
    (3, style.italic),
    (4, style.underline),
    (5, style.blink),
    (7, style.inverse),
    (8, style.hidden),
    (9, style.strike),
  ]

  for (number, is_on) in modes {
    if is_on { look.modes.add(number) }
  }

  look
}

fn ink_of(color: Color, colors: Colors) -> Ink {
  if colors == :no_color { return :default }
  if color is :indexed(index) { return :indexed(index) }
  (red, green, blue) = color.rgb24() else return :default
  if colors == :full { return :rgb(red, green, blue) }

  var best = (Int.max_value(), 0)
  for at, (r, g, b) in palette {
    distance = (r - red) * (r - red) + (g - green) * (g - green) + (b - blue) * (b - blue)
    if distance < best.0 { best = (distance, 16 + at) }
  }

  :indexed(best.1)
}

// Entries 16 to 255, by the formulas in xterm's 256colres.pl.
const palette: List<(Int, Int, Int)> = List.filled_by(
  216,
  at => (cube_level(at / 36), cube_level(at / 6 % 6), cube_level(at % 6)),
) + List.filled_by(24, at => (at * 10 + 8, at * 10 + 8, at * 10 + 8))

fn cube_level(step: Int) -> Int {
  if step == 0 { 0 } else { step * 40 + 55 }
}

test "the terminal keeps its cursor on the last column, and tears a half-overwritten character" {
  var terminal = Terminal.spoiled(4, 1, :default_background)
  terminal.receive("\u{1b}[?25l\u{1b}[1;3H日", Screen.new(4, 1))
  expect terminal.text(0) == "xx日" and terminal.column == 3 and terminal.will_wrap
  terminal.receive("\u{1b}[1;4Hy", Screen.new(4, 1))
  expect terminal.rows[0].map(spot => spot.content) == [:text("x"), :text("x"), :torn, :text("y")]
}

test "the terminal erases with either background" {
  (fill, background) =
    each((Fill.current_background, Ink.indexed(4)), (Fill.default_background, Ink.default))
  var terminal = Terminal.spoiled(2, 1, fill)
  terminal.receive("\u{1b}[?25l\u{1b}[0;4;48;5;4m\u{1b}[2J", Screen.new(2, 1))
  expect terminal.rows[0][1] == Spot { content: :text(" "), look: Look { background } }
}
