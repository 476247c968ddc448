import cellgrid { Colors, Mask, Rect, Screen, Style }
import random
import ./session { Session, showing }
import ./terminal { Fill }

const on_blue = Style { background: :indexed(4) }

fn log_line(number: Int) -> Text {
  var rng = random.new(u64(number))
  Text.of(List.filled_by(55, _ => u8(Int('a') + rng.below(26))))
}

fn log_lines(start: Int, end: Int) -> List<Text> {
  List.filled_by(end - start, offset => log_line(start + offset))
}

fn whole_row(row: Int) -> Rect { Rect { column: 0, row, width: 200, height: 1 } }

fn drawn(lines: [Text], width: Int = 200, style: Style = Style {}) -> Screen {
  var frame = Screen.new(width, lines.size)
  frame.clear(style)
  for row, line in lines { _ = frame.write_in(whole_row(row), line, style) }
  frame
}

fn log_between_bars(first: Int) -> Screen {
  var frame = drawn(["The title"] + log_lines(first, first + 58) + ["The status"])
  for row in [0, 59] { frame.restyle(whole_row(row), on_blue, Mask.all()) }
  frame
}

test "a log between two bars is scrolled, on and back" {
  var session = showing(log_between_bars(0))
  expect session.paint(log_between_bars(1)).size <= 150
  expect session.paint(log_between_bars(0)).size <= 150
}

test "two logs are each scrolled" {
  var session = showing(drawn(log_lines(0, 60)))
  upper = log_lines(1, 29) + log_lines(100, 101)
  lower = log_lines(101, 103) + log_lines(30, 58)
  expect session.paint(drawn(upper + [log_line(29)] + lower)).size <= 300
  expect session.terminal.scrolls == 2
}

test "a log is scrolled however far it moves" {
  distance = each(2, 30, 57)
  var session = showing(log_between_bars(0))
  for first in [distance, 0] {
    session.paint(log_between_bars(first))
    expect session.terminal.printed.size == 55 * distance
  }
}

test "a band of one row is scrolled" {
  var session = showing(drawn(log_lines(0, 2)))
  session.paint(drawn(log_lines(1, 3)))
  expect session.terminal.printed == log_line(2)
}

test "bands are scrolled where one goes through the rows of another" {
  whole = log_lines(0, 20)
  cut = log_lines(0, 3) + log_lines(6, 8) + log_lines(10, 20) + log_lines(100, 105)
  var session = showing(drawn(whole))
  for lines in [cut, whole] {
    session.paint(drawn(lines))
    expect session.terminal.scrolls == 2 and session.terminal.printed.size == 55 * 5
  }
}

test "rows of clusters are known again in a frame that was drawn another way" {
  lines = ["e\u{301}", "e\u{300}", "e\u{302}", "o\u{308}", "e\u{303}"].map(text => text.repeat(9))
  var session = showing(drawn(lines[..4]))
  var frame = drawn(lines[..4])
  for row, line in lines[1..] { _ = frame.write_in(whole_row(row), line) }
  session.paint(frame)
  expect session.terminal.scrolls == 1 and session.terminal.printed == lines[4]
}

fn accented_page(first: Int) -> Screen {
  letters = "abcdefghijklmnopqrstuvwxyzABCDEFGHIJKLMNOPQRSTUVWXYZ".char_list()
  drawn(letters[first..first + 24].map(letter => "{letter}\u{301}".repeat(80)), 80)
}

test "accented text is scrolled after a page down, just as it is without one" {
  var paged = showing(accented_page(0))
  paged.paint(accented_page(24))
  sent = paged.paint(accented_page(27))
  expect paged.terminal.scrolls == 1 and sent.contains("\u{1b}[3S") and sent.size <= 3000

  var direct = showing(accented_page(24))
  expect direct.paint(accented_page(27)) == sent
}

test "with no colors, rows that moved are scrolled even if their colors changed" {
  var session = showing(drawn(log_lines(0, 5)), :no_color)
  session.paint(drawn(log_lines(1, 6), style: on_blue))
  expect session.terminal.printed == log_line(5)
}

test "a row isn't scrolled through many that are right, or nearly" {
  rest = each("", "!")
  panel = List.filled_by(20, row => "{"-".repeat(70)}{row % 2}")
  var session = showing(drawn(["marker"] + panel + ["-"]))
  session.paint(drawn(["-"] + panel.map(line => line + rest) + ["marker"]))
  expect session.terminal.scrolls == 0
}

test "lines that differ in only a digit or two are still scrolled" {
  lines = List.filled_by(31, number => "{number.zero_pad(2)} {"=".repeat(100)}")
  var session = showing(drawn(lines[..30]))
  session.paint(drawn(lines[1..]))
  expect session.terminal.printed == lines[30]
}

// test/largest.stet times this at 100,000 rows.
test "a tall frame of rows that are alike is scrolled" {
  var frame =
    drawn(List.filled_by(1000, row => if row == 500 { "zz" } else { ["ab", "cd"][row % 2] }), 2)
  var session = showing(frame)
  frame.scroll(1)
  session.paint(frame)
  expect session.terminal.scrolls == 1 and session.terminal.printed == ""
}

// With few kinds of line most rows repeat, and with many most are unique.
fn any_line(kinds: Int, edit rng: random.Rng) -> Text {
  kind = rng.below(kinds)
  if kind == 0 { "" } else { "{kind}日e\u{301}".repeat(1 + kind % 3) }
}

test "the terminal shows the frame, however its rows are moved about" (colors: Colors, seed: u32) {
  set_time_limit(120s)
  var rng = random.new(seed)
  kinds = [3, 8, 1000][rng.below(3)]
  var frame = drawn(List.filled_by(16, _ => any_line(kinds, edit rng)), 12)
  var session = Session.new(frame, Fill.all[rng.below(2)], colors)
  for _ in 0..6 {
    session.paint(frame)
    for _ in 0..=rng.below(4) {
      (a, b, style) = (rng.below(17), rng.below(17), [Style {}, on_blue][rng.below(2)])
      frame.scroll_rows(min(a, b), max(a, b), rng.below(9) - 4, style)
      _ = frame.write_in(whole_row(rng.below(16)), any_line(kinds, edit rng), style)
    }
  }
}

const page_width = 40

// A line is the text of each of its cells. One kind is quicker to paint on a blank row than over
// any other, and the rest are full.
fn cells_of_line(kind: Int) -> List<Text> {
  if kind == 0 { return ["|"] + List.filled(page_width - 2, " ") + ["|"] }
  letter = ["a", "e\u{301}", "e\u{300}", "o\u{308}", "o\u{301}"][kind % 5]
  List.filled(page_width - 1, letter) + ["{kind}"]
}

fn plain_page(kinds: [Int]) -> Screen {
  drawn(kinds.map(kind => cells_of_line(kind).join("")), page_width)
}

// Shows the same as `plain_page`. But it's drawn over other text, in any order, and any of its rows
// may wrap.
fn redrawn_page(kinds: [Int], edit rng: random.Rng) -> Screen {
  var frame = Screen.new(page_width, kinds.size)
  for row in 0..kinds.size {
    if row > 0 and rng.below(2) == 0 { frame.write("\n") }
    frame.write(cells_of_line(rng.below(10)).join(""))
  }

  frame.move_to(0, 0)
  for row, kind in kinds {
    cells = cells_of_line(kind)
    var columns = List.filled_by(page_width, column => column)
    if rng.below(2) == 0 { rng.shuffle(edit columns) }
    for column in columns {
      _ = frame.write_in(Rect { column, row, width: 1, height: 1 }, cells[column])
    }
  }

  frame
}

test "what's sent depends on what two frames show, and on nothing before them" (seed: u32) {
  set_time_limit(120s)
  var rng = random.new(seed)
  for _ in 0..10 {
    (height, kind_count) = (2 + rng.below(5), [2, 4, 10][rng.below(3)])
    kinds = List.filled_by(height + 2, _ => rng.below(kind_count))
    (first, second) = (kinds[rng.below(3)..][..height], kinds[rng.below(3)..][..height])
    var fresh = Session.new(plain_page(first), :default_background), used = copy fresh
    fresh.send(plain_page(first))
    for _ in 0..rng.below(3) {
      used.send(redrawn_page(List.filled_by(height, _ => rng.below(10)), edit rng))
    }

    used.send(redrawn_page(first, edit rng))
    expect used.paint(redrawn_page(second, edit rng)) == fresh.paint(plain_page(second))
  }
}

test "a row that only starts to wrap doesn't make another one scroll" {
  var plain = showing(plain_page([6, 5, 0])), wrapped = copy plain
  var frame = plain_page([6, 5, 0])
  frame.write((cells_of_line(6) + cells_of_line(0)).join(""))
  frame.move_to(0, 0)
  expect wrapped.paint(frame) == plain.paint(plain_page([6, 0, 0]))
}
