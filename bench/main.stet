// Times each operation on a whole screen. The arguments are its width and height, 200 by 60 if
// they're left out.

import cellgrid { Mask, Rect, Screen, Style }

// Repeats `work` for a while. Its results are added up and printed, so that it can't be skipped.
fn time<E>(name: Str, cells: Int, work: fn(Int) -> Int fails E) fails E {
  var calls = 0, total = 0
  start = Clock.monotonic()
  while Clock.monotonic() - start < 200ms {
    for call in calls..2 * calls + 1 { total += work(call) }
    calls = 2 * calls + 1
  }

  micros = (Clock.monotonic() - start).float_seconds() * 1e6 / F64(calls)
  each_call = micros.to_fixed(2).pad_start(12)
  each_cell = (micros * 1e3 / F64(cells)).to_fixed(2).pad_start(8)
  Console.print("{name.pad_end(26)}{each_call} us{each_cell} ns/cell  ({total / calls})")
}

fn count_runs(before: Screen, after: Screen) -> Int {
  var count = 0
  cellgrid.each_change(before, after, _ => { count += 1 })
  count
}

// Each is ten columns wide.
const samples: List<(Text, Text)> = [
  ("ASCII", "plain text"),
  ("Cyrillic", "мир и труд"),
  ("boxes", "├────┼───┤"),
  ("Japanese", "日本語です"),
  ("clusters", "cafe\u{301} 🇫🇷 👍🏽"),
]

data Usage {}

Usage is Shown {
  fn text(self) -> LogLine { "usage: bench [WIDTH HEIGHT]" }
}

fn main() {
  (width, height) = match Env.args().map(argument => argument.to_int()) {
    [] => (200, 60)
    [some(columns), some(rows)] => (columns, rows)
    else => fail Usage {}
  }

  blank = Screen.new(width, height)
  cells = width * height
  for (name, sample) in samples {
    text = sample.repeat(cells / 10)
    var screen = copy blank
    time("{name}: write", cells, _ => {
      screen.clear()
      screen.write(text)
      screen.cursor.row
    })

    var other = copy screen
    time("{name}: diff, same", cells, _ => count_runs(other, screen))
    time("{name}: diff, blank", cells, _ => count_runs(blank, screen))
    time("{name}: resize", cells, call => other.resize(max(width - 1 + call % 2, 2), height + 1))
  }

  var screen = copy blank
  area = Rect { column: 0, row: 0, width, height }
  time("restyle", cells, call => {
    screen.restyle(area, Style { bold: call % 2 == 0 }, Mask { bold: true })
    Int(screen.character_at(0, 0)?.style == Style {})
  })

  time("scroll", cells, _ => {
    screen.scroll(1)
    Int(screen.wraps(0))
  })
}
