// A busy full-screen program at 200 by 60. Of each 500 frames, half redraw a dashboard, a quarter
// add log lines and the rest change little or nothing. Then the window is dragged through twenty
// sizes. The first argument is the number of frames.
//
// It prints a digest of what it would have painted, and logs the time of each kind of frame. If a
// second argument names a color setting, such as `full`, the frames go to a painter instead, and it
// prints how many bytes that sends.

import cellgrid { Color, Colors, Mask, Painter, Rect, Screen, Style }
import random { Rng }

const ascii_words: List<Text> = [
  "request", "worker", "cache", "GET", "/api/v2/items", "200", "timeout", "queue", "eth0", "of",
  "connected", "retry", "in", "postgres", "user=4711", "done", "12.5ms", "to", "shard-07", "ok",
]

const accented_words: List<Text> = ["Zürich", "café", "señal", "ошибка", "сервер", "запрос", "узел"]

const wide_words: List<Text> = [
  "接続", "サーバー", "数据库", "완료되었음", "処理中です", "请求超时",
]

const clusters: List<Text> = [
  "🚀",
  "✅",
  "🔥",
  "👍🏽",
  "🇫🇷",
  "⚠\u{fe0f}",
  "👩\u{200d}💻",
  "e\u{301}",
  "o\u{31b}\u{309}",
  "n\u{303}",
]

// By characters, this is about 85% ASCII, 7% accented and Cyrillic, 6% CJK and 2% clusters.
fn word(edit rng: Rng) -> Str {
  from constants

  words = match rng.below(100) {
    0..=61 => ascii_words[..]
    62..=74 => accented_words[..]
    75..=87 => wide_words[..]
    else => clusters[..]
  }

  words[rng.below(words.size)]
}

// Makes text of about so many columns. Its size in bytes is near enough.
fn phrase(edit rng: Rng, columns: Int) -> Text {
  var text = ""
  while text.size < columns * 9 / 8 { text.add("{word(edit rng)} ") }
  text
}

fn colored(edit rng: Rng) -> Style {
  foreground: Color = if rng.below(4) == 0 {
    :rgb15(31, u8(rng.below(32)), 4)
  } else {
    :indexed(u8(rng.below(16)))
  }

  Style { foreground, bold: rng.below(4) == 0 }
}

data Label { area: Rect, text: Text, style: Style }

// A part of the dashboard that goes through the texts in `choices`.
data Gauge { area: Rect, choices: Size, shown: Size, style: Style }

data Dashboard { labels: List<Label> = [], gauges: List<Gauge> = [], choices: List<List<Text>> }

const choice_count = 32

fn line(column: Int, row: Int, width: Size) -> Rect { Rect { column, row, width, height: 1 } }

fn bar(eighths: Int) -> Text {
  "█".repeat(eighths / 8) + ["", "▏", "▎", "▍", "▌", "▋", "▊", "▉"][eighths % 8]
}

fn chart_row(edit rng: Rng) -> Text {
  Text.from_chars(List.filled_by(64, _ => Char.of(u32(0x2800 + rng.below(256))) else ' '))
}

// Six panes: three tables, one of bars, and two charts.
fn Dashboard.new(edit rng: Rng) -> Dashboard {
  var board = Dashboard {
    choices: [
      List.filled_by(choice_count, _ => "{rng.below(1000)}.{rng.below(10)}%".pad_start(7)),
      List.filled_by(choice_count, _ => phrase(edit rng, 10)),
      List.filled_by(choice_count, _ => bar(rng.below(44 * 8))),
      List.filled_by(choice_count, _ => chart_row(edit rng)),
    ],
  }

  border = Style { foreground: :indexed(8) }
  for pane in 0..6 {
    (left, top) = (pane % 3 * 67, pane / 3 * 30)
    board.label(line(left, top, 66), "┌{"─".repeat(64)}┐", border)
    board.label(line(left + 2, top, 30), " {phrase(edit rng, 12)}", Style { bold: true })
    board.label(line(left, top + 29, 66), "└{"─".repeat(64)}┘", border)
    for row in top + 1..top + 29 {
      board.label(line(left, row, 1), "│", border)
      board.label(line(left + 65, row, 1), "│", border)
      if pane < 3 {
        board.label(line(left + 2, row, 24), phrase(edit rng, 14), colored(edit rng))
        board.gauge(line(left + 28, row, 20), 1, edit rng)
        board.gauge(line(left + 52, row, 8), 0, edit rng)
      } else if pane == 3 {
        board.label(line(left + 2, row, 16), phrase(edit rng, 8), Style {})
        board.gauge(line(left + 20, row, 44), 2, edit rng)
      } else if row > top + 16 {
        board.gauge(line(left + 1, row, 64), 3, edit rng)
      }
    }
  }

  board
}

fn Dashboard.label(edit self, area: Rect, take text: Text, style: Style) {
  @labels.push(Label { area, text, style })
}

fn Dashboard.gauge(edit self, area: Rect, choices: Size, edit rng: Rng) {
  @gauges.push(Gauge { area, choices, shown: rng.below(choice_count), style: colored(edit rng) })
}

fn Dashboard.draw(edit self, edit frame: Screen, edit rng: Rng) {
  for _ in 0..@gauges.size / 6 {
    edit gauge = @gauges[rng.below(@gauges.size)]
    gauge.shown = (gauge.shown + 1) % choice_count
  }

  frame.clear()
  for label in @labels { _ = frame.write_in(label.area, label.text, label.style) }
  for gauge in @gauges {
    _ = frame.write_in(gauge.area, @choices[gauge.choices][gauge.shown], gauge.style)
  }
}

data LogEntry { time: Text, level: Text, style: Style, message: Text, columns: Int }

fn LogEntry.new(edit rng: Rng) -> LogEntry {
  columns = 40 + rng.below(261)
  LogEntry {
    time: "12:{rng.below(60).zero_pad(2)}:{rng.below(60).zero_pad(2)} ",
    level: ["INFO  ", "WARN  ", "DEBUG ", "ERROR "][rng.below(4)],
    style: colored(edit rng),
    message: phrase(edit rng, columns - 15),
    columns,
  }
}

fn add_log_lines(edit frame: Screen, entries: [LogEntry], in_band: Bool, edit rng: Rng) {
  for _ in 0..1 + rng.below(5) {
    entry = entries[rng.below(entries.size)]
    if in_band {
      (bottom, rows) = (frame.height - 4, 1 + entry.columns / frame.width)
      frame.scroll_rows(4, bottom, rows)
      frame.move_to(0, bottom - rows)
    } else {
      frame.move_to(0, frame.height - 1)
      frame.write("\n")
    }

    frame.write(entry.time, Style { dim: true })
    frame.write(entry.level, entry.style)
    frame.write(entry.message, Style { foreground: entry.style.foreground })
  }
}

fn change_little(edit frame: Screen, number: Int) {
  match number % 3 {
    0 => {
      frame.move_to(number / 3 % 80, frame.height - 1)
      frame.write("etaoinshrdl"[number % 11..number % 11 + 1])
    }
    1 => {
      frame.restyle(line(1, number / 3 % 28, 64), Style {}, Mask { inverse: true })
      frame.restyle(
        line(1, number / 3 % 28 + 1, 64),
        Style { inverse: true },
        Mask { inverse: true },
      )
    }
    else => {}
  }
}

data Terminal {
  shown: Screen,
  painter: Painter?,
  buffer: Text = "",
  spans: Int = 0,
  cells: Int = 0,
  bytes: Int = 0,
  digest: u64 = 0,
}

fn color_number(color: Color) -> Int {
  match color {
    :default => 0
    :indexed(index) => 1 + Int(index)
    :rgb15(red, green, blue) => Int(red) * 1024 + Int(green) * 32 + Int(blue)
  }
}

fn Terminal.present(edit self, frame: Screen) {
  @buffer.clear()
  if edit @painter is some(painter) {
    painter.paint(frame, edit @buffer)
    @bytes += @buffer.size
    return
  }

  patch = cellgrid.diff(@shown, frame)
  for run in patch.runs {
    @cells += run.end - run.start
    run.each_span((span, style) => {
      span.add_text(edit @buffer)
      look = color_number(style.foreground) + color_number(style.background) + Int(style.bold)
      @digest = (@digest *% 31) +% u64(look + Int(style.inverse) + span.start + @buffer.size)
      @spans += 1
    })
  }

  @digest +%= @buffer.bytes.last_items(8).load_le64_padded()
  @shown.apply(patch)
}

// Runs some frames of one kind, and adds up what they took.
data Tally { frames: Int = 0, spans: Int = 0, cells: Int = 0, bytes: Int = 0, time: Duration = 0s }

fn Tally.play<E>(
  edit self,
  count: Int,
  edit frame: Screen,
  edit terminal: Terminal,
  draw: fn(edit Screen, Int) fails E,
) fails E {
  start = Clock.monotonic()
  for number in 0..count {
    draw(edit frame, number)
    terminal.present(frame)
  }

  @time += Clock.monotonic() - start
  @frames += count
  @spans += replace(edit terminal.spans, 0)
  @cells += replace(edit terminal.cells, 0)
  @bytes += replace(edit terminal.bytes, 0)
}

fn Tally.report(self, name: Str) {
  if @bytes > 0 {
    Console.print("{name}: {@bytes / @frames} bytes a frame")
  } else {
    Console.print("{name}: {@cells / @frames} cells in {@spans / @frames} spans a frame")
  }

  Log.line("{name}: {(@time.float_seconds() * 1e6 / F64(@frames)).to_fixed(1)} us a frame")
}

fn main() {
  frames = Env.args().first()?.to_int() else 50_000
  painter = Env.args().get(1).map(name => {
    Painter.new(Colors.from_name("{name}") else panic("that isn't a color setting"))
  })

  var rng = random.new(1), frame = Screen.new(200, 60)
  var terminal = Terminal { shown: Screen.new(200, 60), painter }, board = Dashboard.new(edit rng)
  entries = List.filled_by(256, _ => LogEntry.new(edit rng))
  var dashboard = Tally {}, logs = Tally {}, little = Tally {}, drag = Tally {}
  for round in 0..max(frames / 250, 2) {
    // The two halves take turns to come last, so that both kinds of screen are dragged.
    for half in 0..2 {
      if (half + round / 2) % 2 == 0 {
        dashboard.play(
          125,
          edit frame,
          edit terminal,
          (edit it, _) => board.draw(edit it, edit rng),
        )
      } else {
        logs.play(62, edit frame, edit terminal, (edit it, _) => {
          add_log_lines(edit it, entries, round % 2 == 0, edit rng)
        })
      }

      little.play(
        31,
        edit frame,
        edit terminal,
        (edit it, number) => change_little(edit it, number),
      )
    }

    if round % 2 == 0 { continue }
    (width, height) = (80 + rng.below(221), 24 + rng.below(67))
    drag.play(20, edit frame, edit terminal, (edit it, number) => {
      away = 10 - (number - 9).abs()
      _ = it.resize(200 + (width - 200) * away / 10, 60 + (height - 60) * away / 10)
    })
  }

  dashboard.report("dashboard")
  logs.report("logs")
  little.report("little")
  drag.report("drag")
  if terminal.painter is none { Console.print("digest {terminal.digest.hex(16)}") }
}
