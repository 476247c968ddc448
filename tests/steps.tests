// Takes generated steps on a screen and on the model, and checks every rule after each.

import cellgrid { Character, Mask, Position, Rect, Run, Screen, Style, diff, each_change }
import random
import unicode
import ./model { Letter, Model }
import ./splitting { any_text, split }

table Token       | text: Str      | width: Int {
  letter          | "a"            | 1
  space           | " "            | 1
  box             | "─"            | 1
  sun             | "日"           | 2
  book            | "本"           | 2
  acute           | "e\u{301}"     | 1
  grave           | "e\u{300}"     | 1
  flag            | "🇫🇷"           | 2
  astronaut       | "👩\u{200d}🚀" | 2
  line_feed       | "\n"           | 0
  carriage_return | "\r"           | 0
  tab             | "\t"           | 0
}

// There are few styles and the screen is small, so that steps often overlap or change nothing.
const styles = [
  Style {},
  Style { foreground: :indexed(1), bold: true },
  Style { background: :rgb15(1, 2, 31), strike: true },
]

fn draw_area(edit rng: random.Rng, screen: Screen) -> Rect {
  Rect {
    column: rng.below(screen.width + 2) - 2,
    row: rng.below(screen.height + 1) - 1,
    width: rng.below(screen.width + 4),
    height: rng.below(4),
  }
}

// A `large` screen has rows and texts that are long enough for the vector code.
pub table Scale | widths: List<Int> {
  small         | [5, 2, 3, 4, 9, 19]
  large         | [70, 8, 17, 63, 64, 65, 131]
}

// Returns each letter with the text that it's written as.
fn draw_letters(edit rng: random.Rng, scale: Scale, style: Style) -> List<(Text, Letter)> {
  if scale == :large { return split(any_text(edit rng), style) }
  List.filled_by(rng.below(12), _ => {
    token = Token.all[rng.below(Token.all.size)]
    (copy token.text, Letter { text: token.text, width: token.width, style })
  })
}

fn joined(parts: [(Text, Letter)]) -> Text { parts.map(part => part.0).join("") }

pub type Step = write | write_elsewhere | write_in | move | restyle | erase | scroll | resize

pub fn take_step(
  step: Step,
  scale: Scale,
  edit rng: random.Rng,
  edit screen: Screen,
  edit model: Model,
) {
  style = styles[rng.below(styles.size)]
  parts = draw_letters(edit rng, scale, style)
  letters = parts.map(part => part.1)
  area = draw_area(edit rng, screen)
  match step {
    :write => {
      screen.write(joined(parts), style)
      for letter in letters { model.write(letter) }
    }
    :write_elsewhere => for part in [Step.move, :write] {
      take_step(part, scale, edit rng, edit screen, edit model)
    }
    :write_in => {
      left_over = parts.last_items(model.write_in(area, letters).size)
      expect screen.write_in(area, joined(parts), style) == joined(left_over)
    }
    :move => {
      (model.column, model.row) = (rng.below(screen.width + 1), rng.below(screen.height))
      screen.move_to(model.column, model.row)
    }
    :restyle => {
      mask = [Mask.all(), Mask { bold: true }, Mask { background: true }][rng.below(3)]
      screen.restyle(area, style, mask)
      model.restyle(area, style, mask)
    }
    :erase => {
      screen.erase(area, style)
      model.erase(area, style)
    }
    :scroll => {
      top = rng.below(2)
      (bottom, count) = (max(top, screen.height - rng.below(2)), rng.below(7) - 3)
      screen.scroll_rows(top, bottom, count, style)
      model.scroll(top, bottom, count, style)
    }
    :resize => {
      (width, height) = (scale.widths[rng.below(scale.widths.size)], 1 + rng.below(6))
      expect screen.resize(width, height) == model.resize(width, height)
    }
  }
}

fn expect_same(screen: Screen, model: Model) {
  expect screen.has_size(model.width, model.lines.size)
  expect screen.cursor == Position { column: model.column, row: model.row }
  for row, line in model.lines {
    expect screen.wraps(row) == line.wraps
    for (column, Letter { text, width, style, .. }) in line.placed() {
      for half in 0..width {
        expect screen.character_at(column + half, row) == Character { text, style, column, width }
      }
    }
  }
}

// Returns the row, start and end of each longest stretch of letters that changed.
fn expected_runs(before: Model, after: Model) -> List<(Int, Int, Int)> {
  is_resize = before.width != after.width or before.lines.size != after.lines.size
  var runs = List<(Int, Int, Int)>()
  for row, line in after.lines {
    earlier = if is_resize { [] } else { before.lines[row].placed() }
    for (start, letter) in line.placed() {
      end = start + letter.width
      if earlier.has((start, letter))
          and (end < after.width or line.wraps == before.lines[row].wraps) {
        continue
      }

      if edit runs.last() is some(last) and last.0 == row and last.2 == start {
        last.2 = end
      } else {
        runs.push((row, start, end))
      }
    }
  }

  runs
}

data Span { start: Int, end: Int, text: Text, style: Style }

fn spans_of(run: Run) -> List<Span> {
  var spans = List<Span>()
  run.each_span((span, style) => {
    expect unicode.display_width(span.text()) == span.end - span.start
    spans.push(Span { start: span.start, end: span.end, text: span.text(), style })
  })

  spans
}

fn expected_spans(model: Model, run: Run) -> List<Span> {
  var spans = List<Span>()
  for (start, Letter { text, width, style, .. }) in model.lines[run.row].placed() {
    if not (run.start <= start < run.end) { continue }
    if edit spans.last() is some(last) and last.style == style {
      last.end += width
      last.text.add(text)
    } else {
      spans.push(Span { start, end: start + width, text, style })
    }
  }

  spans
}

// Each inner list is what's drawn between two frames.
fn play(frames: [List<Step>], scale: Scale, edit rng: random.Rng) {
  width = scale.widths[0]
  var screen = Screen.new(width, 4), shown = Screen.new(width, 4), model = Model.new(width, 4)
  for steps in frames {
    earlier = copy model
    for step in steps {
      take_step(step, scale, edit rng, edit screen, edit model)
      expect_same(screen, model)
    }

    var runs = List<(Int, Int, Int)>()
    each_change(shown, screen, run => runs.push((run.row, run.start, run.end)))
    expect runs == expected_runs(earlier, model)
    patch = diff(shown, screen)
    expect patch.runs.map(run => (Int(run.row), Int(run.start), Int(run.end))) == runs
    for run in patch.runs { expect spans_of(run) == expected_spans(model, run) }
    expect (shown == screen) == (earlier == model)
    shown.apply(patch)
    expect_same(shown, model)
  }
}

test "a screen and its patched copy agree with the model" (frames: List<List<Step>>, seed: u32) {
  var rng = random.new(seed)
  play(frames, :small, edit rng)
}

pub fn draw_frames(count: Size, edit rng: random.Rng) -> List<List<Step>> {
  List.filled_by(count, _ => List.filled_by(rng.below(4), _ => Step.all[rng.below(Step.all.size)]))
}

fn play_session(frame_count: Size, scale: Scale, seed: u32) {
  var rng = random.new(seed)
  play(draw_frames(frame_count, edit rng), scale, edit rng)
}

test "they still agree after a long session" {
  set_time_limit(120s)
  play_session(2000, :small, 1)
}

test "they agree on long rows, with text of every kind" (seed: u32) {
  set_time_limit(120s)
  play_session(3, :large, seed)
}

test "they agree after a long session on long rows" {
  set_time_limit(120s)
  play_session(150, :large, 1)
}
