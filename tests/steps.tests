// Takes generated steps on a screen and on the model, and checks every rule after each.

import cellgrid { Character, Mask, Position, Rect, Screen, Style, diff, each_change }
import random
import ./model { Letter, Model }

table Token       | text: Str      | width: Int {
  letter          | "a"            | 1
  space           | " "            | 1
  box             | "─"            | 1
  sun             | "日"           | 2
  book            | "本"           | 2
  acute           | "e\u{301}"     | 1
  grave           | "e\u{300}"     | 1
  flag            | "🇫🇷"           | 2
  astronaut       | "👩\u{200d}🚀" | 2
  line_feed       | "\n"           | 0
  carriage_return | "\r"           | 0
  tab             | "\t"           | 0
}

// There are few styles and the screen is small, so that steps often overlap or change nothing.
const styles = [
  Style {},
  Style { foreground: :indexed(1), bold: true },
  Style { background: :rgb15(1, 2, 31), strike: true },
]

fn draw_area(edit rng: random.Rng, screen: Screen) -> Rect {
  Rect {
    column: rng.below(screen.width + 2) - 2,
    row: rng.below(screen.height + 1) - 1,
    width: rng.below(screen.width + 4),
    height: rng.below(4),
  }
}

fn draw_letters(edit rng: random.Rng, style: Style) -> List<Letter> {
  List.filled_by(rng.below(12), _ => {
    token = Token.all[rng.below(Token.all.size)]
    Letter { text: token.text, width: token.width, style }
  })
}

fn joined(letters: [Letter]) -> Text { letters.map(letter => letter.text).join("") }

type Step = write | write_elsewhere | write_in | move | restyle | erase | scroll | resize

fn take_step(step: Step, edit rng: random.Rng, edit screen: Screen, edit model: Model) {
  style = styles[rng.below(styles.size)]
  letters = draw_letters(edit rng, style)
  area = draw_area(edit rng, screen)
  match step {
    :write => {
      screen.write(joined(letters), style)
      for letter in letters { model.write(letter) }
    }
    :write_elsewhere => for part in [Step.move, :write] {
      take_step(part, edit rng, edit screen, edit model)
    }
    :write_in => {
      expect screen.write_in(area, joined(letters), style) == joined(model.write_in(area, letters))
    }
    :move => {
      (model.column, model.row) = (rng.below(screen.width + 1), rng.below(screen.height))
      screen.move_to(model.column, model.row)
    }
    :restyle => {
      mask = [Mask.all(), Mask { bold: true }, Mask { background: true }][rng.below(3)]
      screen.restyle(area, style, mask)
      model.restyle(area, style, mask)
    }
    :erase => {
      screen.erase(area, style)
      model.erase(area, style)
    }
    :scroll => {
      top = rng.below(2)
      (bottom, count) = (max(top, screen.height - rng.below(2)), rng.below(7) - 3)
      screen.scroll_rows(top, bottom, count, style)
      model.scroll(top, bottom, count, style)
    }
    :resize => {
      (width, height) = ([2, 3, 4, 5, 9, 19][rng.below(6)], 1 + rng.below(6))
      expect screen.resize(width, height) == model.resize(width, height)
    }
  }
}

fn expect_same(screen: Screen, model: Model) {
  expect screen.has_size(model.width, model.lines.size)
  expect screen.cursor == Position { column: model.column, row: model.row }
  for row, line in model.lines {
    expect screen.wraps(row) == line.wraps
    for (column, Letter { text, width, style, .. }) in line.placed() {
      for half in 0..width {
        expect screen.character_at(column + half, row) == Character { text, style, column, width }
      }
    }
  }
}

// Returns the row, start and end of each longest stretch of letters that changed.
fn expected_runs(before: Model, after: Model) -> List<(Int, Int, Int)> {
  is_resize = before.width != after.width or before.lines.size != after.lines.size
  var runs = List<(Int, Int, Int)>()
  for row, line in after.lines {
    earlier = if is_resize { [] } else { before.lines[row].placed() }
    for (start, letter) in line.placed() {
      end = start + letter.width
      if earlier.has((start, letter))
          and (end < after.width or line.wraps == before.lines[row].wraps) {
        continue
      }

      if edit runs.last() is some(last) and last.0 == row and last.2 == start {
        last.2 = end
      } else {
        runs.push((row, start, end))
      }
    }
  }

  runs
}

// Each inner list is what's drawn between two frames.
fn play(frames: [List<Step>], edit rng: random.Rng) {
  var screen = Screen.new(5, 4), shown = Screen.new(5, 4), model = Model.new(5, 4)
  for steps in frames {
    earlier = copy model
    for step in steps {
      take_step(step, edit rng, edit screen, edit model)
      expect_same(screen, model)
    }

    var runs = List<(Int, Int, Int)>()
    each_change(shown, screen, run => runs.push((run.row, run.start, run.end)))
    expect runs == expected_runs(earlier, model)
    patch = diff(shown, screen)
    expect patch.runs.size == runs.size
    shown.apply(patch)
    expect_same(shown, model)
  }
}

test "a screen and its patched copy agree with the model" (frames: List<List<Step>>, seed: u32) {
  var rng = random.new(seed)
  play(frames, edit rng)
}

test "they still agree after a long session" {
  set_time_limit(120s)
  var rng = random.new(1)
  frames =
    List.filled_by(2000, _ => List.filled_by(rng.below(4), _ => Step.all[rng.below(Step.all.size)]))
  play(frames, edit rng)
}
