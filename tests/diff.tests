import cellgrid { Screen, Style, diff, each_change }
import ./helpers { picture, written }

// Describes the runs, after checking that they turn `before` into `after`.
fn changes(before: Screen, after: Screen) -> Text {
  var patched = copy before
  patched.apply(diff(patched, after))
  expect picture(patched) == picture(after) and patched == after

  var out = ""
  each_change(before, after, run => out.add("[{run.row}:{run.start}-{run.end} {run.text()}]"))
  out
}

fn between(before: Str, after: Str) -> Text { changes(written(6, 2, before), written(6, 2, after)) }

expect between("abc\nde", "abc\nde") == ""
expect between("abcdef\ng", "aXYdeZ\n") == "[0:1-3 XY][0:5-6 Z][1:0-1  ]"

test "a run holds whole characters" {
  expect between("日本語", "中文語") == "[0:0-4 中文]"
  expect between("日本", " 日") == "[0:0-4  日 ]"
}

test "different clusters with the same word are a change" {
  expect between("e\u{301}", "e\u{300}") == "[0:0-1 e\u{300}]"
}

test "the same cluster with different words is no change" {
  expect between("a\u{300}\re\u{301}", "e\u{301}") == ""
}

test "a change in just where a line ends is reported, since a resize would show it" {
  expect between("abcd日e", "abcd日\ne") == "[0:4-6 日]"
}

test "a change is found in any column of a long row" {
  column = each(0..50)
  before = written(50, 1, "x".repeat(50))
  var after = copy before
  after.move_to(column, 0)
  after.write("x", Style { background: :rgb15(0, 0, 0) })
  expect changes(before, after) == "[0:{column}-{column + 1} x]" and before != after
}

test "a frame of another size is repainted whole" {
  expect changes(written(2, 2, "ab"), written(3, 2, "ab")) == "[0:0-3 ab ][1:0-3    ]"
  expect changes(written(2, 2, "ab"), written(2, 1, "ab")) == "[0:0-2 ab]"
}

test "a run splits into spans of one style" {
  bold = Style { bold: true }
  var after = written(8, 1, "ab"), spans = List<(Int, Text, Style)>()
  after.write("日c", bold)
  after.write("d")
  for run in diff(Screen.new(8, 1), after).runs {
    run.each_span((span, style) => spans.push((span.start, span.text(), style)))
  }

  expect spans == [(0, "ab", Style {}), (2, "日c", bold), (5, "d", Style {})]
}

data Closed {}

test "a closure that fails isn't called again, and its caller gets the failure" {
  var after = written(8, 2, "ab"), visited = ""
  after.write("cd ef\ngh", Style { bold: true })
  expect each_change(Screen.new(8, 2), after, run => run.each_span((span, _) => {
    span.add_text(edit visited)
    if visited.size > 0 { fail Closed {} }
  })) fails Closed {}

  expect visited == "ab"
}
