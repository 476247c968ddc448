// Draws a cluster of 100 KB over and over, as a program might if a message from outside held one.

import cellgrid { Painter, Rect, Screen, diff }
import tasks

fn draw(edit frame: Screen, column: Int, row: Int, text: Str) {
  _ = frame.write_in(Rect { column, row, width: 20, height: 1 }, text)
}

fn paint_it_in_each_row(cluster: Str) {
  var frame = Screen.new(200, 60), painter = Painter.new(), out = ""
  for n in 0..6000 {
    frame.clear()
    draw(edit frame, 0, n % 60, cluster)
    out.clear()
    painter.paint(frame, edit out)
    if n == 0 and not out.contains(cluster) { panic("the cluster isn't painted whole") }
  }
}

fn patch_it_into_each_row(cluster: Str) {
  var frame = Screen.new(200, 60), shown = Screen.new(200, 60)
  for n in 0..6000 {
    frame.clear()
    draw(edit frame, 0, n % 60, cluster)
    shown.apply(diff(shown, frame))
  }

  if shown.character_at(0, 59)?.text != cluster { panic("the cluster isn't patched whole") }
}

fn write_it_over_itself(cluster: Str) {
  var frame = Screen.new(200, 60)
  for n in 0..60_000 { draw(edit frame, 0, n % 60, cluster) }
  if frame.character_at(0, 0)?.text != cluster { panic("the cluster isn't kept whole") }
}

fn paint_it_beside_a_counter(cluster: Str) {
  var frame = Screen.new(200, 60), painter = Painter.new(), out = ""
  for n in 0..12_000 {
    frame.clear()
    draw(edit frame, 0, n / 200 % 60, cluster)
    draw(edit frame, 5, n / 200 % 60, "{n}")
    out.clear()
    painter.paint(frame, edit out)
  }
}

fn main() {
  cluster = "e" + "\u{301}".repeat(50_000)
  limits = tasks.Limits { memory: 100_000_000 }
  tasks.isolated(limits: limits, () => paint_it_in_each_row(cluster))
  tasks.isolated(limits: limits, () => patch_it_into_each_row(cluster))
  tasks.isolated(limits: limits, () => write_it_over_itself(cluster))
  tasks.isolated(limits: limits, () => paint_it_beside_a_counter(cluster))
}
