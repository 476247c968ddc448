import cellgrid { Painter, Rect, Screen, diff }
import tasks

// A task that may use no memory is only stopped after some 32 KB. With this many rows, even a byte
// for each is far more than that.
const height = 200_000

test "comparing frames takes no memory for their unchanged rows" {
  set_time_limit(120s)
  changed_rows = each(0, 1, 3)
  before = Screen.new(2, height)
  var after = copy before
  for row in 0..changed_rows {
    after.move_to(0, row * height / 3)
    after.write("x")
  }

  runs = tasks.isolated(limits: tasks.Limits { memory: 0 }, () => diff(before, after).runs.size)
  expect runs == changed_rows
}

// One small list would fit in those 32 KB, so this keeps many patches. Its cap leaves room for the
// patches themselves, but not for a list of even one run in each.
const patch_count = 20_000

test "a patch between equal frames holds no memory" {
  before = Screen.new(4, 2)
  after = copy before
  limits = tasks.Limits { memory: patch_count * 64 }
  kept =
    tasks.isolated(limits: limits, () => List.filled_by(patch_count, _ => diff(before, after)).size)
  expect kept == patch_count
}

type Place = Int where 0 <= it < 3

// Each is done in the last row.
type Change = write_long(Place) | write_short(Place) | erase(Place) | clear | scroll
type Round = List<Change> where it.size <= 5

// A wide row has room for many clusters, and a tall screen has many rows for them to pass through.
table Shape | width: Int | height: Int {
  wide      | 400        | 2
  tall      | 3          | 300
}

fn make(change: Change, long: Str, edit frame: Screen) {
  cell = Rect { column: 0, row: frame.height - 1, width: 1, height: 1 }
  match change {
    :write_long(column) => _ = frame.write_in(Rect { ..cell, column }, long)
    :write_short(column) => _ = frame.write_in(Rect { ..cell, column }, "o\u{308}")
    :erase(column) => frame.erase(Rect { ..cell, column })
    :clear => frame.clear()
    :scroll => {
      frame.erase(Rect { ..cell, width: frame.width })
      frame.scroll(1)
    }
  }
}

test "memory follows the text that the rows hold, however often it changes" (
  round: Round,
  shape: Shape,
) {
  set_time_limit(120s)
  long = "e" + "\u{301}".repeat(2000)

  // The last row holds at most three long clusters. It has five copies, each allowed four times
  // that, and the rest is for the cells and the output.
  limits = tasks.Limits { memory: 5 * 4 * 3 * long.size + 500_000 }
  tasks.isolated(limits: limits, () => {
    var frame = Screen.new(shape.width, shape.height), patched = copy frame
    var painter = Painter.new(), out = ""
    for _ in 0..300 {
      for change in round {
        make(change, long, edit frame)
        patched.apply(diff(patched, frame))
        out.clear()
        painter.paint(frame, edit out)
      }
    }

    expect patched == frame
  })
}
