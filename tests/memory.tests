import cellgrid { Screen, diff }
import tasks

// A task that may use no memory is only stopped after some 32 KB. With this many rows, even a byte
// for each is far more than that.
const height = 200_000

test "comparing frames takes no memory for their unchanged rows" {
  set_time_limit(120s)
  changed_rows = each(0, 1, 3)
  before = Screen.new(2, height)
  var after = copy before
  for row in 0..changed_rows {
    after.move_to(0, row * height / 3)
    after.write("x")
  }

  runs = tasks.isolated(limits: tasks.Limits { memory: 0 }, () => diff(before, after).runs.size)
  expect runs == changed_rows
}

// One small list would fit in those 32 KB, so this keeps many patches. Its cap leaves room for the
// patches themselves, but not for a list of even one run in each.
const patch_count = 20_000

test "a patch between equal frames holds no memory" {
  before = Screen.new(4, 2)
  after = copy before
  limits = tasks.Limits { memory: patch_count * 64 }
  kept =
    tasks.isolated(limits: limits, () => List.filled_by(patch_count, _ => diff(before, after)).size)
  expect kept == patch_count
}
