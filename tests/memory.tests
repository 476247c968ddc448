import cellgrid { Screen, diff }
import tasks

// A task that may use no memory is only stopped after some 32 KB. With this many rows, even a byte
// for each is far more than that.
const height = 200_000

test "comparing frames takes no memory for their unchanged rows" {
  set_time_limit(120s)
  changed_rows = each(0, 1, 3)
  before = Screen.new(2, height)
  var after = copy before
  for row in 0..changed_rows {
    after.move_to(0, row * height / 3)
    after.write("x")
  }

  runs = tasks.isolated(limits: tasks.Limits { memory: 0 }, () => diff(before, after).runs.size)
  expect runs == changed_rows
}
