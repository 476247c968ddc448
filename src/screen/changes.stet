// The search for the runs in which two frames differ, and the terms for the claims about it.

part of cellgrid

// Finds the first run at or after `search`, and moves `search` past it.
fn next_run(before: Screen, after: Screen, edit search: Position) -> Run? {
  from after
  proved require after.can_resume_at(search)
  claim never allocates
  claim after.can_resume_at(search)
  claim result is none or is_passed(old search.column, old search.row, search)
  claim if result is some(run) { after.is_source_of(run) } else { search.row >= after.height }
  claim if result is some(run) { has_a_change(run, before, after) }
  claim if result is some(run) {
    search.row == run.row and search.column == run.end
      or search.row == run.row + 1 and search.column == 0 and run.end == after.width
  }

  claim every row in 0..after.height {
    every column in 0..after.width {
      if is_passed(column, row, search) and not is_passed(column, row, old search) {
        before.agrees_at(after, column, row)
          or result is some(run) and runs.covers(run, column, row)
      }
    }
  }

  while search.row < after.height {
    invariant every y in 0..after.height {
      every x in 0..after.width {
        if is_passed(x, y, search) and not is_passed(x, y, old search) {
          before.agrees_at(after, x, y)
        }
      }
    }

    Position { column, row } = search
    line = after.ring[after.slot(row)]
    search = Position { column: 0, row: row + 1 }
    if not before.has_size(after.width, after.height) { return after.row(row) }
    if runs.next_in_row(before.ring[before.slot(row)], line, row, column) is some(run) {
      search = Position { column: run.end, row }
      return run
    }
  }

  none
}

spec fn Screen.can_resume_at(self, search: Position) -> Bool {
  search.column == 0 or search.row < @height and @line(search.row).is_boundary(search.column)
}

spec fn is_passed(column: Int, row: Int, search: Position) -> Bool {
  row < search.row or row == search.row and column < search.column
}

// A claim can't name the calls of a closure, so it names these.
inline fn visit_run<E>(run: Run, visit: fn(Run) fails E) fails E { visit(run) }

spec fn has_visited_changes(before: Screen, after: Screen, search: Position) -> Bool {
  every row in 0..after.height {
    every column in 0..after.width {
      not is_passed(column, row, search)
        or before.agrees_at(after, column, row)
        or any visit_run(run, _) returned _ { runs.covers(run, column, row) }
    }
  }
}

spec fn Screen.is_source_of(self, run: Run) -> Bool {
  run.row < @height and runs.is_from(run, @ring[@slot(run.row)])
}

spec fn has_a_change(run: Run, before: Screen, after: Screen) -> Bool {
  any column in run.start..run.end { not before.agrees_at(after, column, run.row) }
}

// Each cell that the search has passed is either unchanged or in a run.
spec fn covers_changes(found: [Run], before: Screen, after: Screen, search: Position) -> Bool {
  every row in 0..after.height {
    every column in 0..after.width {
      if is_passed(column, row, search) {
        before.agrees_at(after, column, row) or is_in_a_run(found, found.size, column, row)
      }
    }
  }
}

spec fn is_in_a_run(found: [Run], count: Int, column: Int, row: Int) -> Bool {
  any i in 0..min(count, found.size) { runs.covers(found[i], column, row) }
}

// The cells in the first `count` runs are up to date, and so are those that already were.
spec fn Screen.is_repaint_of(self, before: Screen, patch: Patch, count: Int) -> Bool {
  every row in 0..@height {
    every column in 0..@width {
      was_right = not patch.is_resize and before.agrees_at(patch.after, column, row)
      if was_right or is_in_a_run(patch.runs, count, column, row) {
        @agrees_at(patch.after, column, row)
      }
    }
  }
}
