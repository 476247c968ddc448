#!/bin/sh
# A program that writes with constants is left with no guard that could panic. It would get one from
# any index or `require` in the package's inline functions.
set -eu

package=$(pwd)
work=$(mktemp -d)
trap 'rm -rf "$work"' EXIT

stet new "$work/app" tool empty
cd "$work/app"
rm -f src/*.tests
stet add "$package" local/cellgrid
cat > src/main.stet <<'END'
import local/cellgrid { Rect, Screen }

fn main() {
  var screen = Screen.new(8, 3)
  screen.write("Hello")
  Console.print(screen.write_in(Rect { column: 0, row: 1, width: 4, height: 1 }, "world"))
}
END

stet check -v 2>&1 | tee "$work/report"
grep -Eq '^Guards +[0-9]+ proved, 0 remain' "$work/report"
