#!/bin/sh
# Paints frames of one row in a real tmux, and reads back what it shows.
set -eu

if [ "$(tmux -V 2>/dev/null)" != "tmux 3.3a" ]; then
  echo "the pictures here are those of tmux 3.3a" > "$SKIP_FILE"
  exit 0
fi

export LC_ALL=C.UTF-8
mkdir -p tmp
work=$(mktemp -d tmp/tmux.XXXXXX)
run_tmux() { tmux -f /dev/null -S "$work/socket" "$@"; }
trap 'run_tmux kill-server 2>/dev/null || true; rm -rf "$work"' EXIT

cat > "$work/paint.stet" <<'END'
import cellgrid { Painter, Screen }

fn main() {
  var frame = Screen.new(12, 1), painter = Painter.new(), out = ""
  for text in Env.args() {
    frame.clear()
    frame.write("{text}")
    painter.paint(frame, edit out)
  }

  painter.set_title("painted")
  painter.paint(frame, edit out)
  Stdout.write(out)
}
END
stet build "$work/paint.stet" --dev -o "$work/paint"

# Takes what the row should end up showing, and then each frame's text.
expect_to_show() {
  expected=$1
  shift
  "$work/paint" "$@" > "$work/output"
  pane=$(run_tmux new-session -d -P -F '#{pane_id}' -x 12 -y 1 "cat $work/output; sleep 60")
  for _ in $(seq 300); do
    [ "$(run_tmux display-message -p -t "$pane" '#{pane_title}')" = painted ] && break
    sleep 0.1
  done

  shown=$(run_tmux capture-pane -p -t "$pane")
  if [ "$shown" != "$expected" ]; then
    echo "after '$*', tmux shows '$shown' and not '$expected'"
    exit 1
  fi
}

for cluster in 🇯🇵 कि น้ำ; do
  expect_to_show "${cluster}日本" " 日本" "${cluster}日本"
done
expect_to_show 🇫🇷é a日 🇫🇷é

expect_to_show "☰  Menu 2" abcdefghi "☰ Menu 1" "☰ Menu 2"
expect_to_show "   Menu 2" abcdefghi "🫩 Menu 1" "🫩 Menu 2"

expect_to_show "👍 cd" "ab cd" "👍🏽 cd"
expect_to_show "ab cd" "ab cd" "👍🏽 cd" "ab cd"
expect_to_show "ok" ok 👍🏽 ok
expect_to_show "☝  x" abcdef ☝🏽 "☝🏽 x"
