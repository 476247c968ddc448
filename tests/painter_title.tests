import cellgrid { Colors, Painter, Screen }
import ./helpers { written }
import ./session { Session, showing }

fn command(title: Str) -> Text { "\u{1b}]2;{title}\u{1b}\\" }

// Two painters that get the same frames and calls, except that `plain` is never given a title.
data Pair { titled: Session, plain: Painter }

fn Pair.new(frame: Screen, colors: Colors = :full) -> Pair {
  Pair { titled: Session.new(frame, :default_background, colors), plain: Painter.new(colors) }
}

fn Pair.set_title(edit self, title: Str) { @titled.painter.set_title(title) }

fn Pair.forget(edit self, frame: Screen) {
  @titled.spoil(frame)
  @titled.painter.forget()
  @plain.forget()
}

// Returns what's sent before the plain output, which has to be all the rest.
fn Pair.paint(edit self, frame: Screen, hide_cursor: Bool = false) -> Text {
  var plain = ""
  @plain.paint(frame, edit plain, hide_cursor)
  sent = @titled.paint(frame, hide_cursor)
  sent.strip_suffix(plain) else panic("a title changed the rest of the output")
}

test "the latest title is sent once, and again after forgetting but not after a resize" {
  var frame = written(6, 2, "ab")
  var pair = Pair.new(frame)
  pair.set_title("notes.txt")
  expect pair.paint(frame) == command("notes.txt")
  expect pair.titled.paint(frame) == ""

  pair.set_title("notes.txt")
  expect pair.titled.paint(frame) == ""
  pair.set_title("a")
  pair.set_title("notes.txt")
  expect pair.titled.paint(frame) == ""
  pair.set_title("a")
  pair.set_title("b; c")
  expect pair.titled.paint(frame) == command("b; c")

  frame.write("c")
  pair.set_title("draft *")
  expect pair.paint(frame) == command("draft *")
  frame.write("d")
  expect pair.paint(frame) == ""

  _ = frame.resize(8, 3)
  pair.titled.spoil(frame)
  expect pair.paint(frame) == ""
  pair.forget(frame)
  expect pair.paint(frame) == command("draft *")
}

test "an empty title is sent like any other" {
  frame = Screen.new(2, 1)
  var pair = Pair.new(frame)
  pair.set_title("")
  expect pair.paint(frame).bytes == [0x1b, 0x5d, 0x32, 0x3b, 0x1b, 0x5c]
  pair.set_title("x")
  expect pair.titled.paint(frame) == command("x")
  pair.set_title("")
  expect pair.titled.paint(frame) == command("")
}

test "a painter that was never given a title sends none, even after forgetting" {
  frame = Screen.new(2, 1)
  var session = showing(frame)
  session.painter.forget()
  session.paint(frame)
  expect session.terminal.title is none
}

// Returns the command that a new painter sends for a title.
fn sent_for(title: Str, colors: Colors = :full) -> Text {
  frame = Screen.new(2, 1)
  var pair = Pair.new(frame, colors)
  pair.set_title(title)
  pair.paint(frame)
}

test "a title is sent whole, in each color setting" {
  title = each("日本語 - café 🇫🇷", "\u{301}👩\u{200d}🚀\u{200b}❤\u{fe0f}🇫", " a\\b ")
  expect sent_for(title, each(Colors.all)) == command(title)
}

test "a title can't end its command, or start another" {
  (title, sent) = each(
    ("a\u{1b}\\\u{1b}[2J", "a�\\�[2J"),
    ("a\u{7}\u{1b}]52;c;eA==\u{7}", "a��]52;c;eA==�"),
    ("a\u{9c}\u{9b}2J", "a��2J"),
    ("a\u{18}b\u{1a}c\u{1b}", "a�b�c�"),
    ("one\r\n\ttwo", "one���two"),
    ("photo\u{202e}gpj.exe", "photogpj.exe"),
  )

  expect sent_for(title) == command(sent)
}

test "each character of a title is sent as given, unless it's one that a screen never holds" {
  set_time_limit(120s)
  frame = Screen.new(2, 1)
  var painter = Painter.new(), out = ""
  painter.paint(frame, edit out)
  for code in 0..=0x10ffff {
    char = Char.of(u32(code)) else continue
    sent = match code {
      0..=0x1f | 0x7f..=0x9f | 0x2028 | 0x2029 | 0x10fe80..=0x10feff => "\u{fffd}"
      0x61c | 0x200e | 0x200f | 0x202a..=0x202e | 0x2066..=0x2069 => ""
      else => "{char}"
    }

    out.clear()
    painter.set_title("{code}{char}.")
    painter.paint(frame, edit out)
    expect out == command("{code}{sent}.")
  }
}

test "a title that would send the same bytes isn't sent again" {
  frame = Screen.new(2, 1)
  var pair = Pair.new(frame)
  pair.set_title("a\u{7}")
  expect pair.paint(frame) == command("a\u{fffd}")
  pair.set_title(each("a\u{7}", "a\u{1b}", "a\u{fffd}\u{200e}"))
  expect pair.titled.paint(frame) == ""
}

type Name = blank | notes | draft
type Call = set_title(Name) | write | resize | forget | paint(Bool)

test "a title is sent just when the window lacks it" (calls: List<Call>, colors: Colors) {
  var frame = Screen.new(6, 2)
  var pair = Pair.new(frame, colors), latest: Text? = none, in_window: Text? = none
  for call in calls {
    match call {
      :set_title(name) => {
        title = if name == :blank { "" } else { name.name }
        pair.set_title(title)
        latest = title
      }
      :write => frame.write("ab日")
      :resize => {
        _ = frame.resize(frame.width + 1, 2)
        pair.titled.spoil(frame)
      }
      :forget => {
        pair.forget(frame)
        in_window = none
      }
      :paint(hide_cursor) => {
        expected = if latest is some(title) and latest != in_window { command(title) } else { "" }
        expect pair.paint(frame, hide_cursor) == expected
        in_window = latest
      }
    }
  }
}
