import cellgrid { Screen }

pub fn written(width: Int, height: Int, text: Str) -> Screen {
  var screen = Screen.new(width, height)
  screen.write(text)
  screen
}

// Shows each row, and after it a > if it wraps or a | if it doesn't.
pub fn picture(screen: Screen) -> Text {
  var out = ""
  for row in 0..screen.height {
    out.add("{screen.row(row).text()}{if screen.wraps(row) { ">" } else { "|" }}")
  }

  out
}

// Generated texts are made of these. The plain words are the first six, each of which is one
// character or a line feed.
const words: List<Text> = [
  "a",
  " ",
  "\n",
  "日",
  "e\u{301}",
  "🇫🇷",
  "bc",
  "defghijkl",
  "क्षि",
  "\t",
  "\r",
  "\u{200b}",
]

pub type Word = Int where 0 <= it < 12
pub type PlainWord = Word where it < 6

pub fn text_of(picks: [Word]) -> Text { picks.map(word => words[word]).join("") }
