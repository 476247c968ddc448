// The plain way to split text into letters, which asks Unicode about every one of them, and texts
// to try the package's shortcuts on.

import cellgrid { Style }
import random
import unicode
import ./model { Letter }

// Returns each letter with the text that it came from. An invisible one has no text of its own.
pub fn split(text: Str, style: Style) -> List<(Text, Letter)> {
  var parts = List<(Text, Letter)>()
  for cluster in unicode.graphemes(text) {
    is_whole = cluster != "\r\n" and unicode.display_width(cluster) <= 2
    for part in if is_whole { [copy cluster] } else { join_emoji(cut_up(cluster)) } {
      (shown, width) = shown_as(part)
      parts.push((copy part, Letter { text: shown, width, style }))
    }
  }

  parts
}

// Cuts before each character that has a width, apart from the first.
fn cut_up(cluster: Str) -> List<Text> {
  if cluster == "\r\n" { return ["\r", "\n"] }
  var parts: List<Text> = [""]
  for char in cluster.chars {
    has_width = parts[parts.size - 1].chars.any(earlier => unicode.char_width(earlier) > 0)
    if has_width and unicode.char_width(char) > 0 { parts.push("") }
    parts[parts.size - 1].push_char(char)
  }

  parts
}

const emoji_ranges: List<Int> = unicode.property_ranges("Emoji") else panic("no such property")

fn is_emoji(part: Str) -> Bool {
  code = Int(part.char_list()[0])
  emoji_ranges.chunks(2).any(range => range[0] <= code <= range[1])
}

// Undoes the cuts that were inside an emoji.
fn join_emoji(parts: [Text]) -> List<Text> {
  var joined = List<Text>()
  for part in parts {
    if edit joined.last() is some(last)
        and is_emoji(last)
        and is_emoji(part)
        and unicode.display_width(last + part) <= 2 {
      last.add(part)
    } else {
      joined.push(part)
    }
  }

  joined
}

fn shown_as(part: Str) -> (Text, Int) {
  width = unicode.display_width(part)
  if part is "\t" | "\n" | "\r" { return (part, 0) }
  if width == 0 and part.chars.all(unicode.is_default_ignorable) { return ("", 0) }
  if part.chars.any(char => char.is_unsafe_to_print()) { return ("\u{fffd}", 1) }
  if width == 0 { return ("\u{a0}{part}", 1) }
  if unicode.display_width("❤{part}") != 1 + width { return ("\u{200b}{part}", width) }
  if joins("🚀{part}", "🚀") or joins(part, "🇫") { return ("{part}\u{200b}", width) }
  (part, width)
}

fn joins(left: Str, right: Str) -> Bool {
  unicode.grapheme_count(left + right) == unicode.grapheme_count(left)
}

// Characters that are common, that join others, or that lie just outside a shortcut's range.
const alphabets: List<Text> = [
  "ab ~#1",
  "a ",
  "é\u{a0}\u{ad}\u{2ff}яѐ\u{482}",
  "─│█▿",
  "\u{2800}⣿─",
  "─⣿◀◽\u{24ff}\u{27ff}\u{2900}→…",
  "日本あ가각\u{d7a3}、Ａ",
  "🚀✅👍👩❤⚠☝\u{20000}",
  "\u{300}\u{34f}\u{36f}\u{483}\u{20e3}\u{3099}",
  "\u{fe0f}\u{fe0e}\u{200d}🏽",
  "🇫🇷",
  "\u{d4e}\u{d15}\u{600}❤\u{fe0f}",
  "👩\u{200d}",
  "क्षि\u{600}\u{1100}\u{1161}\u{11a8}",
  "\t\n\r\u{0}\u{1b}\u{1f}\u{7f}\u{9b}\u{200b}\u{202e}\u{2028}",
]

// Makes a few stretches, each from one alphabet. Only the common ones come in long stretches.
pub fn any_text(edit rng: random.Rng) -> Text {
  var text = ""
  for _ in 0..rng.below(8) {
    which = rng.below(alphabets.size)
    chars = alphabets[which].char_list()
    for _ in 0..=rng.below(if which < 7 and rng.below(2) == 0 { 40 } else { 3 }) {
      text.push_char(chars[rng.below(chars.size)])
    }
  }

  text
}
