// A window's title, as it's sent. It often comes from outside, as a file's name or a subject does.

import unicode
import ./pieces { replacement }
import ./safety { is_safe_text }

pub type Title { pub readonly text: Text }
  claim is_safe_text(@text)

pub fn Title.new() -> Title { Title { text: "" } }

// A control character could end the title's command and start another. So unsafe characters are
// replaced or left out, as they are on a screen. This reuses the old title's memory.
pub fn Title.set(edit self, given: Str) {
  claim if not given.chars.any(char => char.is_unsafe_to_print()) { @text == given }

  @text.clear()
  for char in given.chars {
    invariant is_safe_text(@text)
    invariant if not given.chars.any(other => other.is_unsafe_to_print()) {
      @text.bytes + _rest.bytes == given.bytes
    }

    if not char.is_unsafe_to_print() {
      @text.push_char(char)
    } else if not unicode.is_default_ignorable(char) {
      @text.push_char(replacement)
    }
  }
}
