// Says which names stand for the same line.

import unicode

// Returns what's left of a name without the differences that a reader can't see: invisible and
// unprintable characters, the kind and number of spaces, and how an accent is stored. Two names are
// one line if they have the same key, and a name is blank if its key is empty.
pub fn key(name: Str) -> Text {
  var seen = "", is_after_space = false
  for c in name.chars {
    if is_unreadable(c) { continue }
    if c.is_space() {
      is_after_space = not seen.is_empty()
    } else {
      if is_after_space { seen.push(' ') }
      seen.push_char(c)
      is_after_space = false
    }
  }

  unicode.nfc(seen)
}

// A report prints whatever is unsafe as U+FFFD, so that can't tell two names apart either.
fn is_unreadable(c: Char) -> Bool {
  c.is_unsafe_to_print() or c == '\u{fffd}' or unicode.is_default_ignorable(c)
}
