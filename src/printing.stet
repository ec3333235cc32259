// What a script's words print as. An update's text passes through `plain_text` as it's read, and
// every line of output through `safe_line` as it's printed.
import printf

const direction_marks: List<Text> = ["\u{61c}", "\u{200e}", "\u{200f}"]

// Turns each tab into a space, and leaves out direction marks. Pasted text often has those, which
// `safe_line` would spoil. This can't wait until then, since the report's tables have their own way
// with both, and would differ from the trace.
pub fn plain_text(text: Str) -> Text {
  var plain = text.replace("\t", " ")
  for mark in direction_marks {
    if plain.contains(mark) { plain = plain.replace(mark, "") }
  }

  plain
}

// Puts U+FFFD in place of any character that's unsafe for a terminal, and that `plain_text` left.
pub fn safe_line(line: Str) -> Text { printf.replace_control_chars(line) }

// Whether both of those leave the character alone.
pub fn prints_as_typed(c: Char) -> Bool { not c.is_unsafe_to_print() }
