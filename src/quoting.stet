// Shows a text inside a table, an explanation or a failure.

import unicode

// Puts quotes around a text, so that a space or nothing at all can be seen, and escapes what can't.
pub fn quoted(text: Str) -> Text {
  var output = "\"", has_base = false
  for char in text.chars {
    if char is '"' | '\\' { output.push('\\') }

    // An accent has no width, and is drawn on what's before it. That mustn't be a quote or an
    // escape.
    is_visible = unicode.is_printable(char)
      and not unicode.is_default_ignorable(char)
      and (has_base or unicode.char_width(char) > 0)
    has_base = is_visible
    if is_visible { output.push_char(char) } else { output.add("\\u\{{Int(char).hex(1)}}") }
  }

  output + "\""
}
