// A capital and its small letter are two characters that Unicode's simple case mappings turn into
// each other. They needn't have the same number of bytes.

import unicode { lower_char, upper_char }

// Returns none unless the character is a capital.
pub fn small_of(capital: Char) -> Char? {
  small = lower_char(capital)
  if small != capital and upper_char(small) == capital { small } else { none }
}

// Returns none unless the word starts with a small letter.
pub fn capitalized(word: Str) -> Text? {
  var rest = word
  small = try rest.next_char()
  capital = upper_char(small)
  if small_of(capital) == small { "{capital}{rest}" } else { none }
}
