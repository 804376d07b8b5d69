// A capital and its small letter are two characters that Unicode's simple case mappings turn into
// each other. They needn't have the same number of bytes.

import unicode { lower_char, upper_char }

// Returns none unless the character is a capital.
pub fn small_of(capital: Char) -> Char? {
  small = lower_char(capital)
  if small != capital and upper_char(small) == capital { small } else { none }
}

pub fn starts_with_capital(word: Str) -> Bool {
  var rest = word
  rest.next_char() is some(first) and small_of(first) is not none
}

// The text is the word, with the capital of its small first letter in place of that letter.
pub spec fn is_capitalized(text: [u8], word: Str) -> Bool {
  any capital: Char {
    small = lower_char(capital)
    (first, replacement) = ("{small}", "{capital}")
    small != capital
      and upper_char(small) == capital
      and word.starts_with(first)
      and text == replacement.bytes + word.bytes[first.size..]
  }
}

// Returns none unless the word starts with a small letter.
pub fn capitalized(word: Str) -> Text? {
  claim if result is some(text) { is_capitalized(text.bytes, word) }

  var rest = word
  small = try rest.next_char()
  capital = upper_char(small)
  if small_of(capital) == small { "{capital}{rest}" } else { none }
}
