test "a capital and its small letter turn into each other" {
  (capital, small) = each(('T', 't'), ('É', 'é'), ('Σ', 'σ'), ('Ⱥ', 'ⱥ'), ('Ǆ', 'ǆ'), ('Ⓐ', 'ⓐ'))
  expect small_of(capital) == small and small_of(small) is none
  expect capitalized("{small}bC") == "{capital}bC" and capitalized("{capital}bC") is none
}

// Most of these map to a letter that doesn't map back. U+212A is the Kelvin sign.
test "other characters have no partner" {
  char = each('ß', 'ẞ', 'İ', 'ı', 'ς', 'ſ', 'µ', 'ǅ', '\u{212a}', '1', '(', '日')
  expect small_of(char) is none and capitalized("{char}a") is none
}

expect capitalized("") is none
