fn drawn(text: Str) -> Text {
  Text.from_chars(symbols_of(text).map(symbol => match symbol {
    :char(char) => char
    :word_start => '<'
    :word_end => '>'
  }))
}

test drawn {
  ""                  => ""
  " "                 => " "
  "a"                 => "<a>"
  "a\nb\r\nc"         => "<a>\n<b>\r\n<c>"
  "a\u{a0}b\u{3000}c" => "<a>\u{a0}<b>\u{3000}<c>"
  "it's, no?"         => "<it's,> <no?>"
  " né  là\tx"        => " <né>  <là>\t<x>"
}

test "each gap of the text is open exactly once" (text: Text) {
  symbols = symbols_of(text)
  var open_gaps = 0
  for at in 0..=symbols.size { open_gaps += Int(is_open_gap(symbols, at)) }
  expect open_gaps == text.char_count() + 1
  expect symbols.filter_map(symbol => symbol.as_char()) == text.char_list()
}
