test "every character takes up room between quotes, unless it sits on a letter of the text" {
  set_time_limit(120s)
  before = each("", "\t")
  width = unicode.display_width(quoted(before))
  for code in 0..0x11_0000 {
    char = Char.of(u32(code)) else continue
    expect unicode.display_width(quoted("{before}{char}")) > width
  }
}

test quoted {
  "e\u{301}"        => "\"e\u{301}\""
  "e\u{323}\u{302}" => "\"e\u{323}\u{302}\""
  "\u{323}\u{302}"  => `"\u{323}\u{302}"`
}
