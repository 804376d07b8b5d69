// An intended text, with marks at the edges of its words.
//
// The source writes nothing for a mark. But a rule can mention one just as it does a character, and
// that's all it takes for the rule to apply only at the start or the end of a word.

pub type Symbol = char(Char) | word_start | word_end

pub fn Symbol.as_char(self) -> Char? {
  if self is :char(char) { char } else { none }
}

// Returns the number of bytes that the symbol takes in its text.
pub fn Symbol.byte_count(self) -> Int {
  if self is :char(char) { char.utf8_size() } else { 0 }
}

// The symbols without their marks.
pub spec fn chars_in(symbols: [Symbol]) -> [Char] { symbols.filter_map(symbol => symbol.as_char()) }

pub fn symbols_of(text: Str) -> List<Symbol> {
  claim result.sum(symbol => symbol.byte_count()) == text.size
  claim chars_in(result) == text.char_list()
  claim result.last() is not some(:word_start)

  var symbols = List<Symbol>(), is_in_word = false
  for char in text.chars {
    invariant symbols.sum(symbol => symbol.byte_count()) + _rest.size == text.size
    invariant chars_in(symbols) + _rest.char_list() == text.char_list()

    if char.is_space() == is_in_word {
      symbols.push(if is_in_word { :word_end } else { :word_start })
      is_in_word = not is_in_word
    }

    symbols.push(:char(char))
  }

  if is_in_word { symbols.push(:word_end) }
  symbols
}

// Says whether the source can insert something just before this position. A mark splits one gap of
// the text in two, and only the half outside the word is open, so that no gap counts twice.
pub fn is_open_gap(symbols: [Symbol], at: Int) -> Bool {
  symbols.get(at) is not some(:word_end) and symbols.get(at - 1) is not some(:word_start)
}

pub fn text_of(symbols: [Symbol]) -> Text {
  Text.from_chars(symbols.filter_map(symbol => symbol.as_char()))
}

// Where in a word a rule applies.
pub table Place | label: Str {
  anywhere      | "anywhere"
  start         | "word start"
  end           | "word end"
  whole_word    | "whole word"
}

pub fn place_of(symbols: [Symbol]) -> Place {
  match (symbols.first() is some(:word_start), symbols.last() is some(:word_end)) {
    (false, false) => :anywhere
    (true, false) => :start
    (false, true) => :end
    (true, true) => :whole_word
  }
}
