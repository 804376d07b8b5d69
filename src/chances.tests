import ./singles { Single, Singles }
import ./symbols { Symbol }

// Returns the chance of one choice, among all those with the same `intended`.
pub fn chance_of(singles: Singles, single: Single) -> F64 {
  choices = if single.intended is some(char) { singles.at_char(char) } else { singles.at_gap }
  observed = single.observed else return choices.nothing
  choices.writes(observed, singles.random_share(observed), single.intended == observed)
}

// Reads symbols that are written with < and > for the edges of a word.
pub fn marked(text: Str) -> List<Symbol> {
  text.char_list().map(char => match char {
    '<' => Symbol.word_start
    '>' => :word_end
    else => :char(char)
  })
}
