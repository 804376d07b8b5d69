import random
import /tests/texts { random_text }
import ./channel { Channel, Rewrite, Rule }
import ./singles { Single, Singles }
import ./symbols { Symbol }

// Returns the chance of one choice, among all those with the same `intended`.
pub fn chance_of(singles: Singles, single: Single) -> F64 {
  choices = if single.intended is some(char) { singles.at_char(char) } else { singles.at_gap }
  observed = single.observed else return choices.nothing
  choices.writes(observed, singles.random_share(observed), single.intended == observed)
}

// Reads symbols that are written with < and > for the edges of a word.
pub fn marked(text: Str) -> List<Symbol> {
  text.char_list().map(char => match char {
    '<' => Symbol.word_start
    '>' => :word_end
    else => :char(char)
  })
}

// Its rules are of every shape, and overlap.
pub fn random_channel(rule_count: Size, edit rng: random.Rng) -> Channel {
  var counts = Map<Single, F64>()
  for _ in 0..rng.below(12) {
    intended = random_text("ab", 0, 1, edit rng).char_list().first()
    observed = random_text("ab ", 0, 1, edit rng).char_list().first()
    counts[Single { intended, observed }] = F64(rng.below(20))
  }

  rules = List.filled_by(rule_count, _ => {
    intended = random_text("<", 0, 1, edit rng)
      + random_text("ab", 0, 3, edit rng)
      + random_text(">", 0, 1, edit rng)
    observed = random_text("ab ", Int(intended == ""), 2, edit rng).char_list()
    Rule {
      rewrite: Rewrite { intended: marked(intended), observed },
      used: F64(rng.below(10)),
      tried: 9.0,
    }
  })

  Channel(Singles(Frozen.of(Set.of("ab ".char_list())), counts), rules)
}
