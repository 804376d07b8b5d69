// Rules and channels for the other tests to work on.

import random
import /tests/texts { random_text }
import ./channel { Channel, Rewrite, Rule }
import ./corpus { Pair }
import ./singles { Single, Singles }
import ./symbols { Symbol }

// In the intended text, < and > stand for the edges of a word.
pub fn rewrite_of(intended: Str, observed: Str) -> Rewrite {
  symbols = intended.char_list().map(char => match char {
    '<' => Symbol.word_start
    '>' => :word_end
    else => :char(char)
  })

  Rewrite { intended: symbols, observed: observed.char_list() }
}

// Makes a rule that has this chance, after so many tries.
pub fn rule_of(intended: Str, observed: Str, chance: F64, tried: F64 = 99.0) -> Rule {
  Rule { rewrite: rewrite_of(intended, observed), used: chance * (tried + 1.0), tried }
}

pub fn singles_of(alphabet: Str, take counts: Map<Single, F64>) -> Singles {
  Singles(Frozen.of(Set.of(alphabet.char_list())), counts)
}

// Makes a channel that has counted no single edits.
pub fn untrained(alphabet: Str, rules: [Rule] = []) -> Channel {
  Channel(singles_of(alphabet, Map()), rules)
}

// Makes such a channel with the characters of the pairs.
pub fn untrained_for(pairs: [Pair], rules: [Rule] = []) -> Channel {
  untrained(Text.from_chars(corpus.alphabet_of(pairs).keys()), rules)
}

// Its rules are of every shape, and overlap.
pub fn random_channel(rule_count: Size, edit rng: random.Rng) -> Channel {
  var counts = Map<Single, F64>()
  for _ in 0..rng.below(12) {
    intended = random_text("ab", 0, 1, edit rng).char_list().first()
    observed = random_text("ab ", 0, 1, edit rng).char_list().first()
    counts[Single { intended, observed }] = F64(rng.below(20))
  }

  rules = List.filled_by(rule_count, _ => {
    intended = random_text("<", 0, 1, edit rng)
      + random_text("ab", 0, 3, edit rng)
      + random_text(">", 0, 1, edit rng)
    observed = random_text("ab ", Int(intended == ""), 2, edit rng)
    rule_of(intended, observed, F64(rng.below(10)) / 10.0, tried: 9.0)
  })

  Channel(singles_of("ab ", counts), rules)
}

// Returns the chance of one choice, among all those with the same `intended`.
pub fn chance_of(singles: Singles, single: Single) -> F64 {
  choices = if single.intended is some(char) { singles.at_char(char) } else { singles.at_gap }
  observed = single.observed else return choices.nothing
  choices.writes(observed, singles.random_share(observed), single.intended == observed)
}
