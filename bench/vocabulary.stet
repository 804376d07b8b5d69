// Made-up words, for any source to get wrong.

import random

const letters = "eeeettaaooiinnnssrrrhhllddccummwfgypbvk"

pub fn random_letter(edit rng: random.Rng) -> Char { Char(letters[rng.below(letters.size)]) }

pub fn random_word(edit rng: random.Rng) -> Text {
  Text.from_chars(List.filled_by(rng.between(4, 10), _ => random_letter(edit rng)))
}

pub fn random_line(words: Size, edit rng: random.Rng) -> Text {
  List.filled_by(words, _ => random_word(edit rng)).join(" ")
}

pub fn with_capital(word: Str) -> Text { word[..1].upper_ascii() + word[1..] }

// Returns so many different words. The kth weighs 1/k^steepness, so at 0 they're all as common, and
// at 1 they follow Zipf's law.
pub fn random_weights(count: Size, steepness: F64, edit rng: random.Rng) -> Map<Text, F64> {
  var weights = Map<Text, F64>()
  while weights.size < count {
    _ = weights.get_or_insert(random_word(edit rng), F64(weights.size + 1).pow(-steepness))
  }

  weights
}

// Words that recur, by Zipf's law. `sums` has each word's weight, added to those before it.
pub data Language { weights: Map<Text, F64>, words: List<Text>, sums: List<F64> }

pub fn Language.new(word_count: Size, edit rng: random.Rng) -> Language {
  weights = random_weights(word_count, 1.0, edit rng)
  var sums = List<F64>(), total = 0.0
  for _, weight in weights {
    total += weight
    sums.push(total)
  }

  Language { words: weights.keys(), weights, sums }
}

pub fn Language.draw(self, edit rng: random.Rng) -> Text {
  drawn = rng.float() * @sums[@sums.size - 1]
  @words[@sums.partition_point(sum => sum < drawn)]
}
