// A made-up typist, and a made-up language whose words recur.

import editcosts { Example }
import random
import ./scanner { random_word }

// `sums` has each word's weight, added to those of the words before it.
pub data Language { weights: Map<Text, F64>, words: List<Text>, sums: List<F64> }

// The kth word's weight is 1/k.
pub fn Language.new(word_count: Size, edit rng: random.Rng) -> Language {
  var weights = Map<Text, F64>(), sums = List<F64>(), total = 0.0
  while weights.size < word_count {
    _ = weights.get_or_insert(random_word(edit rng), 1.0 / F64(weights.size + 1))
  }

  for _, weight in weights {
    total += weight
    sums.push(total)
  }

  Language { words: weights.keys(), weights, sums }
}

pub fn Language.draw(self, edit rng: random.Rng) -> Text {
  drawn = rng.float() * @sums[@sums.size - 1]
  @words[@sums.partition_point(sum => sum < drawn)]
}

// Swaps two neighboring letters, loses one or doubles one. A swap may leave the word as it was.
pub fn with_slip(word: Str, edit rng: random.Rng) -> Text {
  kind = rng.below(3)
  at = rng.below(word.size - Int(kind == 0))
  (before, letter, after) = (word[..at], word[at..at + 1], word[at + 1..])
  match kind {
    0 => "{before}{after[..1]}{letter}{after[1..]}"
    1 => "{before}{after}"
    else => "{before}{letter}{letter}{after}"
  }
}

// Returns a line of ten words, in which one word in five has a slip.
pub fn Language.typed_line(self, edit rng: random.Rng) -> Example {
  words = List.filled_by(10, _ => @draw(edit rng))
  typed = words.map(word => if rng.chance(0.2) { with_slip(word, edit rng) } else { word })
  Example { intended: words.join(" "), observed: typed.join(" ") }
}
