// A made-up typist.

import editcosts { Example }
import random
import ./vocabulary { Language }

// Swaps two neighboring letters, loses one or doubles one. A swap may leave the word as it was.
pub fn with_slip(word: Str, edit rng: random.Rng) -> Text {
  kind = rng.below(3)
  at = rng.below(word.size - Int(kind == 0))
  (before, letter, after) = (word[..at], word[at..at + 1], word[at + 1..])
  match kind {
    0 => "{before}{after[..1]}{letter}{after[1..]}"
    1 => "{before}{after}"
    else => "{before}{letter}{letter}{after}"
  }
}

// Returns a line of ten words, in which one word in five has a slip.
pub fn typed_line(language: Language, edit rng: random.Rng) -> Example {
  words = List.filled_by(10, _ => language.draw(edit rng))
  typed = words.map(word => if rng.chance(0.2) { with_slip(word, edit rng) } else { word })
  Example { intended: words.join(" "), observed: typed.join(" ") }
}
