// A made-up scanner, and random words for it to read.

import editcosts { Example }
import random

const letters = "eeeettaaooiinnnssrrrhhllddccummwfgypbvk"

const habits: List<(Text, Text, F64)> = [
  ("rn", "m", 0.5),
  ("m", "rn", 0.2),
  ("cl", "d", 0.4),
  ("li", "h", 0.3),
  ("w", "vv", 0.3),
  ("e", "c", 0.1),
]

fn random_letter(edit rng: random.Rng) -> Char { Char(letters[rng.below(letters.size)]) }

pub fn random_word(edit rng: random.Rng) -> Text {
  Text.from_chars(List.filled_by(rng.between(4, 10), _ => random_letter(edit rng)))
}

// Beside its habits, the scanner gets one letter in a hundred wrong at random.
pub fn scanned(intended: Str, edit rng: random.Rng) -> Example {
  var observed = "", at = 0
  while at < intended.size {
    habit =
      habits.first_where(((from, _, rate)) => intended[at..].starts_with(from) and rng.chance(rate))
    if habit is some((from, to, _)) {
      observed.add(to)
      at += from.size
    } else {
      observed.push_char(
        if rng.chance(0.01) { random_letter(edit rng) } else { Char(intended[at]) }
      )
      at += 1
    }
  }

  Example { intended, observed }
}

pub fn random_line(words: Size, edit rng: random.Rng) -> Text {
  List.filled_by(words, _ => random_word(edit rng)).join(" ")
}
