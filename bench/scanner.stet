// A made-up scanner.

import editcosts { Example }
import random
import ./vocabulary { random_letter }

const habits: List<(Text, Text, F64)> = [
  ("rn", "m", 0.5),
  ("m", "rn", 0.2),
  ("cl", "d", 0.4),
  ("li", "h", 0.3),
  ("w", "vv", 0.3),
  ("e", "c", 0.1),
]

// Beside its habits, the scanner gets one letter in a hundred wrong at random.
pub fn scanned(intended: Str, edit rng: random.Rng) -> Example {
  var observed = "", at = 0
  while at < intended.size {
    habit =
      habits.first_where(((from, _, rate)) => intended[at..].starts_with(from) and rng.chance(rate))
    if habit is some((from, to, _)) {
      observed.add(to)
      at += from.size
    } else {
      observed.push_char(
        if rng.chance(0.01) { random_letter(edit rng) } else { Char(intended[at]) }
      )
      at += 1
    }
  }

  Example { intended, observed }
}

// Returns words that were drawn from the list and came out wrong.
pub fn misread_words(listed: [Text], count: Size, edit rng: random.Rng) -> List<Example> {
  var misread = List<Example>()
  while misread.size < count {
    example = scanned(listed[rng.below(listed.size)], edit rng)
    if example.observed != example.intended { misread.push(example) }
  }

  misread
}
