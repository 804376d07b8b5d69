// Short forms of the answers, for tests to compare.

import editcosts { Correction, Guess }

pub fn names(guesses: [Guess]) -> List<Text> { guesses.map(guess => guess.candidate) }

// Returns the corrected text, its cost and its changes.
pub fn summary(correction: Correction) -> (Text, Text, Text) {
  changes = correction.changes.map(change => change.text()).join(", ")
  (correction.text, correction.cost.to_fixed(2), changes)
}
