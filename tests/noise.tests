// Random models, word lists and texts, with so few characters that they often overlap.

import editcosts { Example, Model, Options }
import random
import ./texts { random_text }

// Two are punctuation, and they have 1 to 4 bytes.
pub const letters = "abé!🙂"

// Each intended text comes out wrong ten times, and right ten times. The repeats make clusters look
// significant, so that most models have rules.
pub fn model_of(mistakes: List<(Text, Text)>) -> Model {
  var examples = List<Example>()
  for (intended, observed) in mistakes {
    examples.grow_by(10, Example { intended, observed })
    examples.grow_by(10, Example { intended, observed: intended })
  }

  editcosts.learn(examples, Options { min_support: 1 })
}

pub fn random_model(edit rng: random.Rng, chars: Str = letters) -> Model {
  model_of(List.filled_by(rng.below(8), _ => {
    (random_text("{chars} ", 0, 3, edit rng), random_text("{chars} ", 0, 3, edit rng))
  }))
}

// The weights are often equal, so that words tie.
pub fn random_weights(most: Int, edit rng: random.Rng, chars: Str = letters) -> Map<Text, F64> {
  Map.of_pairs(List.filled_by(rng.between(0, most), _ => {
    (random_text(chars, 1, 4, edit rng), F64(10).powi(rng.below(3)))
  }))
}
