// Made-up noisy sources, whose real habits the tests can compare with what's learned.

import editcosts { Example }
import random
import ./texts { WordPairs, random_text, spelled }

// Reads examples written as "modern>modem", or as "cat" for one that came out right.
pub fn written(list: Str) -> List<Example> {
  list.words().map(item => {
    (intended, observed) = item.cut('>')
    Example { intended, observed: observed else intended }
  })
}

pub data Habit { intended: Text, observed: Text, rate: F64 }

pub fn habit(intended: Str, observed: Str, rate: F64) -> Habit {
  Habit { intended, observed, rate }
}

pub fn random_word(edit rng: random.Rng) -> Text { random_text("aeiohlmnrst", 3, 7, edit rng) }

// Passes a word through a source. In a habit, < and > stand for the word's start and end.
pub fn garbled(word: Str, habits: [Habit], edit rng: random.Rng) -> Text {
  marked = "<{word}>"
  var output = "", at = 0
  while at < marked.size {
    if habits.first_where(it => marked[at..].starts_with(it.intended) and rng.chance(it.rate))
        is some(found) {
      output.add(found.observed)
      at += found.intended.size
    } else {
      output.add(marked[at..at + 1])
      at += 1
    }
  }

  output.replace("<", "").replace(">", "")
}

pub fn sample(count: Size, habits: [Habit], seed: Int = 1) -> List<Example> {
  var rng = random.new(seed)
  List.filled_by(count, _ => {
    intended = random_word(edit rng)
    Example { observed: garbled(intended, habits, edit rng), intended }
  })
}

pub fn chance(model: editcosts.Model, intended: Str, observed: Str) -> F64 {
  (-model.cost(intended, observed)).exp2()
}

pub fn examples_of(pairs: WordPairs) -> List<Example> {
  pairs.map(((from, to)) => Example { intended: spelled(from), observed: spelled(to) })
}
