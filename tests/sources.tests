// Made-up noisy sources, whose real habits the tests can compare with what's learned.

import editcosts { Example }
import random

// Reads examples written as "modern>modem", or as "cat" for one that came out right.
pub fn written(list: Str) -> List<Example> {
  list.words().map(item => {
    (intended, observed) = item.cut('>')
    Example { intended, observed: observed else intended }
  })
}

pub data Habit { intended: Text, observed: Text, rate: F64 }

pub fn habit(intended: Str, observed: Str, rate: F64) -> Habit {
  Habit { intended, observed, rate }
}

const letters = "aeiohlmnrst"

pub fn random_word(edit rng: random.Rng) -> Text {
  var word = ""
  for _ in 0..rng.between(3, 7) { word.push_char(Char(letters[rng.below(letters.size)])) }
  word
}

// Passes a word through a source. In a habit, < and > stand for the word's start and end.
pub fn garbled(word: Str, habits: [Habit], edit rng: random.Rng) -> Text {
  marked = "<{word}>"
  var output = "", at = 0
  while at < marked.size {
    if habits.first_where(it => marked[at..].starts_with(it.intended) and rng.chance(it.rate))
        is some(found) {
      output.add(found.observed)
      at += found.intended.size
    } else {
      output.add(marked[at..at + 1])
      at += 1
    }
  }

  output.replace("<", "").replace(">", "")
}

pub fn sample(count: Size, habits: [Habit], seed: Int = 1) -> List<Example> {
  var rng = random.new(seed)
  List.filled_by(count, _ => {
    intended = random_word(edit rng)
    Example { observed: garbled(intended, habits, edit rng), intended }
  })
}

pub fn chance(model: editcosts.Model, intended: Str, observed: Str) -> F64 {
  (-model.cost(intended, observed)).exp2()
}

// Generated texts have few characters, so that they often overlap, and those have 1 to 4 bytes.
pub type Letter = a | b | space | accent | emoji
pub type Word = List<Letter> where it.size <= 5
pub type WordPairs = List<(Word, Word)> where it.size <= 12

pub fn spelled(word: Word) -> Text {
  Text.from_chars(word.map(letter => "ab é🙂".char_list()[Int(letter)]))
}

pub fn examples_of(pairs: WordPairs) -> List<Example> {
  pairs.map(((from, to)) => Example { intended: spelled(from), observed: spelled(to) })
}
