// The words that a text may be made of, with how common each is. Nothing here depends on a model.

import ./capitals { is_capitalized }
import ./quoting { quoted }
import ./shelves { Item, Shelves }

pub table WordProblem | label: Str {
  empty               | "is empty"
  white_space         | "has white space in it"
  bad_weight          | "needs a weight that's a finite number above 0"
}

pub data BadWord { word: Text, problem: WordProblem }

pub BadWord is Shown {
  fn text(self) -> Text { "the word {quoted(@word)} {@problem.label}" }
}

// The price is the cost, in bits, of this word being chosen from the list.
pub data Entry { word: Text, weight: F64, price: F64 }

// A share multiplies bounds that have been scaled up, so it's rounded up before it can underflow.
const highest_share_price = 1000.0

// The entries are in the order that they were given, which breaks ties in a ranking.
pub type WordList {
  internal readonly entries: List<Entry>,
  internal readonly lowest_price: F64,
  internal readonly shelves: Shelves,
}

pub spec fn WordList.has(self, word: Str) -> Bool {
  any entry in @entries { entry.word == word }
}

// The text is a listed word, which may have been given a capital if those are allowed.
pub spec fn WordList.has_one(self, text: [u8], capitals: Bool) -> Bool {
  any entry in @entries {
    text == entry.word.bytes or (capitals and is_capitalized(text, entry.word))
  }
}

// The text is one such word, or two with a space between them.
pub spec fn WordList.has_one_or_two(self, text: Str, capitals: Bool) -> Bool {
  @has_one(text.bytes, capitals) or any at, byte in text.bytes {
    byte == ' '
      and @has_one(text.bytes[..at], capitals)
      and @has_one(text.bytes[at + 1..], capitals)
  }
}

pub spec fn can_be_listed(word: Str, weight: F64) -> Bool {
  word.size > 0
    and weight.is_finite()
    and weight > 0.0
    and every char in word.char_list() { not char.is_space() }
}

// Prepares a list for lookups and corrections, with any model. A weight can be a count, a frequency
// or any other number above 0, since only the ratios matter.
pub fn WordList.new(weights: Map<Text, F64>) -> WordList fails BadWord {
  claim succeeds == every word, weight in weights { can_be_listed(word, weight) }
  claim if succeeds {
    every word: Text { result.has(word) == weights.has(word) }
  }

  for word, weight in weights {
    if problem_with(word, weight) is some(problem) { fail BadWord { word, problem } }
  }

  entries = priced(weights)
  items = List.filled_by(entries.size, entry => Item {
    entry,
    letters: entries[entry].word.char_list(),
    share: (-min(entries[entry].price, highest_share_price)).exp2(),
  })

  lowest_price = entries.map(entry => entry.price).min() else F64.infinity()
  WordList { entries, lowest_price, shelves: Shelves(items) }
}

fn priced(weights: Map<Text, F64>) -> List<Entry> {
  // The weights' own total may be too large for an F64, and a weight's share of it too small.
  largest = weights.values().max() else return []
  price_of_largest = weights.values().sum(weight => weight / largest).log2()
  weights.map((word, weight) => Entry {
    word,
    weight,
    price: price_of_largest + (largest.log2() - weight.log2()),
  })
}

fn problem_with(word: Str, weight: F64) -> WordProblem? {
  if word.is_empty() { return :empty }
  if word.char_list().any(char => char.is_space()) { return :white_space }
  if weight.is_finite() and weight > 0.0 { none } else { :bad_weight }
}
