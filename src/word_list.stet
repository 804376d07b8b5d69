// The words that a text may be made of, with how common each is. Nothing here depends on a model.

import ./explanations { quoted }
import ./shelves { Item, Shelves }

pub table WordProblem | label: Str {
  empty               | "is empty"
  white_space         | "has white space in it"
  bad_weight          | "needs a weight that's a finite number above 0"
}

pub data BadWord { word: Text, problem: WordProblem }

pub BadWord is Shown {
  fn text(self) -> Text { "the word {quoted(@word)} {@problem.label}" }
}

// The price is the cost, in bits, of this word being chosen from the list.
pub data Entry { word: Text, weight: F64, price: F64 }

// The entries are in the order that they were given, which breaks ties in a ranking.
pub type WordList {
  internal readonly entries: List<Entry>,
  internal readonly lowest_price: F64,
  internal readonly shelves: Shelves,
}

// Prepares a list for lookups and corrections, with any model. A weight can be a count, a frequency
// or any other number above 0, since only the ratios matter.
pub fn WordList.new(weights: Map<Text, F64>) -> WordList fails BadWord {
  for word, weight in weights {
    if problem_with(word, weight) is some(problem) { fail BadWord { word, problem } }
  }

  entries = priced(weights)
  items = List.filled_by(entries.size, entry => Item {
    entry,
    letters: entries[entry].word.char_list(),
    share: (-entries[entry].price).exp2(),
  })

  lowest_price = entries.map(entry => entry.price).min() else F64.infinity()
  WordList { entries, lowest_price, shelves: Shelves(items) }
}

fn priced(weights: Map<Text, F64>) -> List<Entry> {
  // The weights' own total may be too large for an F64, and a weight's share of it too small.
  largest = weights.values().max() else return []
  price_of_largest = weights.values().sum(weight => weight / largest).log2()
  weights.map((word, weight) => Entry {
    word,
    weight,
    price: price_of_largest + (largest.log2() - weight.log2()),
  })
}

fn problem_with(word: Str, weight: F64) -> WordProblem? {
  if word.is_empty() { return :empty }
  if word.char_list().any(char => char.is_space()) { return :white_space }
  if weight.is_finite() and weight > 0.0 { none } else { :bad_weight }
}
