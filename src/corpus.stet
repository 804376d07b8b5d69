// The training examples, in the form that the learner works on.

import ./symbols { Symbol, symbols_of }

// What the source was given, and what came out. The two may be the same.
pub data Example { intended: Text, observed: Text }

// A distinct example, and the number of times that it was given.
pub data Pair { intended: List<Symbol>, observed: List<Char>, times: F64 }

// Merges repeated examples. The pairs are sorted, so that the examples' order can't change what's
// learned by way of rounding or ties.
pub fn distinct_pairs(examples: [Example]) -> List<Pair> {
  var repeats = Map<Example, Int>()
  for example in examples { repeats.increment(example) }

  var counted = repeats.into_list()
  counted.sort_by(((example, _)) => (example.intended[..], example.observed[..]))
  counted.map(((example, times)) => Pair {
    intended: symbols_of(example.intended),
    observed: example.observed.char_list(),
    times: F64(times),
  })
}

pub fn alphabet_of(pairs: [Pair]) -> Set<Char> {
  var alphabet = Set<Char>()
  for pair in pairs {
    alphabet.extend(pair.intended.filter_map(symbol => symbol.as_char()))
    alphabet.extend(pair.observed)
  }

  alphabet
}
