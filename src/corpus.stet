// The training examples, in the form that the learner works on.

import ./symbols { Symbol, symbols_of }

// What the source was given, and what came out. The two may be the same.
pub data Example { intended: Text, observed: Text }

// A distinct example, and the number of times that it was given.
pub data Pair { intended: List<Symbol>, observed: List<Char>, times: F64 }

// Merges repeated examples. The pairs are sorted, so that the examples' order can't change what's
// learned by way of rounding or ties.
pub fn distinct_pairs(examples: [Example]) -> List<Pair> {
  claim result.size == distinct_count(examples)

  var repeats = Map<Example, Int>()
  for at, example in examples {
    invariant repeats.size == distinct_count(examples[..at])
    invariant every other: Example { repeats.has(other) == examples[..at].has(other) }

    repeats.increment(example)
  }

  var counted = repeats.into_list()
  counted.sort_by(((example, _)) => (example.intended[..], example.observed[..]))
  counted.map(((example, times)) => Pair {
    intended: symbols_of(example.intended),
    observed: example.observed.char_list(),
    times: F64(times),
  })
}

spec fn distinct_count(examples: [Example]) -> Int {
  last = examples.last() else return 0
  earlier = examples[..examples.size - 1]
  distinct_count(earlier) + Int(not earlier.has(last))
}

pub fn alphabet_of(pairs: [Pair]) -> Set<Char> {
  var alphabet = Set<Char>()
  for pair in pairs {
    alphabet.extend(pair.intended.filter_map(symbol => symbol.as_char()))
    alphabet.extend(pair.observed)
  }

  alphabet
}
