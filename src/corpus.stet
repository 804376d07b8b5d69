// The training examples, in the form that the learner works on.

import ./symbols { Symbol, chars_in, symbols_of }

// What the source was given, and what came out. The two may be the same.
pub data Example { intended: Text, observed: Text }

// A distinct example, and the number of times that it was given.
pub data Pair { intended: List<Symbol>, observed: List<Char>, times: F64 }

// Merges repeated examples. The pairs are sorted, so that the examples' order can't change what's
// learned by way of rounding or ties.
pub fn distinct_pairs(examples: [Example]) -> List<Pair> {
  claim result.size == distinct_count(examples)
  claim every pair in result {
    any example in examples { stands_for(pair, example) }
  }

  claim every example in examples {
    any pair in result {
      stands_for(pair, example) and pair.times == F64(examples.count_of(example))
    }
  }

  // No example is there twice.
  claim result.all_distinct(pair => (chars_in(pair.intended), pair.observed))

  var repeats = Map<Example, Int>()
  for at, example in examples {
    invariant repeats.size == distinct_count(examples[..at])
    invariant every other: Example { repeats.has(other) == examples[..at].has(other) }
    invariant every other: Example {
      (repeats.get(other) else 0) == examples[..at].count_of(other)
    }

    repeats.increment(example)
  }

  var counted = repeats.into_list()
  counted.sort_by(((example, _)) => (example.intended[..], example.observed[..]))
  prove counted.all_distinct(entry => entry.0)
  prove every a in counted {
    every b in counted {
      if has_same_chars(a.0, b.0) { a.0 == b.0 }
    }
  } by {
    chars_identify(a.0, b.0)
  }

  counted.map(((example, times)) => Pair {
    intended: symbols_of(example.intended),
    observed: example.observed.char_list(),
    times: F64(times),
  })
}

pub spec fn stands_for(pair: Pair, example: Example) -> Bool {
  chars_in(pair.intended) == example.intended.char_list()
    and pair.observed == example.observed.char_list()
}

spec fn distinct_count(examples: [Example]) -> Int {
  last = examples.last() else return 0
  earlier = examples[..examples.size - 1]
  distinct_count(earlier) + Int(not earlier.has(last))
}

pub fn alphabet_of(pairs: [Pair]) -> Set<Char> {
  var alphabet = Set<Char>()
  for pair in pairs {
    alphabet.extend(pair.intended.filter_map(symbol => symbol.as_char()))
    alphabet.extend(pair.observed)
  }

  alphabet
}

spec fn has_same_chars(a: Example, b: Example) -> Bool {
  a.intended.char_list() == b.intended.char_list()
    and a.observed.char_list() == b.observed.char_list()
}

proof fn chars_identify(a: Example, b: Example) {
  claim if has_same_chars(a, b) { a == b }

  utf8_back(a.intended, b.intended)
  utf8_back(a.observed, b.observed)
}
