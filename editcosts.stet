// Learns which mistakes a noisy source makes from examples of them, and uses that to rank the
// likely originals of new input.
//
// A cost is in bits: it's minus the logarithm, in base 2, of a probability. So an outcome that
// costs one more is half as likely.

pub module

import ./src/corpus
import ./src/explanations
import ./src/fitting
import ./src/lattice { Lattice }
import ./src/singles { Singles }
import ./src/symbols { symbols_of }

pub type Example = corpus.Example
pub type Explanation = explanations.Explanation
pub type Edit = explanations.Edit

// What was learned about one source.
pub type Model { singles: Singles }

// Learns from examples of what was intended and what came out. Include those that came out right,
// in their true proportion, or the model will expect more mistakes than the source makes.
pub fn learn(examples: [Example]) -> Model {
  pairs = corpus.distinct_pairs(examples)
  var learned = Singles(corpus.alphabet_of(pairs), Map())
  fitting.fit(edit learned, pairs)
  Model { singles: learned }
}

// Returns the cost of the source turning one text into the other, by any edits. It's always finite.
pub fn Model.cost(self, intended: Str, observed: Str) -> F64 {
  Lattice(@singles, symbols_of(intended), observed.char_list()).total().cost()
}

// Returns the likeliest edits by which the source turns one text into the other.
pub fn Model.explain(self, intended: Str, observed: Str) -> Explanation {
  explanations.explain(@singles, intended, observed)
}
