// Ranks the candidates for what an observed text was meant to be, by Bayes' rule.

import ./channel { Channel }
import ./explanations { Explanation, turns_into }
import ./lattice { Lattice }
import ./symbols { symbols_of }

pub data Guess {
  candidate: Text,
  // The chance that this is the original, supposing that one of the candidates is. It's rounded to
  // 0 for a candidate that costs about 1,000 bits more than the best.
  probability: F64,
  // The cost of the source turning the candidate into what was observed. Its weight isn't included.
  cost: F64,
  explanation: Explanation,
}

// A weight was zero, negative, infinite or not a number.
pub data BadWeight { candidate: Text }

pub BadWeight is Shown {
  fn text(self) -> Text {
    "the weight of {explanations.quoted(@candidate)} has to be a finite number above 0"
  }
}

// The score is the cost of the candidate being chosen and then coming out as it did.
data Scored { candidate: Str, cost: F64, score: F64 }

// The weights have to be finite and above 0.
pub fn rank(channel: Channel, observed: Str, weights: Map<Text, F64>, limit: Size) -> List<Guess> {
  claim every guess in result {
    turns_into(guess.explanation.edits, guess.candidate, observed)
  }

  claim every guess in result { weights.has(guess.candidate) }
  claim result.size == min(limit, weights.size)
  claim result.size == limit
    or every candidate, _ in weights { result.any(guess => guess.candidate == candidate) }

  chars = observed.char_list()
  var ranked = List<Scored>()
  for candidate, weight in weights {
    invariant every name, _ in weights {
      _rest.has(name) or ranked.any(scored => scored.candidate == name)
    }

    cost = Lattice(channel, symbols_of(candidate), chars).total().cost()
    ranked.push(Scored { candidate, cost, score: cost - weight.log2() })
  }

  ranked.sort_by(scored => scored.score)

  // Chances are taken relative to the best one, since their own values may be too small for an F64.
  best = ranked.first() else return []
  total = ranked.sum(scored => (best.score - scored.score).exp2())
  ranked.first_items(limit).map(scored => Guess {
    candidate: scored.candidate,
    probability: (best.score - scored.score).exp2() / total,
    cost: scored.cost,
    explanation: explanations.explain(channel, scored.candidate, observed),
  })
}
