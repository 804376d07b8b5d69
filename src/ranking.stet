// Ranks the candidates for what an observed text was meant to be, by Bayes' rule.

import ./channel { Channel }
import ./explanations { Explanation, turns_into }
import ./lattice { cost_of }
import ./quoting { quoted }

pub data Guess {
  candidate: Text,
  // The chance that this is the original, supposing that one of the candidates is. It's rounded to
  // 0 for a candidate that costs about 1,000 bits more than the best.
  probability: F64,
  // The cost of the source turning the candidate into what was observed. Its weight isn't included.
  cost: F64,
  explanation: Explanation,
}

// A weight was zero, negative, infinite or not a number.
pub data BadWeight { candidate: Text }

pub BadWeight is Shown {
  fn text(self) -> Text {
    "the weight of {quoted(@candidate)} has to be a finite number above 0"
  }
}

// The score is the cost of the candidate being chosen and then coming out as it did.
data Scored { candidate: Str, cost: F64, score: F64 }

// By Bayes' rule, the first candidate is the likelier original.
pub spec fn beats(cost: F64, weight: F64, other_cost: F64, other_weight: F64) -> Bool {
  score(cost, weight) < score(other_cost, other_weight)
}

pub spec fn score(cost: F64, weight: F64) -> F64 {
  opaque
  cost - weight.log2()
}

pub proof fn equal_weights_go_by_cost(cost: F64, other: F64) {
  claim beats(cost, 1.0, other, 1.0) == (cost < other)
}

// The weights have to be finite and above 0.
pub fn rank(channel: Channel, observed: Str, weights: Map<Text, F64>, limit: Size) -> List<Guess> {
  claim every guess in result {
    turns_into(guess.explanation.edits, guess.candidate, observed)
  }

  claim every guess in result { weights.has(guess.candidate) }
  claim result.size == min(limit, weights.size)
  claim result.size == limit
    or every candidate, _ in weights { result.any(guess => guess.candidate == candidate) }

  claim result.all_distinct(guess => guess.candidate)
  claim every guess in result {
    identical(guess.cost, cost_of(channel, guess.candidate, observed.char_list()))
  }

  claim every at, later in result {
    every guess in result[..at] {
      not beats(later.cost, weights[later.candidate], guess.cost, weights[guess.candidate])
    }
  }

  claim every candidate, weight in weights {
    result.any(guess => guess.candidate == candidate) or every guess in result {
      not beats(
        cost_of(channel, candidate, observed.char_list()),
        weight,
        guess.cost,
        weights[guess.candidate],
      )
    }
  }

  chars = observed.char_list()
  var ranked = List<Scored>()
  for candidate, weight in weights {
    invariant every name, _ in weights {
      _rest.has(name) or ranked.any(scored => scored.candidate == name)
    }

    invariant ranked.all_distinct(scored => scored.candidate)
    invariant every scored in ranked {
      weights.has(scored.candidate)
        and not _rest.has(scored.candidate)
        and identical(scored.cost, cost_of(channel, scored.candidate, chars))
        and identical(scored.score, score(scored.cost, weights[scored.candidate]))
    }

    cost = cost_of(channel, candidate, chars)
    ranked.push(Scored { candidate, cost, score: cost - weight.log2() })
  }

  ranked.sort_by(scored => scored.score)
  prove every j in 0..ranked.size {
    every i in 0..j { not (ranked[j].score < ranked[i].score) }
  }

  // Chances are taken relative to the best one, since their own values may be too small for an F64.
  best = ranked.first() else return []
  total = ranked.sum(scored => (best.score - scored.score).exp2())
  guesses = ranked.first_items(limit).map(scored => Guess {
    candidate: scored.candidate,
    probability: (best.score - scored.score).exp2() / total,
    cost: scored.cost,
    explanation: explanations.explain(channel, scored.candidate, observed),
  })

  prove every at, guess in guesses {
    guess.candidate == ranked[at].candidate
      and identical(score(guess.cost, weights[guess.candidate]), ranked[at].score)
  }

  guesses
}
