// Learns which mistakes a noisy source makes from examples of them, and uses that to rank the
// likely originals of new input.
//
// A cost is in bits: it's minus the logarithm, in base 2, of a probability. So an outcome that
// costs one more is half as likely.

pub module

import ./src/channel { Channel }
import ./src/confusions
import ./src/corpus
import ./src/correcting
import ./src/explanations
import ./src/lattice
import ./src/lookup
import ./src/promotion
import ./src/ranking { beats }
import ./src/readings { Reader }
import ./src/survey
import ./src/symbols
import ./src/training
import ./src/weight { Weight }
import ./src/word_list

pub type Count = promotion.Count

pub type Example = corpus.Example
pub type Options = promotion.Options
pub type Explanation = explanations.Explanation
pub type Edit = explanations.Edit
pub type Guess = ranking.Guess
pub type BadWeight = ranking.BadWeight
pub type Confusion = confusions.Confusion
pub type Place = symbols.Place
pub type WordList = word_list.WordList
pub type BadWord = word_list.BadWord
pub type WordProblem = word_list.WordProblem
pub type Correction = correcting.Correction
pub type Change = correcting.Change
pub type UnknownCost = readings.UnknownCost
pub type BadUnknownCost = correcting.BadUnknownCost

// What was learned about one source.
pub type Model {
  channel: Channel,
  // The mistakes that the examples showed, the commonest first.
  pub readonly confusions: List<Confusion>,
}

// Learns from examples of what was intended and what came out. Include those that came out right,
// in their true proportion, or the model will expect more mistakes than the source makes.
pub fn learn(examples: [Example], options: Options = Options {}) -> Model {
  claim every rule in result.channel.rules {
    survey.supporters(result.channel, corpus.distinct_pairs(examples), rule.rewrite)
      >= options.min_support
  }

  // The same goes for the rows that a caller sees, and a row's support is the true number.
  claim every row in result.confusions {
    if confusions.is_longer_rule(row) { row.support >= options.min_support }
  }

  claim every row in result.confusions {
    any rewrite: channel.Rewrite {
      confusions.shows(row, rewrite)
        and row.support
          == survey.supporters(result.channel, corpus.distinct_pairs(examples), rewrite)
    }
  }

  claim every row in result.confusions {
    max(row.intended.char_count(), row.observed.char_count()) <= options.max_rule_length
  }

  // No rule is kept out of the table.
  claim every rule in result.channel.rules {
    any row in result.confusions { confusions.shows(row, rule.rewrite) }
  }

  pairs = corpus.distinct_pairs(examples)
  learned = training.train(pairs, options)
  Model { confusions: confusions.confusions(learned, pairs), channel: learned }
}

// Lays the confusions out in columns, under a line of headings.
pub fn Model.confusion_table(self) -> Text { confusions.table_of(@confusions) }

// Returns the cost of the source turning one text into the other, by any edits. It's always finite.
pub fn Model.cost(self, intended: Str, observed: Str) -> F64 {
  // Here and below, the exceptions are for a grid's size and a weight's exponent. Only texts whose
  // grid is far too large for memory could overflow those.
  claim never panics except [
    lattice.Grid.new,
    Weight.times,
    Weight.plus,
    Weight.cost,
    weight.carried,
  ]

  // The chance is proved to be above 0, in Lattice.total, but the prover can't follow log2.
  tested claim result.is_finite()

  lattice.cost_of(@channel, intended, observed.char_list())
}

// Returns the likeliest edits by which the source turns one text into the other.
pub fn Model.explain(self, intended: Str, observed: Str) -> Explanation {
  claim result.apply(intended) == observed
  claim never panics except [lattice.Grid.new, Weight.times, Weight.cost, weight.carried]

  explanations.explain(@channel, intended, observed)
}

// Returns the likeliest originals of an observed text, best first, and at most `limit` of them.
// Candidates that tie stay in their order, and one that's listed twice counts once.
pub fn Model.rank(self, observed: Str, candidates: [Text], limit: Size = 10) -> List<Guess> {
  claim every guess in result { guess.explanation.apply(guess.candidate) == observed }
  claim every guess in result { candidates.has(guess.candidate) }

  // No candidate is ruled out, whatever edits it needs.
  claim result.size == limit
    or every candidate in candidates { result.any(guess => guess.candidate == candidate) }

  // Each candidate is there once, at its true cost. None is behind a costlier one, or left out for
  // it.
  claim result.size <= limit and result.all_distinct(guess => guess.candidate)
  claim every guess in result { identical(guess.cost, @cost(guess.candidate, observed)) }
  claim every at, later in result {
    every guess in result[..at] { not (later.cost < guess.cost) }
  }

  claim every candidate in candidates {
    result.any(guess => guess.candidate == candidate)
      or every guess in result { not (@cost(candidate, observed) < guess.cost) }
  }

  claim never panics except [
    lattice.Grid.new,
    Weight.times,
    Weight.plus,
    Weight.cost,
    weight.carried,
  ]

  weights = Map.of(candidates, candidate => (candidate, 1.0))
  prove every _, weight in weights { identical(weight, 1.0) }
  prove every candidate in candidates {
    weights.has(candidate) and identical(weights[candidate], 1.0)
  }

  prove every cost: F64 {
    every other: F64 { beats(cost, 1.0, other, 1.0) == (cost < other) }
  } by {
    ranking.equal_weights_go_by_cost(cost, other)
  }

  ranking.rank(@channel, observed, weights, limit)
}

// Does the same for candidates that aren't equally common. A weight can be a count, a frequency or
// any other number above 0, since only the ratios matter.
pub fn Model.rank_weighted(
  self,
  observed: Str,
  weights: Map<Text, F64>,
  limit: Size = 10,
) -> List<Guess> fails BadWeight {
  claim fails == weights.any((_, weight) => not (weight.is_finite() and weight > 0.0))
  claim if succeeds {
    every guess in result {
      guess.explanation.apply(guess.candidate) == observed and weights.has(guess.candidate)
    }
  }

  claim if succeeds and result.size != limit {
    every candidate, _ in weights { result.any(guess => guess.candidate == candidate) }
  }

  // Each candidate is there once, at its true cost. None is behind one that it beats, or left out
  // for it.
  claim if succeeds {
    result.size <= limit and result.all_distinct(guess => guess.candidate)
  }

  claim if succeeds {
    every guess in result { identical(guess.cost, @cost(guess.candidate, observed)) }
  }

  claim if succeeds {
    every at, later in result {
      every guess in result[..at] {
        not beats(later.cost, weights[later.candidate], guess.cost, weights[guess.candidate])
      }
    }
  }

  claim if succeeds {
    every candidate, weight in weights {
      result.any(guess => guess.candidate == candidate) or every guess in result {
        not beats(@cost(candidate, observed), weight, guess.cost, weights[guess.candidate])
      }
    }
  }

  claim never panics except [
    lattice.Grid.new,
    Weight.times,
    Weight.plus,
    Weight.cost,
    weight.carried,
  ]

  for candidate, weight in weights {
    if not (weight.is_finite() and weight > 0.0) { fail BadWeight { candidate } }
  }

  ranking.rank(@channel, observed, weights, limit)
}

// Returns what `rank_weighted` would for the list's weights, but much sooner. Only the
// probabilities can differ, and by less than 0.01.
pub fn Model.look_up(self, observed: Str, words: WordList, limit: Size = 10) -> List<Guess> {
  claim result.size <= limit and result.all_distinct(guess => guess.candidate)
  claim every guess in result {
    guess.explanation.apply(guess.candidate) == observed and words.has(guess.candidate)
  }

  claim every guess in result { identical(guess.cost, @cost(guess.candidate, observed)) }

  ranking.rank(@channel, observed, lookup.shortlist(@channel, words, observed, limit), limit)
}

// Returns the cheapest reading of a text of any length, as listed words and runs that are left as
// they are. White space is kept, and so is punctuation that isn't read as part of a word.
//
// With `capitals`, a word that starts with a capital may also be read as a listed word that starts
// with a small letter, at no extra cost. It keeps a capital, so "Tbe" can become "The". Of
// readings that tie and have the fewest changes, one that loses the fewest capitals is returned.
pub fn Model.correct(
  self,
  observed: Str,
  words: WordList,
  unknown: UnknownCost = UnknownCost {},
  capitals: Bool = false,
) -> Correction fails BadUnknownCost {
  claim succeeds
    == (unknown.per_run.is_finite()
      and unknown.per_run >= 0.0
      and unknown.per_char.is_finite()
      and unknown.per_char >= 0.0)
  claim if succeeds { correcting.turns_into(result.changes, observed, result.text) }
  claim if succeeds {
    every change in result.changes {
      words.has_one_or_two(change.replacement, capitals)
        and change.explanation.apply(change.replacement) == change.observed
    }
  }

  for cost in [unknown.per_run, unknown.per_char] {
    if not (cost.is_finite() and cost >= 0.0) { fail BadUnknownCost { given: unknown } }
  }

  correcting.correct(Reader { channel: @channel, words, unknown, capitals }, observed)
}
