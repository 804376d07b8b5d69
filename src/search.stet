// Finds the listed words that could have come out as some part of an observed text.

import ./channel { Channel }
import ./lattice { cost_of }
import ./word_list { WordList }

// The word at position `entry` of the list came out as the characters from `start` up to `end`. The
// cost includes the word's price.
pub data Match { entry: Size, start: Size, end: Size, cost: F64 }

pub type Search {
  pub readonly channel: read Channel,
  pub readonly words: read WordList,
  pub readonly observed: [Char],
}

pub fn Search.new(channel: Channel, words: WordList, observed: [Char]) -> Search {
  Search { channel, words, observed }
}

// Visits every match from one of `starts` to a later one of `ends` that costs no more than the
// budget. `visit` returns the budget for the rest of the search.
pub fn Search.each_match(self, starts: [Size], ends: [Size], budget: F64, visit: fn(Match) -> F64) {
  var most = budget
  for end in ends {
    for start in starts {
      if start >= end { continue }
      for entry, listed in @words.entries {
        cost = listed.price + cost_of(@channel, listed.word, @observed[start..end])
        if cost <= most { most = visit(Match { entry, start, end, cost }) }
      }
    }
  }
}

// Returns the cheapest of those matches, or none if they all cost more than the budget.
pub fn Search.cheapest(self, starts: [Size], ends: [Size], budget: F64) -> Match? {
  var best: Match? = none, most = budget
  @each_match(starts, ends, budget, found => {
    if found.cost <= most { (best, most) = (found, found.cost) }
    most
  })

  best
}

pub fn Search.word(self, found: Match) -> Str { @words.entries[found.entry].word }
