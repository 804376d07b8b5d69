// Finds the listed words that could have come out as some part of an observed text.
//
// Bounds only decide which words aren't worth trying. Each word that's found has its true cost.

import ./bounds { Bounds }
import ./capitals { capitalized, small_of, starts_with_capital }
import ./chance_tables { ChanceTables }
import ./channel { Channel }
import ./lattice { cost_of }
import ./word_list { Entry, WordList }

// The word at position `entry` of the list came out as the characters from `start` up to `end`. The
// cost includes the word's price. If `is_lowered`, the first of them is a capital that was read as
// its small letter, and the word starts with a small letter. If `loses_capital`, it could have been
// read like that but wasn't, and the word has no capital of its own.
pub data Match {
  entry: Size,
  start: Size,
  end: Size,
  cost: F64,
  is_lowered: Bool = false,
  loses_capital: Bool = false,
}

// Costs that are this close are tied. Sums that should be equal differ by their rounding.
pub const tie = 1e-11

pub type Search {
  pub readonly channel: read Channel,
  pub readonly words: read WordList,
  pub readonly observed: List<Char>,
  tables: ChanceTables,
}

pub fn Search.new(channel: Channel, words: WordList, observed: [Char]) -> Search {
  tables = ChanceTables(channel, words.shelves.alphabet, observed, words.shelves.most_letters())
  Search { channel, words, observed, tables }
}

// Where a match may begin. Each place whose capital may be read as a small letter also has a search
// of the text with that letter in it.
pub type Starts { places: List<Size>, lowered: List<(Size, Search)> }

pub fn Search.starts_at(self, places: [Size], capitals: Bool) -> Starts {
  claim capitals or result.lowered.is_empty()

  var lowered = List<(Size, Search)>()
  for at in places {
    if capitals and small_of(@observed[at]) is some(small) {
      lowered.push((at, Search(@channel, @words, @observed[..at] + [small] + @observed[at + 1..])))
    }
  }

  Starts { places, lowered }
}

// Visits every word whose match with the characters from `start` up to `end` may be within the
// budget. `visit` gets its position in the list and the least that the match can cost, and returns
// the budget for the rest of the search.
pub fn Search.each_candidate(
  self,
  start: Size,
  end: Size,
  budget: F64,
  visit: fn(Size, F64) -> F64,
) {
  @bounds(start, end).each_candidate(@words.shelves.shelves, budget, visit)
}

fn Search.bounds(self, start: Size, end: Size) -> Bounds {
  Bounds(@tables, start, end, @words.shelves.most_letters())
}

pub fn Search.match_of(self, entry: Size, start: Size, end: Size) -> Match {
  Entry { word, price, .. } = @words.entries[entry]
  Match { entry, start, end, cost: price + cost_of(@channel, word, @observed[start..end]) }
}

// Visits every match from one of `starts` to a later one of `ends` that costs no more than the
// budget, and perhaps some others. `visit` returns the budget for the rest of the search.
pub fn Search.each_match(self, starts: Starts, ends: [Size], budget: F64, visit: fn(Match) -> F64) {
  var most = budget
  for end in ends {
    for start in starts.places {
      // A line of dashes has thousands of parts, and nothing to spend on any of them.
      if most < @words.lowest_price { return }
      if start >= end { continue }

      has_capital = starts.lowered.any(((at, _)) => at == start)
      @each_candidate(start, end, most, (entry, _) => {
        loses_capital = has_capital and not starts_with_capital(@words.entries[entry].word)
        most = visit(Match { ..@match_of(entry, start, end), loses_capital })
        most
      })
    }

    for (start, lowered) in starts.lowered {
      if most < @words.lowest_price { return }
      if start >= end { continue }

      lowered.each_candidate(start, end, most, (entry, _) => {
        if capitalized(@words.entries[entry].word) is not none {
          most = visit(Match { ..lowered.match_of(entry, start, end), is_lowered: true })
        }

        most
      })
    }
  }
}

// For each place, returns a cost that no match from there to a later one of `ends` is below. It
// goes only by the words' lengths and weights, so it takes far less time than a search.
pub fn Search.floors(self, ends: [Size]) -> List<F64> {
  var floors = List.filled(@observed.size, F64.infinity())
  for end in ends {
    for at, floor in @bounds(0, end).floors(@words.shelves.shelves) {
      floors[at] = min(floors[at], floor)
    }
  }

  floors
}

// Returns such a cost for a match from any of the starts, given the floors of the text as it
// stands.
pub fn Starts.floor(self, floors: [F64], ends: [Size]) -> F64 {
  var lowest = F64.infinity()
  for at in @places { lowest = min(lowest, floors[at]) }
  for (at, lowered) in @lowered { lowest = min(lowest, lowered.floors(ends)[at]) }
  lowest
}

// Returns the cheapest of those matches, or none if they all cost more than the budget. One that
// keeps its capital wins a tie.
pub fn Search.cheapest(self, starts: Starts, ends: [Size], budget: F64) -> Match? {
  claim if result is some(found) and found.is_lowered { not starts.lowered.is_empty() }

  var best: Match? = none, most = budget
  var best_keeping: Match? = none, most_keeping = budget
  @each_match(starts, ends, budget, found => {
    if found.cost <= most { (best, most) = (found, found.cost) }
    if found.cost <= most_keeping and not found.loses_capital {
      (best_keeping, most_keeping) = (found, found.cost)
    }

    min(most + tie, most_keeping)
  })

  if most_keeping <= most + tie { best_keeping else best } else { best }
}
