// Finds the listed words that could have come out as some part of an observed text.
//
// Bounds only decide which words aren't worth trying. Each word that's found has its true cost.

import ./bounds { Bounds }
import ./capitals { capitalized, small_of, starts_with_capital }
import ./chance_tables { ChanceTables }
import ./channel { Channel }
import ./lattice { cost_of }
import ./tally { Tally }
import ./word_list { Entry, WordList }

// The word at position `entry` of the list came out as the characters from `start` up to `end`. The
// cost includes the word's price.
pub data Match { entry: Size, start: Size, end: Size, cost: F64, casing: Casing }

// What a match does with its first character.
pub type Casing =
  // It's a capital that was read as its small letter, and the word starts with a small letter.
  | lowered
  // It could have been read like that but wasn't, and the word has no capital of its own.
  | capital_lost
  // Neither of those.
  | as_written

// Whether a match makes a change is up to the reading that it's part of.
pub fn Match.tally(self) -> Tally {
  Tally { cost: @cost, lost_capitals: Int(@casing == :capital_lost) }
}

// If neither beats the other, returns the one that costs less, or else the later one.
fn better_of(earlier: Match, later: Match) -> Match {
  (cheaper, dearer) = if later.cost <= earlier.cost { (later, earlier) } else { (earlier, later) }
  if dearer.tally().beats(cheaper.tally()) { dearer } else { cheaper }
}

pub type Search {
  pub readonly channel: read Channel,
  pub readonly words: read WordList,
  pub readonly observed: List<Char>,
  tables: ChanceTables,
}

pub fn Search.new(channel: Channel, words: WordList, observed: [Char]) -> Search {
  tables = ChanceTables(channel, words.shelves.alphabet, observed, words.shelves.most_letters())
  Search { channel, words, observed, tables }
}

// A place where a match may begin, and one way to read the character there.
pub type Start { at: Size, letter: FirstLetter }

// A capital that may be read as a small letter has two starts. One reads it as it stands, and the
// other has a search of the text with the small letter in its place.
type FirstLetter = plain | capital | lowered(Search)

pub spec fn Start.is_lowered(self) -> Bool { @letter is :lowered(_) }

// The starts that read the text as it stands come first.
pub fn Search.starts_at(self, places: [Size], capitals: Bool) -> List<Start> {
  claim capitals or every start in result { not start.is_lowered() }

  var starts = places.map(at => Start { at, letter: :plain })
  if not capitals { return starts }

  for index, at in places {
    small = small_of(@observed[at]) else continue
    lowered = Search(@channel, @words, @observed[..at] + [small] + @observed[at + 1..])
    starts[index].letter = :capital
    starts.push(Start { at, letter: :lowered(lowered) })
  }

  starts
}

// Returns none if the word can't be matched from this start.
fn Start.casing_for(self, word: Str) -> Casing? {
  match @letter {
    :plain => :as_written
    :capital => if starts_with_capital(word) { :as_written } else { :capital_lost }
    :lowered(_) => if capitalized(word) is none { none } else { :lowered }
  }
}

// Visits every word whose match with the characters from `start` up to `end` may be within the
// budget. `visit` gets its position in the list and the least that the match can cost, and returns
// the budget for the rest of the search.
pub fn Search.each_candidate(
  self,
  start: Size,
  end: Size,
  budget: F64,
  visit: fn(Size, F64) -> F64,
) {
  @bounds(start, end).each_candidate(@words.shelves.shelves, budget, visit)
}

fn Search.bounds(self, start: Size, end: Size) -> Bounds {
  Bounds(@tables, start, end, @words.shelves.most_letters())
}

// Returns the cost of a word being chosen, and coming out as the characters from `start` up to
// `end`.
pub fn Search.cost(self, entry: Size, start: Size, end: Size) -> F64 {
  Entry { word, price, .. } = @words.entries[entry]
  price + cost_of(@channel, word, @observed[start..end])
}

// Visits every match from one of `starts` to a later one of `ends` that costs no more than the
// budget, and perhaps some others. `visit` returns the budget for the rest of the search.
pub fn Search.each_match(
  self,
  starts: [Start],
  ends: [Size],
  budget: F64,
  visit: fn(Match) -> F64,
) {
  var most = budget
  for end in ends {
    for start in starts {
      // A line of dashes has thousands of parts, and nothing to spend on any of them.
      if most < @words.lowest_price { return }
      if start.at >= end { continue }

      search = if start.letter is :lowered(lowered) { lowered } else { self }
      search.each_candidate(start.at, end, most, (entry, _) => {
        casing = start.casing_for(@words.entries[entry].word) else return most
        cost = search.cost(entry, start.at, end)
        most = visit(Match { entry, start: start.at, end, cost, casing })
        most
      })
    }
  }
}

// For each place, a cost that no match from there to a later one of `ends` is below.
pub type Floors { ends: [Size], by_place: List<F64> }

// Floors go only by the words' lengths and weights, so they take far less time than a search.
pub fn Search.floors(self, ends: [Size]) -> Floors {
  var by_place = List.filled(@observed.size, F64.infinity())
  for end in ends {
    for at, floor in @bounds(0, end).floors(@words.shelves.shelves) {
      by_place[at] = min(by_place[at], floor)
    }
  }

  Floors { ends, by_place }
}

// Returns a cost that no match from any of the starts is below.
pub fn Floors.lowest(self, starts: [Start]) -> F64 {
  var lowest = F64.infinity()
  for start in starts {
    lowest = min(lowest, match start.letter {
      :plain | :capital => @by_place[start.at]
      :lowered(search) => search.floors(@ends).by_place[start.at]
    })
  }

  lowest
}

// Returns the best match from one of `starts` to a later one of `ends`, or none if they all cost
// more than the budget.
pub fn Search.best_match(self, starts: [Start], ends: [Size], budget: F64) -> Match? {
  claim if result is some(found) and found.casing == :lowered {
    any start in starts { start.is_lowered() }
  }

  var best: Match? = none, most = budget
  @each_match(starts, ends, budget, found => {
    invariant if best is some(it) and it.casing == :lowered {
      any start in starts { start.is_lowered() }
    }

    if found.cost <= most {
      winner = better_of(best else found, found)
      (best, most) = (winner, min(budget, winner.tally().budget()))
    }

    most
  })

  best
}
