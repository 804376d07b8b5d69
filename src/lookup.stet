// Narrows a word list to the few words that decide a ranking.

import ./channel { Channel }
import ./search { Search }
import ./word_list { WordList }

// The words that are left out have at most this much of the chance of those that are kept, so no
// probability is off by more.
const most_left_out = 0.005

// Each further pass takes in words that cost up to so many bits more.
const widening = 3.0

// Returns the weights, in the list's order, of the `limit` likeliest originals of a text, of any
// that tie with them, and of enough others that their probabilities hardly change.
pub fn shortlist(channel: Channel, words: WordList, observed: Str, limit: Size) -> Map<Text, F64> {
  if limit == 0 { return Map() }

  chars = observed.char_list()
  search = Search(channel, words, chars)
  var costs = Map<Size, F64>(), lowest = Heap<F64>(), budget = F64.infinity()
  var left_out = search.each_match([0], [chars.size], budget, found => {
    costs[found.entry] = found.cost
    lowest.push(found.cost, (a, b) => a > b)
    if lowest.size > limit { lowest.pop((a, b) => a > b) }
    if lowest.size == limit and lowest.peek() is some(highest) { budget = highest }
    budget
  })

  while left_out > most_left_out * costs.values().sum(cost => (-cost).exp2()) {
    budget += widening
    left_out = search.each_match([0], [chars.size], budget, found => {
      costs[found.entry] = found.cost
      budget
    })
  }

  Map.of(costs.keys().sorted(), at => (words.entries[at].word, words.entries[at].weight))
}
