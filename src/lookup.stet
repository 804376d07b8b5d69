// Narrows a word list to the few words that decide a ranking.

import ./bounds { rounding }
import ./channel { Channel }
import ./search { Search }
import ./word_list { WordList }

// Words are left out in two ways. Those of each have at most this much of the chance of the
// likeliest word, so no probability is off by more than twice as much.
const most_left_out = 0.0045

// Returns the weights, in the list's order, of the `limit` likeliest originals of a text, of any
// that tie with them, and of enough others that their probabilities hardly change.
pub fn shortlist(channel: Channel, words: WordList, observed: Str, limit: Size) -> Map<Text, F64> {
  claim every word, _ in result { words.has(word) }

  if limit == 0 { return Map() }

  chars = observed.char_list()
  search = Search(channel, words, chars)

  // All the words that cost this much more than the likeliest are together too little to matter.
  margin = (F64(words.entries.size) / most_left_out).log2()

  // `to_beat` is just above the highest of the `limit` lowest costs. For a word that can't be below
  // it, a bound will do.
  var lowest = Heap<F64>(), to_beat = F64.infinity(), best = F64.infinity()
  var candidates = List<(F64, Size)>()
  search.each_candidate(0, chars.size, to_beat, (entry, least_cost) => {
    cost = if least_cost > to_beat { least_cost } else { search.cost(entry, 0, chars.size) }

    candidates.push((cost, entry))
    if cost < to_beat {
      best = min(best, cost)
      lowest.push(cost, (a, b) => a > b)
      if lowest.size > limit { lowest.pop((a, b) => a > b) }
      if lowest.size == limit and lowest.peek() is some(highest) { to_beat = highest + rounding }
    }

    max(to_beat, best + margin)
  })

  // The least likely are left out first.
  candidates.sort_by(((cost, _)) => -cost)
  var kept = List<Size>(), left_out = 0.0
  for (cost, entry) in candidates {
    left_out += (best - cost).exp2()
    if cost <= to_beat or left_out > most_left_out { kept.push(entry) }
  }

  Map.of(kept.sorted(), at => (words.entries[at].word, words.entries[at].weight))
}
