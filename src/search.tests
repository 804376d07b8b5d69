import random
import /tests/texts { random_text }
import ./fixtures { random_channel }

test "no match costs less than its floor" (seed: Int) {
  set_time_limit(120s)
  var rng = random.new(seed)
  channel = random_channel(rng.below(12), edit rng)
  words = WordList(Map.of_pairs(List.filled_by(rng.between(1, 5), _ => {
    (random_text("aabbc", 1, 6, edit rng), F64(rng.between(1, 100)))
  })))

  observed = random_text("aabbcAB", 1, each(5, 64), edit rng).char_list()
  ends: List<Size> = [observed.size, rng.between(1, observed.size)]
  search = Search(channel, words, observed)
  starts = search.starts_at([rng.below(observed.size)], true)
  cheapest = search.cheapest(starts, ends, F64.infinity()) else panic("any word can match")
  expect search.floors(ends).lowest(starts) <= cheapest.cost
}
