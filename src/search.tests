import random
import /tests/texts { random_text }
import ./fixtures { random_channel }

test "no match costs less than its floor" (seed: Int) {
  set_time_limit(120s)
  var rng = random.new(seed)
  channel = random_channel(rng.below(12), edit rng)
  words = WordList(Map.of_pairs(List.filled_by(rng.between(1, 5), _ => {
    (random_text("aabbc", 1, 6, edit rng), F64(rng.between(1, 100)))
  })))

  observed = random_text("aabbcAB", 1, each(5, 64), edit rng).char_list()
  ends: List<Size> = [observed.size, rng.between(1, observed.size)]
  search = Search(channel, words, observed)
  starts = search.starts_at([rng.below(observed.size)], true)
  best = search.best_match(starts, ends, F64.infinity()) else panic("any word can match")
  expect search.floors(ends).lowest(starts) <= best.cost
}

// Each match is what it costs beyond 1 bit, and its casing.
fn winner(earlier: (F64, Casing), later: (F64, Casing)) -> Text {
  first = Match { entry: 0, start: 0, end: 1, cost: 1.0 + earlier.0, casing: earlier.1 }
  second = Match { ..first, entry: 1, cost: 1.0 + later.0, casing: later.1 }
  if better_of(first, second) == first { "earlier" } else { "later" }
}

test winner {
  // A kept capital wins a tie, and only a tie.
  (2e-12, :lowered), (0.0, :capital_lost)    => "earlier"
  (0.0, :capital_lost), (2e-12, :as_written) => "later"
  (1e-9, :lowered), (0.0, :capital_lost)     => "later"
  // Otherwise the smallest difference counts.
  (0.0, :as_written), (2e-12, :lowered)      => "earlier"
  (0.0, :as_written), (0.0, :as_written)     => "later"
}
