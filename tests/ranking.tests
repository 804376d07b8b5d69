import editcosts { BadWeight, Model, learn }
import ./answers { names }
import ./sources { examples_of, habit, sample }
import ./texts { Word, WordPairs, spelled }

fn mistaking(intended: Str) -> Model { learn(sample(200, [habit(intended, "o", 0.3)])) }

test "two sources rank the same input differently" {
  expect names(mistaking("a").rank("hot", ["hit", "hat", "mist"])) == ["hat", "hit", "mist"]
  expect names(mistaking("i").rank("hot", ["hat", "hit", "mist"])) == ["hit", "hat", "mist"]
}

test "a common word beats a rare one that needs no edits" {
  model = mistaking("a")
  expect names(model.rank("hot", ["hat", "hot"])) == ["hot", "hat"]
  expect names(model.rank_weighted("hot", Map.of_pairs([("hot", 1.0), ("hat", 50.0)])))
    == ["hat", "hot"]
}

test "ties keep their order, and a repeated candidate counts once" {
  guesses = learn([]).rank("cat", ["cut", "cot", "cut"])
  expect names(guesses) == ["cut", "cot"]
  expect guesses.all(guess => guess.probability == 0.5)
}

test "no candidates or no room give no guesses" {
  expect learn([]).rank("cat", []).is_empty()
  expect learn([]).rank("cat", ["cat"], 0).is_empty()
}

test "a ranking has the best ten guesses unless the caller says otherwise" {
  // Each candidate is one letter worse than the next.
  candidates = List.filled_by(12, at => "cat" + "s".repeat(11 - at))
  expected = candidates.reversed().first_items(10)
  model = learn([])
  expect names(model.rank("cat", candidates)) == expected
  expect names(model.rank_weighted("cat", Map.of(candidates, word => (word, 1.0)))) == expected
}

test "a weight has to be a finite number above 0" {
  weights: Map<Text, F64> =
    Map.of_pairs([("cat", 1.0), ("cut", each(0.0, -1.0, F64.nan(), F64.infinity()))])
  expect learn([]).rank_weighted("cat", weights) fails BadWeight { candidate: "cut" }
  expect BadWeight { candidate: "cut" }.text()
    == `the weight of "cut" has to be a finite number above 0`
}

test "extreme weights and hopeless candidates still get probabilities" {
  weights: Map<Text, F64> =
    Map.of_pairs([("a", 5e-324), ("b", F64.max_value()), ("c", F64.max_value())])
  guesses = learn([]).rank_weighted("ж".repeat(300), weights)
  expect guesses.map(guess => (guess.candidate, guess.probability))
    == [("b", 0.5), ("c", 0.5), ("a", 0.0)]
}

test "a ranking follows Bayes' rule" (
  pairs: WordPairs,
  seen: Word,
  counts: [(Word, u8)],
  limit: u8,
) {
  model = learn(examples_of(pairs))
  observed = spelled(seen)
  weights = Map.of(counts, ((word, count)) => (spelled(word), F64(count) + 1.0))
  total = weights.map((word, weight) => weight * sources.chance(model, word, observed)).sum()

  guesses = model.rank_weighted(observed, weights, weights.size)
  expect names(guesses).sorted() == weights.keys().sorted()
  for at, guess in guesses {
    expected = weights[guess.candidate] * sources.chance(model, guess.candidate, observed) / total
    expect (guess.probability / expected).is_near(1.0, 1e-9)
    expect at == 0 or guess.probability <= guesses[at - 1].probability
    expect guess.cost == model.cost(guess.candidate, observed)
    expect guess.explanation == model.explain(guess.candidate, observed)
  }

  expect model.rank_weighted(observed, weights, limit) == guesses.first_items(limit)
}
