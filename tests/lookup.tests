import editcosts { Guess, Model, WordList, learn }
import random
import ./answers { names }
import ./noise { letters, random_model, random_weights }
import ./scanner { nine_words, scanner }
import ./sources { garbled, habit, random_word, sample }
import ./texts { random_text }

fn looked_up(observed: Str, limit: Size) -> List<Text> {
  scanner().look_up(observed, nine_words(), limit).map(guess => {
    "{guess.candidate} {guess.cost.to_fixed(2)} {guess.probability.to_fixed(2)}"
  })
}

test "a guess's probability doesn't depend on how many are asked for" {
  expect looked_up("modem", 2) == ["modern 2.47 0.85", "modem 0.06 0.15"]
  expect looked_up("modem", 1) == ["modern 2.47 0.85"]
  expect looked_up("modem", 0) == []
}

test "a lookup finds words that have nothing in common with the text" {
  expect names(scanner().look_up("ЖЖЖ", nine_words()))
    == ["the", "will", "of", "café", "to", "modem", "modern", "corner", "together"]
}

test "an empty list gives no guesses" {
  expect scanner().look_up("ЖЖЖ", WordList(Map())).is_empty()
}

test "a lookup has ten guesses unless the caller says otherwise, and ties keep the list's order" {
  tied = "zyxwvusrqponm".char_list().map(letter => "c{letter}t")
  words = WordList(Map.of(tied, word => (word, 1.0)))
  expect names(learn([]).look_up("cat", words)) == tied.first_items(10)
}

fn expect_as_ranked(model: Model, observed: Str, weights: Map<Text, F64>, limit: Size) {
  guesses = model.look_up(observed, WordList(weights), limit)
  ranked = model.rank_weighted(observed, weights, limit)
  expect names(guesses) == names(ranked)
  for at, guess in guesses {
    expect guess.probability.is_near(ranked[at].probability, 0.01)
    expect Guess { ..guess, probability: ranked[at].probability } == ranked[at]
  }
}

test "a lookup agrees with the full ranking" (seed: Int) {
  set_time_limit(120s)
  var rng = random.new(seed)
  model = random_model(edit rng)
  weights = random_weights(60, edit rng)
  expect_as_ranked(model, random_text("{letters} ж", 0, 6, edit rng), weights, rng.between(1, 5))
}

test "a lookup of a long text agrees with the full ranking, among short words and long ones" (
  seed: Int,
) {
  set_time_limit(120s)
  var rng = random.new(seed)
  model = random_model(edit rng)
  observed = random_text("{letters}{"ж".repeat(rng.below(30))}", 30, 130, edit rng)
  var weights = random_weights(20, edit rng)
  for _ in 0..rng.below(3) {
    weights[copy observed.first_chars(rng.between(1, 130))] = F64(-rng.below(1075)).exp2()
  }

  expect_as_ranked(model, observed, weights, rng.between(1, 5))
}

test "a lookup agrees with the full ranking on a list of some size" {
  set_time_limit(120s)
  habits = [
    habit("rn", "m", 0.5),
    habit("<h", "", 0.3),
    habit("e>", "ee", 0.4),
    habit("a", "o", 0.2),
  ]
  model = learn(sample(500, habits))
  var rng = random.new(2)
  words = List.filled_by(1000, _ => random_word(edit rng))
  weights = Map.of_pairs(List.filled_by(words.size, at => (words[at], 1.0 / F64(at + 1))))
  limit = each(1, 10)
  for word in words[..10] {
    expect_as_ranked(model, garbled(word, habits, edit rng), weights, limit)
  }
}

test "many unlikely words can together take a share from the likeliest" {
  var weights =
    Map.of_pairs(List.filled_by(2000, at => ("c{Char.of(0x4e00 + u32(at)) else '?'}t", 1.0)))
  weights["cat"] = 1e-4
  model = learn([])
  expect 0.1 < model.rank_weighted("cat", weights, 1)[0].probability < 0.9
  expect_as_ranked(model, "cat", weights, 1)
}

test "chances that are too small for an F64 lose no word" {
  long = "ab".repeat(60)
  weights: Map<Text, F64> = Map.of_pairs([
    ("a", 5e-324),
    ("b", each(1.0, F64.max_value())),
    (long + "a", 1e-300),
    (long + "b", 1e-290),
    (long + long + long, 1.0),
  ])

  expect_as_ranked(scanner(), each("", "a", long, "ж".repeat(60)), weights, each(1, 3))
}
