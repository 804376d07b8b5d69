import editcosts { learn }
import ./sources { chance, examples_of, habit, sample, written }
import ./texts { WordPairs }

test "the rates of a source's substitutions, omissions and insertions are recovered" {
  model = learn(sample(600, [habit("a", "o", 0.3), habit("h", "", 0.5), habit("l", "1", 0.1)]))
  expect chance(model, "a", "o").is_near(0.3, 0.06)
  expect chance(model, "h", "").is_near(0.5, 0.06)
  expect chance(model, "l", "1").is_near(0.1, 0.04)
  expect chance(model, "t", "t") > 0.98

  // For each comma that's inserted, the source moves past seven gaps.
  commas = learn(written("ab>a,b cde ".repeat(50)))
  expect (chance(commas, "", ",") / chance(commas, "", "")).is_near(1.0 / 8.0, 0.001)
}

test "a confusion is learned in one direction only" {
  model = learn(sample(200, [habit("a", "o", 0.3)]))
  expect model.cost("o", "a") > model.cost("a", "o") + 8.0
}

test "passes settle an alignment that one pair leaves open" {
  // By itself, ab>x could drop either letter. The other examples show that it's b.
  model = learn(written("ab>x cb>c db>d ac>xc"))
  expect chance(model, "a", "x") > 0.6 and chance(model, "b", "x") < 0.05
}

test "the chances settle however many examples came out right" {
  var examples = written("modern>modem corner>comer burn>bum barn rain")
    + written("hat>at hen>en hill>ill house>ouse the she chat")
  examples.grow_by(each(1000, 100_000), editcosts.Example { intended: "zz", observed: "zz" })
  model = learn(examples)

  // Once rn → m is a rule, nothing is left to suggest n → m. And n was read right, unlike p.
  expect model.rank("tom", ["ton", "top", "torn"]).map(guess => guess.candidate)
    == ["torn", "top", "ton"]
  expect model.confusions[0].intended == "h" and model.confusions[0].rate.is_near(1.0, 0.005)
}

test "an edit that was never seen is costly, but possible" {
  model = learn(sample(200, [habit("a", "o", 0.3)]))
  unseen = model.cost("hat", each("hit", "ht", "haat", "hжt", "", "xyz"))
  expect unseen.is_finite() and unseen > model.cost("hat", "hot") + 8.0
}

test "with no examples, fewer edits are still cheaper" {
  model = learn([])
  expect model.cost("cat", "cat") < model.cost("cat", "cut") < model.cost("cat", "cup")
}

test "with no examples, about 8 in 10 characters are kept" {
  model = learn([])

  // The source passes one more gap for "a" than for "".
  expect (chance(model, "a", "a") / chance(model, "", "").powi(2)).is_near(0.8, 0.01)
}

test "a repeated example weighs more" {
  model = learn(written("a>b a>b a>b a>c"))
  expect (chance(model, "a", "b") / chance(model, "a", "c")).is_near(3.0, 0.3)
}

test "any text can come from any other" (pairs: WordPairs, intended: Text, observed: Text) {
  cost = learn(examples_of(pairs)).cost(intended, observed)
  expect cost.is_finite() and cost > 0.0
}

test "a character that the source has written is a likelier mistake than one that it never has" {
  model = learn(written("a>0 b"))
  expect model.cost("b", "0") + 10.0 < model.cost("b", "1")
}

test "the order of one word's mistakes doesn't decide ties in the table" {
  expect learn(written("a>x a>y")).confusions == learn(written("a>y a>x")).confusions
}

test "the order of the examples doesn't matter" (pairs: WordPairs) {
  examples = examples_of(pairs)
  (forward, backward) = (learn(examples), learn(examples.reversed()))
  expect forward.confusions == backward.confusions
  for example in examples {
    expect forward.cost(example.intended, example.observed)
      == backward.cost(example.intended, example.observed)
  }
}
