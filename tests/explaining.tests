import editcosts { Edit, Explanation, learn }
import ./sources { examples_of, written }
import ./texts { Word, WordPairs, spelled }

fn explained(intended: Str, observed: Str) -> Text { learn([]).explain(intended, observed).text() }

test explained {
  "cat", "cat"         => "no edits"
  "", ""               => "no edits"
  "cat", "cut"         => `"a" → "u" at 1`
  "cat", "at"          => `"c" → "" at 0`
  "cat", "cats"        => `"" → "s" at 3`
  "", "a"              => `"" → "a" at 0`
  // Of alignments that tie, it takes the one that keeps a letter first.
  "ball", "bal"        => `"l" → "" at 3`
  "bal", "ball"        => `"" → "l" at 3`
  "né là", "nélá"      => `" " → "" at 3, "à" → "á" at 5`
  "a\\b", "a\u{3164}b" => `"\\" → "\u{3164}" at 1`
  "a\tb", "a\"b"       => `"\u{9}" → "\"" at 1`
}

test "the explanation follows what was learned" {
  expect learn(written("ab>x cb>c ac>xc")).explain("ab", "x").text()
    == `"a" → "x" at 0, "b" → "" at 1`
  expect learn(written("ab>x ac>c cb>cx")).explain("ab", "x").text()
    == `"a" → "" at 0, "b" → "x" at 1`
}

test "an edit's cost is in bits" {
  // The source replaces one a in four, and drops one b in eight.
  model = learn(written("a>o a a a b> b b b b b b b ".repeat(1000)))
  [replaced, dropped] = model.explain("ab", "o").edits else panic("there are two edits")
  expect replaced.cost.is_near(2.0, 0.01) and dropped.cost.is_near(3.0, 0.01)

  // Nothing else happens here but stopping, which is all that happens when "" stays "".
  inserted = model.explain("", "x")
  expect inserted.cost.is_near(inserted.edits[0].cost + model.cost("", ""), 1e-9)
}

test "the edits turn the intended text into the observed one" (
  pairs: WordPairs,
  from: Word,
  to: Word,
) {
  model = learn(examples_of(pairs))
  (intended, observed) = (spelled(from), spelled(to))
  explanation = model.explain(intended, observed)
  expect explanation.apply(intended) == observed
  expect explanation.edits.all(change => change.intended != change.observed and change.cost > 0.0)
  expect explanation.cost >= explanation.edits.sum(change => change.cost)
  expect explanation.cost >= model.cost(intended, observed) - 1e-9
}

test "any two texts have an explanation" (intended: Text, observed: Text) {
  set_time_limit(120s)
  expect learn([]).explain(intended, observed).apply(intended) == observed
}

fn applied(edits: [(Size, Str, Str)], text: Str) -> Text? {
  changes = edits.map(((at, intended, observed)) => Edit {
    at,
    intended,
    observed,
    place: :anywhere,
    cost: 1.0,
  })

  Explanation { edits: changes, cost: 1.0 }.apply(text)
}

test "edits are refused by a text that they don't fit" {
  expect applied([(0, "", "s"), (0, "c", "k"), (2, "t", "")], "cats") == "skas"
  expect applied([(1, "a", "u")], "cot") is none
  expect applied([(4, "", "s")], "cat") is none
  expect applied([(2, "t", "p"), (0, "c", "k")], "cat") is none
  expect applied([(0, "ca", "k"), (1, "a", "u")], "cat") is none
  expect applied([(1, "", "x")], "é") is none
}
