import /tests/texts { Abc, Letters, spelled }
import ./channel { Rewrite }
import ./corpus { Example }
import ./singles { Singles }
import ./symbols { Symbol, symbols_of }

fn rule_for(intended: Str, observed: Str) -> Rule {
  symbols = intended.char_list().map(char => Symbol.char(char))
  Rule {
    rewrite: Rewrite { intended: symbols, observed: observed.char_list() },
    used: 1.0,
    tried: 9.0,
  }
}

test "a rule's chance is fitted to the times that it's tried" {
  var examples = List<Example>()
  for (intended, observed, times) in [
    ("rn", "m", 500),
    ("rn", "in", 100),
    ("rn", "rn", 400),
    ("nr", "nr", 9000),
  ] {
    examples.grow_by(times, Example { intended, observed })
  }

  pairs = corpus.distinct_pairs(examples)
  rules: List<Rule> = [rule_for("rn", "m"), rule_for("rn", "in"), rule_for("nr", "m")]
  var channel = Channel(Singles(Frozen.of(corpus.alphabet_of(pairs)), Map()), rules)
  fit(edit channel, pairs)

  expect channel.rules[0].chance().is_near(0.5, 0.01)
  expect channel.rules[1].chance().is_near(0.2, 0.01)
  expect channel.rules[2].chance() == 0.0
}

test "a rule that only inserts is tried at each gap that no earlier rule has taken" {
  var examples = List<Example>()
  for (intended, observed, times) in [
    ("", "ab", 1000),
    ("", "cd", 2000),
    ("", "", 1000),
    ("rn", "m", 1000),
  ] {
    examples.grow_by(times, Example { intended, observed })
  }

  pairs = corpus.distinct_pairs(examples)
  rules: List<Rule> = [rule_for("", "ab"), rule_for("rn", "m"), rule_for("", "cd")]
  var channel = Channel(Singles(Frozen.of(corpus.alphabet_of(pairs)), Map()), rules)
  fit(edit channel, pairs)

  // A gap comes up again after each insertion, and "rn" has one on either side.
  expect channel.rules[0].chance().is_near(1.0 / 9.0, 0.001)
  expect channel.rules[2].chance().is_near(2.0 / 8.0, 0.001)
}

type Short = Letters<Abc, 4>
type Zeros = Int where 0 <= it <= 9

test "once fitting has ended, another pass saves next to nothing" (
  words: [(Short, Short)],
  zeros: Zeros,
) {
  examples = words.first_items(12)
    .map(((from, to)) => Example { intended: spelled(from), observed: spelled(to) })

  // From one to a billion other examples came out right.
  var pairs = corpus.distinct_pairs(examples)
  pairs.push(Pair { intended: symbols_of("z"), observed: ['z'], times: F64(10).powi(zeros) })

  var channel = Channel(Singles(Frozen.of(corpus.alphabet_of(pairs)), Map()), [])
  fit(edit channel, pairs)
  fitted = reestimate(edit channel, pairs)

  // With no mistakes the cost can round to 0, so a hundredth of a bit is allowed too.
  expect reestimate(edit channel, pairs) > 0.99 * fitted - 0.01
}
