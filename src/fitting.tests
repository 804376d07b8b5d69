import ./channel { Rewrite }
import ./corpus { Example }
import ./singles { Singles }
import ./symbols { Symbol }

fn rule_for(intended: Str, observed: Str) -> Rule {
  symbols = intended.char_list().map(char => Symbol.char(char))
  Rule {
    rewrite: Rewrite { intended: symbols, observed: observed.char_list() },
    used: 1.0,
    tried: 9.0,
  }
}

test "a rule's chance is fitted to the times that it's tried" {
  var examples = List<Example>()
  for (intended, observed, times) in [
    ("rn", "m", 500),
    ("rn", "in", 100),
    ("rn", "rn", 400),
    ("nr", "nr", 9000),
  ] {
    examples.grow_by(times, Example { intended, observed })
  }

  pairs = corpus.distinct_pairs(examples)
  rules: List<Rule> = [rule_for("rn", "m"), rule_for("rn", "in"), rule_for("nr", "m")]
  var channel = Channel(Singles(Frozen.of(corpus.alphabet_of(pairs)), Map()), rules)
  fit(edit channel, pairs)

  expect channel.rules[0].chance().is_near(0.5, 0.01)
  expect channel.rules[1].chance().is_near(0.2, 0.01)
  expect channel.rules[2].chance() == 0.0
}
