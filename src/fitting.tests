import /tests/texts { Abc, Letters, spelled }
import ./corpus { Example }
import ./fixtures { rule_of, untrained_for }
import ./symbols { symbols_of }

// Each example is given so many times. Returns the chances that the rules are fitted to.
fn fitted_chances(rewrites: [(Str, Str)], counted: [(Str, Str, Int)]) -> List<F64> {
  pairs = corpus.distinct_pairs(counted.flat_map(((intended, observed, times)) => {
    List.filled(times, Example { intended, observed })
  }))

  var channel = untrained_for(pairs, rewrites.map(((from, to)) => rule_of(from, to, 0.1)))
  fit(edit channel, pairs)
  channel.rules.map(rule => rule.chance())
}

test "a rule's chance is fitted to the times that it's tried" {
  chances = fitted_chances(
    [("rn", "m"), ("rn", "in"), ("nr", "m")],
    [("rn", "m", 500), ("rn", "in", 100), ("rn", "rn", 400), ("nr", "nr", 9000)],
  )

  expect chances[0].is_near(0.5, 0.01)
  expect chances[1].is_near(0.2, 0.01)
  expect chances[2] == 0.0
}

test "a rule that only inserts is tried at each gap that no earlier rule has taken" {
  chances = fitted_chances(
    [("", "ab"), ("rn", "m"), ("", "cd")],
    [("", "ab", 1000), ("", "cd", 2000), ("", "", 1000), ("rn", "m", 1000)],
  )

  // A gap comes up again after each insertion, and "rn" has one on either side.
  expect chances[0].is_near(1.0 / 9.0, 0.001)
  expect chances[2].is_near(2.0 / 8.0, 0.001)
}

type Short = Letters<Abc, 4>
type Zeros = Int where 0 <= it <= 9

test "once fitting has ended, another pass saves next to nothing" (
  words: [(Short, Short)],
  zeros: Zeros,
) {
  examples = words.first_items(12)
    .map(((from, to)) => Example { intended: spelled(from), observed: spelled(to) })

  // From one to a billion other examples came out right.
  var pairs = corpus.distinct_pairs(examples)
  pairs.push(Pair { intended: symbols_of("z"), observed: ['z'], times: F64(10).powi(zeros) })

  var channel = untrained_for(pairs)
  fit(edit channel, pairs)
  fitted = reestimate(edit channel, pairs)

  // With no mistakes the cost can round to 0, so a hundredth of a bit is allowed too.
  expect reestimate(edit channel, pairs) > 0.99 * fitted - 0.01
}
