// Times corrections of long runs that are like no word, with 100,000 words. Fails if one is slower
// than the README promises, or if its answer has changed.

import editcosts { Correction, Example, Model, UnknownCost, WordList }
import random
import ./measure { check, timed }
import ./vocabulary { random_weights, random_word, with_capital }

const time_limit = 3s

const entry = "Introduction........................................12"
const address = "https://www.example.org/docs/getting-started/index.html"

fn small_model() -> Model {
  mistakes = [
    ("modern", "modem"),
    ("corner", "comer"),
    ("burn", "bum"),
    ("of the", "ofthe"),
    ("together", "to gether"),
    ("bell", "bel!"),
  ]

  editcosts.learn(mistakes.flat_map(((intended, observed)) => {
    List.filled(4, Example { intended, observed: intended }) + [Example { intended, observed }]
  }))
}

data Setup { model: Model, listed: List<Text>, words: WordList }

fn Setup.correct(self, name: Str, text: Str, per_run: F64, capitals: Bool) -> Correction {
  label = "{name}, at {per_run} bits, capitals {if capitals { "on" } else { "off" }}"
  timed(
    label,
    time_limit,
    () => @model.correct(text, @words, UnknownCost { per_run }, capitals),
  ).result
}

fn check_answer(correction: Correction, text: Str, cost: F64) {
  is_same = correction.text == text and correction.cost.is_near(cost, 0.005)
  check(is_same, "the answer was {correction.text}, at {correction.cost}")
}

fn Setup.capitalized_word(self, edit rng: random.Rng) -> Text {
  with_capital(@listed[rng.below(@listed.size)])
}

// The answers are those of a search that aligned every word with every long part.
fn Setup.time_known_cases(self, capitals: Bool, edit rng: random.Rng) {
  check_answer(@correct(entry, entry, 1000.0, capitals), entry, 1108.0)
  (forced, cost) = if capitals {
    ("Iktisdeyio nviauhaasp", 1647.98)
  } else {
    ("dnrgdvswio nviauhaasp", 1669.83)
  }

  check_answer(@correct(entry, entry, 1e6, capitals), forced, cost)
  for per_run in [1000.0, 1e6] {
    check_answer(@correct(address, address, per_run, capitals), "tswlwriagd saetvistad", 1072.755)
  }

  contents = "{entry}\n".repeat(300)
  check_answer(@correct("300 entries", contents, 10.0, capitals), contents, 35_400.0)

  runs = List.filled_by(300, _ => List.filled_by(5, _ => @capitalized_word(edit rng)).join(""))
  _ = @correct("300 runs of five words", runs.join(" "), 10.0, capitals)
}

// Returns 20 to 64 characters of words, numbers, punctuation and letters that no word has.
fn Setup.random_run(self, edit rng: random.Rng) -> Text {
  size = rng.between(20, 64)
  var run = ""
  while run.char_count() < size {
    run.add(match rng.below(7) {
      0 => random_word(edit rng)
      1 => @capitalized_word(edit rng)
      2 => random_word(edit rng).upper_ascii()
      3 => "{rng.below(10_000)}"
      4 => "жд".repeat(rng.between(1, 10))
      5 => "/"
      else => ["...", "--", "(_"][rng.below(3)].repeat(rng.between(1, 15))
    })
  }

  copy run.first_chars(size)
}

fn Setup.time_random_runs(self, edit rng: random.Rng) {
  for _ in 0..12 {
    run = @random_run(edit rng)
    _ = @correct(run, run, F64(10).powi(rng.between(2, 6)), rng.chance(0.5))
  }

  for capitals in [false, true] {
    page = List.filled_by(300, _ => @random_run(edit rng)).join(" ")
    _ = @correct("300 random runs", page, 10.0, capitals)
  }
}

fn main() {
  var rng = random.new(1)
  weights = random_weights(100_000, 0.0, edit rng)
  setup = Setup { model: small_model(), listed: weights.keys(), words: WordList(weights) }
  setup.time_random_runs(edit rng)
  for capitals in [false, true] { setup.time_known_cases(capitals, edit rng) }
}
