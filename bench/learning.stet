// Times learning from sources whose mistakes make hundreds of rules. Fails if it's slower than the
// README promises, or if the typist's model guesses badly.

import editcosts { Example, Model, WordList }
import random
import ./failed { Failed }
import ./scanner { random_line, random_word }
import ./typist { Language, with_slip }

fn timed_learn(name: Str, examples: [Example], time_limit: Duration) -> Model {
  start = Clock.monotonic()
  model = editcosts.learn(examples)
  took = Clock.monotonic() - start
  Console.print("learn {examples.size} lines with {name}: {took}")
  if took > time_limit { fail Failed { why: "learning was too slow" } }
  model
}

// Every tenth line has a word in front, which is its own first word or else another.
fn lines_with_extra_words(count: Size, is_doubled: Bool, edit rng: random.Rng) -> List<Example> {
  List.filled_by(count, at => {
    intended = random_line(10, edit rng)
    extra = if is_doubled { copy intended.cut(' ').0 } else { random_word(edit rng) }
    Example { observed: if at % 10 == 0 { "{extra} {intended}" } else { intended }, intended }
  })
}

fn time_typist(edit rng: random.Rng) {
  language = Language(2000, edit rng)
  examples = List.filled_by(8000, _ => language.typed_line(edit rng))
  model = timed_learn("a typist's slips", examples, 60s)

  words = WordList(language.weights)
  var found = 0
  for _ in 0..1000 {
    word = language.words[rng.below(language.words.size)]
    var typed = copy word
    while typed == word { typed = with_slip(word, edit rng) }
    found += Int(model.look_up(typed, words)[0].candidate == word)
  }

  Console.print("  of 1000 mistyped words, found {found}")
  if found < 970 { fail Failed { why: "too few of the originals came first" } }
}

fn main() {
  var rng = random.new(1)
  for (count, time_limit) in [(2000, 20s), (4000, 40s)] {
    _ = timed_learn("doubled words", lines_with_extra_words(count, true, edit rng), time_limit)
    _ = timed_learn("extra words", lines_with_extra_words(count, false, edit rng), time_limit)
  }

  time_typist(edit rng)
}
