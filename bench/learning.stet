// Times learning from sources whose mistakes make hundreds of rules. Fails if it's slower than the
// README promises, or if the typist's model guesses badly.

import editcosts { Example, WordList }
import random
import ./measure { check, timed }
import ./typist { typed_line, with_slip }
import ./vocabulary { Language, random_line, random_word }

// Every tenth line has a word in front, which is its own first word or else another.
fn lines_with_extra_words(count: Size, is_doubled: Bool, edit rng: random.Rng) -> List<Example> {
  List.filled_by(count, at => {
    intended = random_line(10, edit rng)
    extra = if is_doubled { copy intended.cut(' ').0 } else { random_word(edit rng) }
    Example { observed: if at % 10 == 0 { "{extra} {intended}" } else { intended }, intended }
  })
}

fn time_typist(edit rng: random.Rng) {
  language = Language(2000, edit rng)
  examples = List.filled_by(8000, _ => typed_line(language, edit rng))
  model =
    timed("learn 8000 lines with a typist's slips", 60s, () => editcosts.learn(examples)).result

  words = WordList(language.weights)
  var found = 0
  for _ in 0..1000 {
    word = language.words[rng.below(language.words.size)]
    var typed = copy word
    while typed == word { typed = with_slip(word, edit rng) }
    found += Int(model.look_up(typed, words)[0].candidate == word)
  }

  Console.print("  of 1000 mistyped words, found {found}")
  check(found >= 970, "too few of the originals came first")
}

fn main() {
  var rng = random.new(1)
  for (count, time_limit) in [(2000, 20s), (4000, 40s)] {
    for (kind, is_doubled) in [("doubled", true), ("extra", false)] {
      examples = lines_with_extra_words(count, is_doubled, edit rng)
      _ = timed(
        "learn {count} lines with {kind} words",
        time_limit,
        () => editcosts.learn(examples),
      )
    }
  }

  time_typist(edit rng)
}
