// Learns from random sources, each with its own mix of mistakes. Whatever they are, and however
// many rules they make, learning should take no longer than aligning each example a fixed number of
// times. That holds on a machine of any speed.

import editcosts { Example }
import random
import ./measure { timed }
import ./scanner { scanned }
import ./typist { with_slip }
import ./vocabulary { Language, random_word }

const most_alignments = 100

type Mistake = slip | misread | doubled | extra_before | extra_after | lost | replaced

fn Mistake.made_in(self, word: Str, edit rng: random.Rng) -> Text {
  match self {
    :slip => with_slip(word, edit rng)
    :misread => scanned(word, edit rng).observed
    :doubled => "{word} {word}"
    :extra_before => "{random_word(edit rng)} {word}"
    :extra_after => word + random_word(edit rng)
    :lost => ""
    :replaced => random_word(edit rng)
  }
}

// The mistakes that befall a whole word are the rarer ones.
fn Mistake.rate(self) -> F64 {
  if self is :slip | :misread { 0.2 } else { 0.01 }
}

fn line_with(mistakes: [Mistake], language: Language?, edit rng: random.Rng) -> Example {
  words = List.filled_by(10, _ => language?.draw(edit rng) else random_word(edit rng))
  written = words.map(word => {
    mistake = mistakes.first_where(it => rng.chance(it.rate())) else return copy word
    mistake.made_in(word, edit rng)
  })

  Example { intended: words.join(" "), observed: written.join(" ") }
}

fn check_pace(name: Str, examples: [Example]) {
  Console.print(name)
  plain = editcosts.learn([])
  aligning = timed("  align", none, () => {
    examples.sum(example => plain.cost(example.intended, example.observed))
  })

  learning = timed("  learn", aligning.took * most_alignments, () => editcosts.learn(examples))
  alignments = learning.took.float_seconds() / aligning.took.float_seconds()
  (bits, rows) = (aligning.result.round(), learning.result.confusions.size)
  Console.print("  {bits} bits, {rows} rows, as slow as {alignments.round()} alignments")
}

fn main() {
  var rng = random.new(1)
  for mistake in Mistake.all {
    mistakes = [mistake, Mistake.all[rng.below(Mistake.all.size)]]
    language: Language? = if rng.chance(0.5) { Language(2000, edit rng) } else { none }
    examples = List.filled_by(rng.between(1000, 2000), _ => line_with(mistakes, language, edit rng))
    check_pace("{examples.size} lines, {mistakes[0]} and {mistakes[1]}", examples)
  }
}
