// Times lookups and a page with a list of DNA sequences, which the bounds do little for. It takes
// minutes, and there's no limit that it has to meet.

import editcosts { Example, WordList }
import random
import ./measure { timed }

fn random_base(edit rng: random.Rng) -> Char { Char("ACGT"[rng.below(4)]) }

fn random_sequence(edit rng: random.Rng) -> Text {
  Text.from_chars(List.filled_by(50, _ => random_base(edit rng)))
}

// One base in 25 is read at random, so 3 in 100 come out wrong.
fn misread(sequence: Str, edit rng: random.Rng) -> Text {
  bases = sequence.char_list()
  Text.from_chars(bases.map(base => if rng.chance(0.04) { random_base(edit rng) } else { base }))
}

fn main() {
  var rng = random.new(1)
  listed = List.filled_by(100_000, _ => random_sequence(edit rng))
  words = WordList(Map.of(listed, sequence => (sequence, 1.0)))
  model = editcosts.learn(listed[..2000].map(intended => Example {
    intended,
    observed: misread(intended, edit rng),
  }))

  queries = List.filled_by(300, _ => misread(listed[rng.below(listed.size)], edit rng))
  lookups = timed("300 lookups", none, () => queries.sum(query => model.look_up(query, words).size))
  Console.print("  {lookups.result} guesses")

  page = timed("correct a page of them", none, () => model.correct(queries.join(" "), words))
  Console.print("  {page.result.changes.size} changes")
}
