// Times the package on a made-up scanner, and compares how often it finds the original with how
// often plain edit distance does. Fails if it doesn't do better.

import editcosts { Example, Model }
import random
import ./scanner { random_line, random_word, scanned }

fn timed_learn(count: Size, words: Size, edit rng: random.Rng) -> Model {
  examples = List.filled_by(count, _ => scanned(random_line(words, edit rng), edit rng))
  start = Clock.monotonic()
  model = editcosts.learn(examples)
  took = Clock.monotonic() - start
  rules = model.confusions.count(
    row => row.place != :anywhere or max(row.intended.size, row.observed.size) > 1
  )
  Console.print(
    "learn {count} examples of {words.with_noun("word", "words")}: {took}, {rules} rules"
  )
  model
}

fn edit_distance(a: Str, b: Str) -> Int {
  var row = List.filled_by(b.size + 1, j => Int(j))
  for i in 0..a.size {
    var next: List<Int> = [i + 1]
    for j in 0..b.size {
      next.push(min(row[j] + Int(a[i] != b[j]), min(row[j + 1], next[j]) + 1))
    }

    row = next
  }

  row[b.size]
}

fn main() -> u8 {
  var rng = random.new(1)
  model = timed_learn(100_000, 1, edit rng)
  _ = timed_learn(2000, 10, edit rng)
  _ = timed_learn(3, 250, edit rng)

  dictionary = List.filled_by(100_000, _ => random_word(edit rng))
  var queries = List<Example>()
  while queries.size < 50 {
    query = scanned(dictionary[rng.below(dictionary.size)], edit rng)
    if query.observed != query.intended { queries.push(query) }
  }

  start = Clock.monotonic()
  found =
    queries.count(query => model.rank(query.observed, dictionary)[0].candidate == query.intended)
  Console.print("rank {dictionary.size} candidates: {(Clock.monotonic() - start) / queries.size}")

  plain = queries.count(
    query => dictionary.min_by(word => edit_distance(word, query.observed)) == query.intended
  )
  Console.print("of {queries.size} misread words, found {found}, and edit distance found {plain}")
  if found > plain { 0 } else { 1 }
}
