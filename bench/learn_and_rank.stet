// Times learning and ranking with a made-up scanner, and compares how often a ranking finds the
// original with how often plain edit distance does. Fails if it doesn't do better.

import editcosts { Model }
import random
import ./measure { check, timed }
import ./scanner { misread_words, scanned }
import ./vocabulary { random_line, random_word }

fn learn_from_scanner(count: Size, words: Size, edit rng: random.Rng) -> Model {
  examples = List.filled_by(count, _ => scanned(random_line(words, edit rng), edit rng))
  name = "learn {count} examples of {words.with_noun("word", "words")}"
  model = timed(name, none, () => editcosts.learn(examples)).result
  rules = model.confusions.count(
    row => row.place != :anywhere or max(row.intended.size, row.observed.size) > 1
  )
  Console.print("  {rules} rules")
  model
}

fn edit_distance(a: Str, b: Str) -> Int {
  var row = List.filled_by(b.size + 1, j => Int(j))
  for i in 0..a.size {
    var next: List<Int> = [i + 1]
    for j in 0..b.size {
      next.push(min(row[j] + Int(a[i] != b[j]), min(row[j + 1], next[j]) + 1))
    }

    row = next
  }

  row[b.size]
}

fn main() {
  var rng = random.new(1)
  model = learn_from_scanner(100_000, 1, edit rng)
  _ = learn_from_scanner(2000, 10, edit rng)
  _ = learn_from_scanner(3, 250, edit rng)

  dictionary = List.filled_by(100_000, _ => random_word(edit rng))
  queries = misread_words(dictionary, 50, edit rng)
  found = timed("rank {dictionary.size} candidates {queries.size} times", none, () => {
    queries.count(query => model.rank(query.observed, dictionary)[0].candidate == query.intended)
  }).result

  plain = queries.count(
    query => dictionary.min_by(word => edit_distance(word, query.observed)) == query.intended
  )
  Console.print("  of {queries.size} misread words, found {found}, and edit distance found {plain}")
  check(found > plain, "ranking did no better than edit distance")
}
