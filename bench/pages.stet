// Times lookups and corrections with 100,000 words. Fails if either is slower than the README
// promises, if a lookup differs from the full ranking, or if correcting doesn't help.

import editcosts { Example, Model, WordList }
import random
import ./measure { check, timed }
import ./scanner { misread_words, scanned }
import ./vocabulary { random_line, random_weights, with_capital }

const time_limit = 3s

// The scanner also loses a space now and then, and puts one inside a word.
fn scanned_page(intended: Str, edit rng: random.Rng) -> Example {
  var observed = ""
  for char in scanned(intended, edit rng).observed.chars {
    if char != ' ' or not rng.chance(0.03) { observed.push_char(char) }
    if rng.chance(0.003) { observed.push(' ') }
  }

  Example { intended, observed }
}

fn time_lookups(model: Model, weights: Map<Text, F64>, words: WordList, edit rng: random.Rng) {
  queries = misread_words(weights.keys(), 300, edit rng).map(query => query.observed)
  found = timed("  300 lookups", time_limit, () => {
    queries.map(query => model.look_up(query, words))
  }).result

  for at, query in queries[..10] {
    for place, guess in model.rank_weighted(query, weights) {
      near = found[at][place]
      is_same =
        near.candidate == guess.candidate and near.probability.is_near(guess.probability, 0.01)
      check(is_same, "the lookup of {query} differs from the ranking")
    }
  }
}

// Counts the intended words that a text doesn't have.
fn missing_words(intended: Str, text: Str) -> Int {
  present = Set.of(text.words().list())
  intended.words().list().count(word => not present.has(word))
}

// Rare words are drawn as often as common ones, which is the slower case.
fn time_pages(model: Model, listed: [Text], words: WordList, pages: Size, edit rng: random.Rng) {
  intended = List
    .filled_by(300 * pages, _ => {
      listed[rng.below(listed.size)] + if rng.chance(0.15) { "," } else { "" }
    })
    .join(" ")

  observed = scanned_page(intended, edit rng).observed
  time_correcting("{300 * pages} words", model, Example { intended, observed }, words, pages, false)

  // With a capital on every word, the setting has far more to do than in ordinary prose.
  titled = Example { intended: with_capitals(intended), observed: with_capitals(observed) }
  time_correcting("them with capitals", model, titled, words, pages, true)
}

fn with_capitals(text: Str) -> Text { text.words().map(with_capital).join(" ") }

fn time_correcting(
  name: Str,
  model: Model,
  text: Example,
  words: WordList,
  pages: Size,
  capitals: Bool,
) {
  Example { intended, observed } = text
  correction = timed("  correct {name}", time_limit * pages, () => {
    model.correct(observed, words, capitals: capitals)
  }).result

  (before, after) = (missing_words(intended, observed), missing_words(intended, correction.text))
  Console.print("    {before} wrong words became {after}")
  check(after < before, "correcting didn't help")
}

fn main() {
  var rng = random.new(1)
  model =
    editcosts.learn(List.filled_by(5000, _ => scanned_page(random_line(2, edit rng), edit rng)))

  for (name, steepness) in [("equal weights", 0.0), ("weights by Zipf's law", 1.0)] {
    weights = random_weights(100_000, steepness, edit rng)
    Console.print("{weights.size} words with {name}")
    words = timed("  prepare", none, () => WordList(weights)).result
    time_lookups(model, weights, words, edit rng)
    for pages in [1, 10] { time_pages(model, weights.keys(), words, pages, edit rng) }
  }
}
