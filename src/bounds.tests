import random
import ./chances { marked }
import ./channel { Rewrite }
import ./lattice { cost_of }
import ./singles { Single, Singles }

fn random_text(chars: Str, least: Int, most: Int, edit rng: random.Rng) -> Text {
  Text.from_chars(List.filled_by(rng.between(least, most), _ => Char(chars[rng.below(chars.size)])))
}

// Its rules are of every shape, and overlap.
fn random_channel(rule_count: Size, edit rng: random.Rng) -> Channel {
  var counts = Map<Single, F64>()
  for _ in 0..rng.below(12) {
    intended = random_text("ab", 0, 1, edit rng).char_list().first()
    observed = random_text("ab ", 0, 1, edit rng).char_list().first()
    counts[Single { intended, observed }] = F64(rng.below(20))
  }

  rules = List.filled_by(rule_count, _ => {
    intended = random_text("<", 0, 1, edit rng)
      + random_text("ab", 0, 3, edit rng)
      + random_text(">", 0, 1, edit rng)
    observed = random_text("ab ", Int(intended == ""), 2, edit rng).char_list()
    Rule {
      rewrite: Rewrite { intended: marked(intended), observed },
      used: F64(rng.below(10)),
      tried: 9.0,
    }
  })

  Channel(Singles(Frozen.of(Set.of("ab ".char_list())), counts), rules)
}

// Returns the bound for each prefix of a word, from the shortest to the whole word.
fn bounds_for(channel: Channel, word: Str, observed: [Char], start: Size, end: Size) -> List<F64> {
  alphabet = marked("ab<c")
  bounds = Bounds(channel, alphabet, observed)
  rests = bounds.rests(end, word.size)
  var row = List.filled(bounds.state_count, 9.0), found = List<F64>()
  bounds.begin(start, edit row)
  for at, symbol in marked("<{word}") {
    position = alphabet.find(symbol) else panic("the word's letters are in the alphabet")
    found.push(bounds.through(row, position, rests.with_letters(word.size - at)))

    var next = List.filled(bounds.state_count, 9.0)
    bounds.advance(row, position, edit next)
    row = next
  }

  found
}

test "no prefix of a word has a bound below the word's true chance" (seed: Int) {
  var rng = random.new(seed)
  channel = random_channel(rng.below(12), edit rng)
  word = random_text("aabbc", 1, 5, edit rng)
  observed = random_text("aabbc ", 0, 6, edit rng).char_list()
  start = rng.below(observed.size + 1)
  end = rng.between(start, observed.size)

  chance = (-cost_of(channel, word, observed[start..end])).exp2()
  expect bounds_for(channel, word, observed, start, end)
    .all(bound => bound >= chance * (1.0 - 1e-12))
}

test "a whole word's bound is near its true chance, if the source has no rules" {
  channel = Channel(Singles(Frozen.of(Set.of("abc".char_list())), Map()), [])
  (word, observed) = (each("a", "abc", "cab"), each("", "abc", "bbcac").char_list())
  bound = bounds_for(channel, word, observed, 0, observed.size)[word.size]

  // It leaves out the chance of no more insertions at each gap. And it counts n insertions at an
  // edge of the word n + 1 times, since they can be on either side of the mark.
  slack = F64(observed.size + 1).powi(2) / channel.singles.at_gap.nothing.powi(word.size + 1)
  expect bound <= slack * (-cost_of(channel, word, observed)).exp2() * (1.0 + 1e-12)
}

test "the bounds for a very long word take little room" {
  channel = Channel(Singles(Frozen.of(Set.of("ab".char_list())), Map()), [])
  rests = Bounds(channel, marked("<ab"), "ab".char_list()).rests(2, 1_000_000)
  expect rests.by_letters_left.size < 400 and rests.with_letters(1_000_000) == [0.0, 0.0, 0.0]
}
