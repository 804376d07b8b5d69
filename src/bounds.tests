import random
import /tests/texts { random_text }
import ./chances { marked, random_channel }
import ./channel { Channel, Rewrite, Rule }
import ./lattice { cost_of }
import ./shelves { Item, Shelves }
import ./singles { Singles }

fn shelves_of(words: [Text]) -> Shelves {
  Shelves(List.filled_by(words.size, entry => Item {
    entry,
    letters: words[entry].char_list(),
    share: 1.0,
  }))
}

// Returns the chance at the scale of the bounds.
fn Bounds.scaled(self, cost: F64) -> F64 { (@scale_bits - cost).exp2() }

test "no bound is below a word's true chance, however little of the word has been read" (
  seed: Int,
) {
  check_bounds(seed, "aabbc ", 5, 6)
}

test "no bound is below a true chance that's too small for an F64, as a long text's is" (
  seed: Int,
) {
  set_time_limit(120s)
  check_bounds(seed, "ab cccc", each(5, 100), 130)
}

fn check_bounds(seed: Int, chars: Str, most_letters: Size, most_chars: Size) {
  var rng = random.new(seed)
  channel = random_channel(rng.below(12), edit rng)
  words = List.filled_by(rng.between(1, 4), _ => random_text("aabbc", 1, most_letters, edit rng))
  observed = random_text(chars, 0, most_chars, edit rng).char_list()
  start = rng.below(observed.size + 1)
  end = rng.between(start, observed.size)

  Shelves { alphabet, shelves } = shelves_of(words)
  edits = Edits(channel, alphabet, observed, most_letters)
  bounds = Bounds(edits, start, end, most_letters)
  var scratch = bounds.scratch()
  for shelf in shelves {
    block = shelf.blocks[0]
    for lane, entry in block.entries {
      chance = bounds.scaled(cost_of(channel, words[entry], observed[start..end])) * (1.0 - 1e-12)
      expect bounds.of_length(shelf.length) >= chance
      expect bounds.of_block(block, chance, edit scratch) is some(chances)
        and chances[lane] >= chance
    }
  }
}

fn plain_channel() -> Channel {
  Channel(Singles(Frozen.of(Set.of("abc".char_list())), Map()), [])
}

test "a whole word's bound is near its true chance, if the source has no rules" {
  channel = plain_channel()
  (word, observed) =
    (each("a", "abc", "cab"), each("", "abc", "bbcac", "abж".repeat(40)).char_list())
  Shelves { alphabet, shelves } = shelves_of([word])
  edits = Edits(channel, alphabet, observed, word.size)
  bounds = Bounds(edits, 0, observed.size, word.size)
  var scratch = bounds.scratch()

  // It leaves out the chance of no more insertions at each gap. And it counts n insertions at an
  // edge of the word n + 1 times, since they can be on either side of the mark.
  slack = F64(observed.size + 1).powi(2) / channel.singles.at_gap.nothing.powi(word.size + 1)
  too_high = slack * bounds.scaled(cost_of(channel, word, observed)) * (1.0 + 1e-12)
  expect bounds.of_block(shelves[0].blocks[0], too_high, edit scratch) is none
}

fn rule(intended: Str, observed: Str, chance: F64) -> Rule {
  rewrite = Rewrite { intended: marked(intended), observed: observed.char_list() }
  Rule { rewrite, used: chance * 100.0, tried: 99.0 }
}

// Random rules seldom matter enough to show through a bound's slack, and these do.
test "a bound allows for the rule that makes a word likely" {
  rules: List<Rule> = [
    rule("", "ab", 0.5),
    rule("<", "xyz", 0.9),
    rule(">", "zyx", 0.9),
    rule("bb", "x", 0.01),
    rule("cc", "x", 0.9),
  ]

  channel = Channel(plain_channel().singles, rules)
  cases: List<(Text, Text)> = [
    ("c", "abc".repeat(10)),
    ("c", "xyzc"),
    ("c", "czyx"),
    ("bcccc", "bxx"),
  ]
  (word, text) = each(cases)
  observed = text.char_list()
  Shelves { alphabet, shelves } = shelves_of([word])
  edits = Edits(channel, alphabet, observed, word.size)
  bounds = Bounds(edits, 0, observed.size, word.size)
  var scratch = bounds.scratch()

  chance = bounds.scaled(cost_of(channel, word, observed))
  expect bounds.of_length(word.size) >= chance
  expect bounds.of_block(shelves[0].blocks[0], chance, edit scratch) is not none
}

test "a likely rule that writes unlikely characters doesn't make the bounds overflow" {
  channel = Channel(plain_channel().singles, [rule(each("", "a"), "....", 0.5)])
  (word, observed) = ("a".repeat(15), ".".repeat(60).char_list())
  edits = Edits(channel, shelves_of([word]).alphabet, observed, word.size)
  expect Bounds(edits, 0, observed.size, word.size).of_length(word.size).is_finite()
}

test "the bounds for a very long word take little room" {
  edits = Edits(plain_channel(), shelves_of(["ab"]).alphabet, "ab".char_list(), 1_000_000)
  bounds = Bounds(edits, 0, 2, 1_000_000)
  expect bounds.rests.size < 400 and bounds.of_length(1_000_000) < 1e-230
}
