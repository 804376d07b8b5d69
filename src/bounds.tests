import random
import /tests/texts { random_text }
import ./channel { Channel, Rule }
import ./fixtures { random_channel, rule_of, untrained }
import ./lattice { cost_of }
import ./shelves { Item, Shelves }

fn shelves_of(words: [Text]) -> Shelves {
  Shelves(List.filled_by(words.size, entry => Item {
    entry,
    letters: words[entry].char_list(),
    share: 1.0,
  }))
}

// Returns the chance at the scale of the bounds.
fn Bounds.scaled(self, cost: F64) -> F64 { (@scale_bits(0) - cost).exp2() }

test "no bound is below a word's true chance, however little of the word has been read" (
  seed: Int,
) {
  check_bounds(seed, "aabbc ", 5, 6)
}

test "no bound is below a true chance that's too small for an F64, as a long text's is" (
  seed: Int,
) {
  set_time_limit(120s)
  check_bounds(seed, "ab cccc", each(5, 100), 130)
}

fn check_bounds(seed: Int, chars: Str, most_letters: Size, most_chars: Size) {
  var rng = random.new(seed)
  channel = random_channel(rng.below(12), edit rng)
  words = List.filled_by(rng.between(1, 4), _ => random_text("aabbc", 1, most_letters, edit rng))
  observed = random_text(chars, 0, most_chars, edit rng).char_list()
  start = rng.below(observed.size + 1)
  end = rng.between(start, observed.size)

  Shelves { alphabet, shelves } = shelves_of(words)
  tables = ChanceTables(channel, alphabet, observed, most_letters)
  bounds = Bounds(tables, start, end, most_letters)
  var scratch = bounds.scratch()
  for shelf in shelves {
    block = shelf.blocks[0]
    for lane, entry in block.entries {
      chance = bounds.scaled(cost_of(channel, words[entry], observed[start..end])) * (1.0 - 1e-12)
      expect bounds.of_length(shelf.length) >= chance
      expect bounds.of_block(block, chance, edit scratch) is some(chances)
        and chances[lane] >= chance
    }
  }
}

// The bounds for all of a text, with a list of one word. `chance` is that word's, at their scale.
data Lone { bounds: read Bounds, block: read Block, chance: F64 }

fn with_lone_word(channel: Channel, word: Str, text: Str, check: fn(Lone)) {
  observed = text.char_list()
  Shelves { alphabet, shelves } = shelves_of([word])
  tables = ChanceTables(channel, alphabet, observed, word.size)
  bounds = Bounds(tables, 0, observed.size, word.size)
  chance = bounds.scaled(cost_of(channel, word, observed))
  check(Lone { bounds, block: shelves[0].blocks[0], chance })
}

fn Lone.is_known_below(self, cutoff: F64) -> Bool {
  var scratch = @bounds.scratch()
  @bounds.of_block(@block, cutoff, edit scratch) is none
}

test "a whole word's bound is near its true chance, if the source has no rules" {
  channel = untrained("abc")
  (word, text) = (each("a", "abc", "cab"), each("", "abc", "bbcac", "abж".repeat(40)))

  // It leaves out the chance of no more insertions at each gap. And it counts n insertions at an
  // edge of the word n + 1 times, since they can be on either side of the mark.
  slack = F64(text.char_count() + 1).powi(2) / channel.singles.at_gap.nothing.powi(word.size + 1)
  with_lone_word(channel, word, text, lone => {
    expect lone.is_known_below(slack * lone.chance * (1.0 + 1e-12))
  })
}

// Random rules seldom matter enough to show through a bound's slack, and these do.
test "a bound allows for the rule that makes a word likely" {
  rules: List<Rule> = [
    rule_of("", "ab", 0.5),
    rule_of("<", "xyz", 0.9),
    rule_of(">", "zyx", 0.9),
    rule_of("bb", "x", 0.01),
    rule_of("cc", "x", 0.9),
  ]

  cases: List<(Text, Text)> = [
    ("c", "abc".repeat(10)),
    ("c", "xyzc"),
    ("c", "czyx"),
    ("bcccc", "bxx"),
  ]

  (word, text) = each(cases)
  with_lone_word(untrained("abc", rules), word, text, lone => {
    expect lone.bounds.of_length(word.size) >= lone.chance
    expect not lone.is_known_below(lone.chance)
  })
}

test "a likely rule that writes unlikely characters doesn't make the bounds overflow" {
  channel = untrained("abc", [rule_of(each("", "a"), "....", 0.5)])
  with_lone_word(channel, "a".repeat(15), ".".repeat(60), lone => {
    expect lone.bounds.of_length(15).is_finite()
  })
}

test "the bounds for a very long word take little room" {
  tables = ChanceTables(untrained("abc"), shelves_of(["ab"]).alphabet, "ab".char_list(), 1_000_000)
  bounds = Bounds(tables, 0, 2, 1_000_000)
  expect bounds.rests.size < 400 and bounds.of_length(1_000_000) < 1e-230
}
