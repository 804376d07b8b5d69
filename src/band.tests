import random
import /tests/texts { random_text }
import ./channel { Channel, Move, Rule }
import ./fixtures { random_channel, rule_of, untrained }
import ./singles { Single, Singles, no_insertion }
import ./symbols { symbols_of }

// The more reliable the source is, the narrower its bands are.
fn made_reliable(channel: Channel, times_right: F64) -> Channel {
  var counts = copy channel.singles.counts
  counts[no_insertion] = times_right
  for char in "ab ".chars {
    counts[Single { intended: char, observed: char }] = times_right
  }

  rules = channel.rules.map(rule => Rule { ..rule, tried: rule.tried + times_right / 100.0 })
  Channel(Singles(channel.singles.alphabet, counts), rules)
}

// Draws a model, and two lines that differ by a few pieces, which may be long.
fn with_random_lattice(seed: Int, check: fn(Lattice)) {
  var rng = random.new(seed)
  channel = made_reliable(random_channel(rng.below(12), edit rng), F64(100).powi(rng.below(4)))
  var intended = "", observed = ""
  for _ in 0..rng.between(1, 4) {
    kept = random_text("aabb ", 0, 16, edit rng)
    most_changed = rng.choice([0, 2, 2, 12]) else 0
    intended.add(kept + random_text("aabb ", 0, most_changed, edit rng))
    observed.add(kept + random_text("aabb c", 0, most_changed, edit rng))
  }

  (symbols, chars) = (symbols_of(intended), observed.char_list())
  check(Lattice(channel, symbols, chars))
}

test "a band has the very path that the whole lattice does" (seed: Int) {
  with_random_lattice(seed, lattice => { expect best_path(lattice) == lattice.best_path() })
}

test "a band gives each step the share that the whole lattice does" (seed: Int) {
  set_time_limit(120s)
  with_random_lattice(seed, lattice => {
    // With no least share, nothing is left out.
    var missing = Map<(Cell, Cell), F64>()
    whole = weigh_steps(lattice, 0.0, (step, share) => {
      missing.get_or_insert((step.from, step.to), 0.0) += share
    })

    total = weigh_steps(lattice, 1e-9, (step, share) => {
      missing.get_or_insert((step.from, step.to), 0.0) -= share
    })

    expect whole == lattice.total() and total.cost().is_near(whole.cost(), 1e-7)
    expect missing.all((_, share) => share.abs() < 1e-6)
  })
}

test "a long line with one mistake needs only a few cells in each row" {
  channel = made_reliable(untrained("ab "), 1e4)
  line = "aab abba b ".repeat(50)
  (symbols, chars) = (symbols_of(line + line), "{line}b{line}".char_list())
  band = band_of(Lattice(channel, symbols, chars), 1e-9, (a, b) => a.plus(b))
  expect band.weights.size < 15 * symbols.size
}

// Random rules seldom carry the only likely path this far from the cells beside it.
test "a band follows a rule that reads or writes a lot at once" {
  (reads, writes) = each(("bbbbbbbbbb", ""), ("bbbbbb", "cccccc"), ("b", "cccccc"), ("", "cccccc"))
  channel = made_reliable(untrained("", [rule_of(reads, writes, 0.5, tried: 1e4)]), 1e6)
  symbols = symbols_of("aaaa aaa{reads}aaa aaaa")
  chars = "aaaa aaa{writes}aaa aaaa".char_list()
  lattice = Lattice(channel, symbols, chars)

  // A band that missed the rule would find it later, by growing until it took in the whole lattice.
  band = band_above(lattice, weight.one.times(1e-9), (a, b) => a.larger(b))
  path = lattice.follow(cell => band.at(cell))
  expect path == lattice.best_path()
  move = if reads == "" { Move.gap_rule(0) } else { :rule(0) }
  expect path.steps.filter(step => step.is_change()).map(step => step.move) == [move]
}
