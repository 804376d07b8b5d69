import /tests/texts { AbOrSpace, Letters, spelled }
import ./band
import ./corpus { Example }
import ./fixtures { chance_of, rule_of, singles_of }
import ./promotion { Options }
import ./singles { Singles, char_count, no_insertion }
import ./training

type Short = Letters<AbOrSpace, 4>

fn sample_singles() -> Singles {
  singles_of("ab ", Map.of_pairs([
    (Single { intended: 'a', observed: 'a' }, 7.0),
    (Single { intended: 'a', observed: 'b' }, 3.0),
    (Single { intended: 'b', observed: 'b' }, 5.0),
    (Single { intended: 'b', observed: none }, 2.0),
    (Single { intended: none, observed: 'a' }, 1.0),
    (no_insertion, 40.0),
  ]))
}

// Each is a rule's two sides and its chance, with < and > for the edges of a word. They overlap in
// every way that rules can, and are listed in the order that the source tries them.
const sample_rules: List<(Text, Text, F64)> = [
  ("a> <b", "ab", 0.3),
  ("<a>", "", 0.1),
  ("ab", "b", 0.4),
  ("ab", "ba", 0.2),
  ("<b", "a", 0.3),
  ("b>", "", 0.25),
  ("a", "aa", 0.02),
  (">", "b", 0.05),
  ("", "ab", 0.005),
  ("", "a ", 0.002),
  ("", "ba", 0.001),
]

// Sorting puts the rules in another order than they're tried in.
fn sample_channel() -> Channel {
  sorted = sample_rules.sorted_by(rule => rule.0.size)
  Channel(sample_singles(), sorted.map(((from, to, chance)) => rule_of(from, to, chance)))
}

// Lists the chance of every alignment, one at a time, with no grid. `intended` has its marks.
fn plain_alignments(intended: Str, at: Int, observed: Str) -> List<F64> {
  singles = sample_singles()
  rest = intended[at..]
  next = observed.char_list().first()
  is_open = not rest.starts_with(">") and not intended[..at].ends_with("<")

  // Each move is how much it reads, how much it writes, and its chance.
  var moves = List<(Int, Int, F64)>(), left = 1.0
  if is_open {
    if next is not none {
      moves.push((0, 1, chance_of(singles, Single { intended: none, observed: next })))
    }

    left = chance_of(singles, no_insertion)
  }

  for (from, to, chance) in sample_rules {
    if not rest.starts_with(from) or (from == "" and not is_open) { continue }
    if observed.starts_with(to) { moves.push((from.size, to.size, left * chance)) }
    left *= 1.0 - chance
  }

  var chances = List<F64>()
  match rest.char_list().first() {
    none => if observed == "" { chances.push(left) }
    some('<') | some('>') => moves.push((1, 0, left))
    some(char) => {
      moves.push((1, 0, left * chance_of(singles, Single { intended: char, observed: none })))
      if next is not none {
        moves.push((1, 1, left * chance_of(singles, Single { intended: char, observed: next })))
      }
    }
  }

  for (reads, writes, first) in moves {
    for chance in plain_alignments(intended, at + reads, observed[writes..]) {
      chances.push(first * chance)
    }
  }

  chances
}

fn alignments(intended: Str, observed: Str) -> List<F64> {
  words = intended.split(' ').map(word => if word == "" { "" } else { "<{word}>" })
  plain_alignments(words.join(" "), 0, observed)
}

fn cost(channel: Channel, intended: Str, observed: Str) -> F64 {
  Lattice(channel, symbols_of(intended), observed.char_list()).total().cost()
}

test "the total is the sum over all alignments" (intended: Short, observed: Short) {
  channel = sample_channel()
  (from, to) = (spelled(intended), spelled(observed))
  expected = alignments(from, to).sum()
  expect cost(channel, from, to).is_near(-expected.log2(), 1e-9)
}

// Adds up the chances of `start` and of all its continuations by up to `more` characters. One
// character outside the alphabet stands for all of them.
fn chance_of_outputs(channel: Channel, intended: Str, start: Str, more: Int) -> F64 {
  var total = (-cost(channel, intended, start)).exp2()
  if more == 0 { return total }

  for (next, alike) in [("a", 1), ("b", 1), (" ", 1), ("ж", char_count - 3)] {
    total += F64(alike) * chance_of_outputs(channel, intended, start + next, more - 1)
  }

  total
}

test "the chances of all outputs add up to 1" {
  total = chance_of_outputs(sample_channel(), each("", "a", "ab", "b "), "", 6)
  expect 0.9999 < total <= 1.0
}

test "long texts with nothing in common have a finite cost" {
  expect 4000.0 < cost(sample_channel(), "ab".repeat(100), "ж".repeat(200)) < 8000.0
}

test "the steps' shares account for each character once" (intended: Short, observed: Short) {
  channel = sample_channel()
  symbols = symbols_of(spelled(intended))
  chars = spelled(observed).char_list()
  lattice = Lattice(channel, symbols, chars)

  var reads = List.filled(symbols.size, 0.0), writes = List.filled(chars.size, 0.0)
  total = band.weigh_steps(lattice, 1e-15, (step, share) => {
    for row in step.from.row..step.to.row { reads[row] += share }
    for column in step.from.column..step.to.column { writes[column] += share }
  })

  expect total == lattice.total()
  expect (reads + writes).all(share => share.is_near(1.0, 1e-9))
}

test "the best path is the likeliest alignment" (intended: Short, observed: Short) {
  channel = sample_channel()
  (from, to) = (spelled(intended), spelled(observed))
  costs = alignments(from, to).map(chance => -chance.log2())
  (symbols, chars) = (symbols_of(from), to.char_list())
  lattice = Lattice(channel, symbols, chars)
  path = lattice.best_path()
  expect costs.all(cost => cost > path.cost - 1e-9) and costs.any(cost => cost < path.cost + 1e-9)

  steps_cost = path.steps.sum(step => -step.chance.log2())
  expect path.cost.is_near(steps_cost - lattice.stop_chance().log2(), 1e-9)
}

// Adds up the chances of all that the source can do next at one row, whatever it writes. One
// character stands for all those that are in neither the alphabet nor the intended text.
fn chance_of_moves(channel: Channel, intended: [Symbol], row: Size) -> F64 {
  alphabet = channel.singles.alphabet.union(Set.of(intended.filter_map(it => it.as_char())))
  var outputs = Map.of(alphabet.keys(), char => (List.filled(1, char), 1))
  outputs[[]] = 1
  outputs[['ж']] = char_count - alphabet.size
  for rule in channel.rules { outputs[rule.rewrite.observed] = 1 }

  var total = 0.0
  for output, alike in outputs {
    lattice = Lattice(channel, intended, output)
    lattice.each_step(Cell { row, column: 0 }, lattice.end(), step => {
      if step.to.column == output.size { total += F64(alike) * step.chance }
    })
  }

  if row == intended.size { total += Lattice(channel, intended, []).stop_chance() }
  total
}

// Unlike a sum over whole outputs, this leaves out no long ones, so it can be exact.
test "in a learned model, the chances of each decision add up to 1" (pairs: [(Short, Short)]) {
  // The repeats make clusters look significant, so that most models have rules.
  examples = pairs.first_items(12).flat_map(((from, to)) => {
    List.filled(20, Example { intended: spelled(from), observed: spelled(to) })
  })

  channel = training.train(corpus.distinct_pairs(examples), Options { min_support: 1 })
  for intended in Set.of(examples.map(example => example.intended) + ["", "ab ba", "né"]) {
    symbols = symbols_of(intended)
    for row in 0..=symbols.size {
      expect chance_of_moves(channel, symbols, row).is_near(1.0, 1e-12)
    }
  }
}
