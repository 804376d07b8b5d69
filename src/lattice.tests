import ./singles { char_count }
import ./symbols { symbols_of }

type Letter = a | b | space
type Word = List<Letter> where it.size <= 4

fn spelled(word: Word) -> Text {
  Text.from_chars(word.map(letter => "ab ".char_list()[Int(letter)]))
}

fn sample_singles() -> Singles {
  Singles(
    Set.of("ab ".char_list()),
    Map.of_pairs([
      (Single { intended: 'a', observed: 'a' }, 7.0),
      (Single { intended: 'a', observed: 'b' }, 3.0),
      (Single { intended: 'b', observed: 'b' }, 5.0),
      (Single { intended: 'b', observed: none }, 2.0),
      (Single { intended: none, observed: 'a' }, 1.0),
      (no_insertion, 40.0),
    ]),
  )
}

// Lists the chance of every alignment, one at a time, with no grid and no marks.
fn plain_alignments(singles: Singles, intended: [Char], observed: [Char]) -> List<F64> {
  moves_on = singles.chance(no_insertion)
  if intended.is_empty() and observed.is_empty() { return [moves_on] }

  var chances = List<F64>()
  for (reads, writes) in [(0, 1), (1, 0), (1, 1)] {
    if reads > intended.size or writes > observed.size { continue }
    single = Single { intended: intended[..reads].first(), observed: observed[..writes].first() }
    first = singles.chance(single) * if reads == 1 { moves_on } else { 1.0 }
    for rest in plain_alignments(singles, intended[reads..], observed[writes..]) {
      chances.push(first * rest)
    }
  }

  chances
}

fn cost(singles: Singles, intended: Str, observed: Str) -> F64 {
  Lattice(singles, symbols_of(intended), observed.char_list()).total().cost()
}

test "the total is the sum over all alignments" (intended: Word, observed: Word) {
  singles = sample_singles()
  (from, to) = (spelled(intended), spelled(observed))
  expected = plain_alignments(singles, from.char_list(), to.char_list()).sum()
  expect cost(singles, from, to).is_near(-expected.log2(), 1e-9)
}

// Adds up the chances of `start` and of all its continuations by up to `more` characters. One
// character outside the alphabet stands for all of them.
fn chance_of_outputs(singles: Singles, intended: Str, start: Str, more: Int) -> F64 {
  var total = (-cost(singles, intended, start)).exp2()
  if more == 0 { return total }

  for (next, alike) in [("a", 1), ("b", 1), (" ", 1), ("ж", char_count - 3)] {
    total += F64(alike) * chance_of_outputs(singles, intended, start + next, more - 1)
  }

  total
}

test "the chances of all outputs add up to 1" {
  total = chance_of_outputs(sample_singles(), each("", "a", "ab", "b "), "", 5)
  expect 0.9999 < total <= 1.0
}

test "long texts with nothing in common have a finite cost" {
  expect 4000.0 < cost(sample_singles(), "ab".repeat(100), "ж".repeat(200)) < 8000.0
}

test "the steps' shares account for each character once" (intended: Word, observed: Word) {
  singles = sample_singles()
  symbols = symbols_of(spelled(intended))
  chars = spelled(observed).char_list()
  lattice = Lattice(singles, symbols, chars)

  var reads = List.filled(symbols.size, 0.0), writes = List.filled(chars.size, 0.0)
  total = lattice.weigh_steps((step, share) => {
    for row in step.from.row..step.to.row { reads[row] += share }
    for column in step.from.column..step.to.column { writes[column] += share }
  })

  expect total == lattice.total()
  expect (reads + writes).all(share => share.is_near(1.0, 1e-9))
}

test "the best path is the likeliest alignment" (intended: Word, observed: Word) {
  singles = sample_singles()
  (from, to) = (spelled(intended), spelled(observed))
  costs = plain_alignments(singles, from.char_list(), to.char_list()).map(chance => -chance.log2())
  path = Lattice(singles, symbols_of(from), to.char_list()).best_path()
  expect costs.all(cost => cost > path.cost - 1e-9) and costs.any(cost => cost < path.cost + 1e-9)

  steps_cost = path.steps.sum(step => -step.chance.log2())
  expect path.cost.is_near(steps_cost - singles.chance(no_insertion).log2(), 1e-9)
}
