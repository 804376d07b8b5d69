// Upper bounds on the chance that a word came out as some part of an observed text, given only how
// the word begins and how long it is.
//
// A word is read a symbol at a time, and a row of chances says where the source may be by then. Its
// states are the columns of a Lattice, and then one for each place partway through a rule. Every
// step of a Lattice is here too, with at least as high a chance: nothing is taken off for the
// decisions that come before it, which depend on letters that haven't been read, and every gap is
// open to insertions.

import ./channel { Channel, Rule }
import ./symbols { Symbol }

data Arc { from: Size, to: Size, chance: F64 }

// What reading one symbol can do: write the character at each column, write nothing, or go on with
// a rule.
data Effect { writes: List<F64>, nothing: F64, arcs: List<Arc> }

pub type Bounds {
  pub readonly state_count: Size,
  // These are in the alphabet's order.
  effects: List<Effect>,
  word_end: Effect,
  // This does all that any letter of the alphabet can.
  any_letter: Effect,
  // These go from left to right, so one pass follows any number of them in a row.
  insertions: List<Arc>,
}

pub fn Bounds.new(channel: Channel, alphabet: [Symbol], observed: [Char]) -> Bounds {
  singles = channel.singles
  shares = observed.map(char => singles.random_share(char))

  var rules = RuleArcs { state_count: observed.size + 1 }
  for column in 0..=observed.size {
    for rule in channel.rules {
      written = rule.rewrite.observed
      if observed[column..].first_items(written.size) == written { rules.add(rule, column) }
    }
  }

  var insertions = rules.reading(none) + List.filled_by(observed.size, column => Arc {
    from: column,
    to: column + 1,
    chance: singles.at_gap.writes(observed[column], shares[column], false),
  })

  insertions.sort_by(arc => arc.from)

  no_writes = List.filled(observed.size, 0.0)
  var effects = List<Effect>(), any_letter = Effect { writes: no_writes, nothing: 0.0, arcs: [] }
  for symbol in alphabet {
    :char(char) = symbol else {
      effects.push(Effect { writes: no_writes, nothing: 1.0, arcs: rules.reading(symbol) })
      continue
    }

    choices = singles.at_char(char)
    writes = List.filled_by(observed.size, column => {
      choices.writes(observed[column], shares[column], observed[column] == char)
    })

    effect = Effect { writes, nothing: choices.nothing, arcs: rules.reading(symbol) }
    any_letter.cover(effect)
    effects.push(effect)
  }

  word_end = Effect { writes: no_writes, nothing: 1.0, arcs: rules.reading(Symbol.word_end) }
  Bounds { state_count: rules.state_count, effects, word_end, any_letter, insertions }
}

// The arcs of the rules, under the symbol that each reads. Those that only insert are under none.
type RuleArcs { state_count: Size, by_symbol: Map<Symbol?, List<Arc>> = Map() }

// Adds a chain of arcs that reads a rule's symbols, and writes its characters from `column` on.
fn RuleArcs.add(edit self, rule: Rule, column: Size) {
  intended = rule.rewrite.intended
  var from = column, chance = rule.chance()
  for at in 0..intended.size - 1 {
    @by_symbol.get_or_insert(intended[at], []).push(Arc { from, to: @state_count, chance })
    (from, chance) = (@state_count, 1.0)
    @state_count += 1
  }

  to = column + rule.rewrite.observed.size
  @by_symbol.get_or_insert(intended.last(), []).push(Arc { from, to, chance })
}

fn RuleArcs.reading(self, symbol: Symbol?) -> List<Arc> { @by_symbol.get(symbol) else [] }

fn Effect.cover(edit self, other: Effect) {
  for column, chance in other.writes { @writes[column] = max(@writes[column], chance) }
  @nothing = max(@nothing, other.nothing)
  @arcs.extend(other.arcs)
}

// Fills in the row for a word that begins at the column `start`, before any of it is read.
pub fn Bounds.begin(self, start: Size, edit row: [F64]) {
  row.fill(0.0)
  row[start] = 1.0
  @insert(edit row)
}

// Fills in the row that follows another, when the alphabet's symbol at that position is read.
pub fn Bounds.advance(self, row: [F64], symbol: Size, edit next: [F64]) {
  Effect { writes, nothing, arcs } = @effects[symbol]
  next[0] = row[0] * nothing
  for column, chance in writes {
    next[column + 1] = row[column] * chance + row[column + 1] * nothing
  }

  next[writes.size + 1..].fill(0.0)
  for arc in arcs { next[arc.to] += row[arc.from] * arc.chance }
  @insert(edit next)
}

fn Bounds.insert(self, edit row: [F64]) {
  for arc in @insertions { row[arc.to] += row[arc.from] * arc.chance }
}

// For each number of letters that a word may have left, and each state, a bound on the chance of
// going on from there to one column, whatever the letters are.
pub type Rests { by_letters_left: List<List<F64>> }

pub fn Bounds.rests(self, end: Size, most_letters: Size) -> Rests {
  var finished = List.filled(@state_count, 0.0)
  finished[end] = 1.0
  @insert_before(edit finished)

  var rests: List<List<F64>> = [@before(@word_end, finished)]
  while rests.size <= most_letters {
    // The chances soon sink to 0 and stay there, so one very long word doesn't slow every search.
    longer = @before(@any_letter, rests[rests.size - 1])
    if longer == rests[rests.size - 1] { break }
    rests.push(longer)
  }

  Rests { by_letters_left: rests }
}

pub fn Rests.with_letters(self, count: Size) -> [F64] {
  @by_letters_left[min(count, @by_letters_left.size - 1)]
}

// Returns the bounds for a rest that has one more symbol at its start.
fn Bounds.before(self, effect: Effect, rest: [F64]) -> List<F64> {
  var longer = List.filled(@state_count, 0.0)
  for column in 0..=effect.writes.size { longer[column] = effect.nothing * rest[column] }
  for column, chance in effect.writes { longer[column] += chance * rest[column + 1] }
  for arc in effect.arcs { longer[arc.from] += arc.chance * rest[arc.to] }
  @insert_before(edit longer)

  // A sum over many rules can pass 1, but the true chance can't.
  for edit chance in longer { chance = min(chance, 1.0) }
  longer
}

fn Bounds.insert_before(self, edit rest: [F64]) {
  for arc in reverse @insertions { rest[arc.from] += arc.chance * rest[arc.to] }
}

// Returns the bound for any word that has got to `row`, has this symbol next, and then has `rest`.
pub fn Bounds.through(self, row: [F64], symbol: Size, rest: [F64]) -> F64 {
  Effect { writes, nothing, arcs } = @effects[symbol]
  var total = row[writes.size] * nothing * rest[writes.size]
  for column, chance in writes {
    total += row[column] * (chance * rest[column + 1] + nothing * rest[column])
  }

  for arc in arcs { total += row[arc.from] * arc.chance * rest[arc.to] }
  total
}
