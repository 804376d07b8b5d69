// Upper bounds on the chance that a listed word came out as some part of an observed text. They're
// far quicker to work out than a Lattice is, and most words are ruled out before their last letter.
//
// A word is read a symbol at a time, and a row of chances says where the source may be by then. Its
// states are the columns of a Lattice, and then one for each place partway through a rule. Every
// step of a Lattice is here too, with at least as high a chance: nothing is taken off for the
// decisions that come before it, which depend on letters that haven't been read, and every gap is
// open to insertions.

import ./channel { Channel }
import ./shelves { Block, Code, Lanes, end_code, lanes, start_code }
import ./symbols { Symbol }

// The chance of one outcome for each symbol of the alphabet, and the highest for any letter.
data Outcome { by_code: List<F64>, highest: F64 }

// The chances of writing one observed character.
data Column { written: Outcome, inserted: F64 }

// A rule whose observed side is the characters from `start` up to `end`.
data Fit { start: Size, end: Size, intended: List<Code>, chance: F64 }

// All the edits by which an alphabet's symbols can come out as an observed text.
pub type Edits { columns: List<Column>, dropped: Outcome, fits: List<Fit> }

pub fn Edits.new(channel: Channel, alphabet: Map<Symbol, Code>, observed: [Char]) -> Edits {
  singles = channel.singles
  letters = alphabet.filter_map((symbol, _) => symbol.as_char())
  choices = letters.map(letter => singles.at_char(letter))
  columns = observed.map(char => {
    share = singles.random_share(char)
    writes =
      List.filled_by(letters.size, at => choices[at].writes(char, share, letters[at] == char))
    Column { written: Outcome(0.0, writes), inserted: singles.at_gap.writes(char, share, false) }
  })

  var fits = List<Fit>()
  for rule in channel.rules {
    written = rule.rewrite.observed
    intended = rule.rewrite.intended.filter_map(symbol => alphabet.get(symbol))
    if intended.size < rule.rewrite.intended.size { continue }

    for start in 0..=observed.size - written.size {
      end = start + written.size
      if observed[start..end] == written {
        fits.push(Fit { start, end, intended, chance: rule.chance() })
      }
    }
  }

  Edits { columns, dropped: Outcome(1.0, choices.map(it => it.nothing)), fits }
}

// The alphabet's two marks come before its letters.
fn Outcome.new(for_marks: F64, for_letters: [F64]) -> Outcome {
  Outcome { by_code: List.filled(2, for_marks) + for_letters, highest: for_letters.max() else 0.0 }
}

data Arc { from: Size, to: Size, chance: F64 }

// The bounds for one part of the observed text.
pub type Bounds {
  columns: [Column],
  dropped: read Outcome,
  // Each reads one symbol of a rule.
  rule_arcs: List<(Code, Arc)> = [],
  // These read nothing. They go from left to right, so one pass follows any number of them in a
  // row.
  insertions: List<Arc> = [],
  state_count: Size,
  // The row after the mark for a word's start.
  opening: List<Lanes> = [],
  // For each number of letters that a word may have left, and each state, a bound on the chance of
  // going on from there to the end, whatever the letters are.
  rests: List<List<F64>> = [],
}

pub fn Bounds.new(edits: Edits, start: Size, end: Size, most_letters: Size) -> Bounds {
  var bounds = Bounds {
    columns: edits.columns[start..end],
    dropped: edits.dropped,
    state_count: end - start + 1,
  }

  for from in 0..end - start {
    bounds.insertions.push(Arc { from, to: from + 1, chance: edits.columns[start + from].inserted })
  }

  for fit in edits.fits {
    if start <= fit.start and fit.end <= end {
      bounds.add_rule(fit.intended, Arc {
        from: fit.start - start,
        to: fit.end - start,
        chance: fit.chance,
      })
    }
  }

  bounds.insertions.sort_by(arc => arc.from)
  bounds.rests = bounds.find_rests(most_letters)

  var row = List.filled(bounds.state_count, [0.0; lanes]), opening = copy row
  row[0] = [1.0; lanes]
  bounds.advance(edit row, [start_code; lanes], edit opening)
  bounds.opening = opening
  bounds
}

// Divides an arc into a chain that reads one symbol at a time.
fn Bounds.add_rule(edit self, intended: [Code], whole: Arc) {
  last = intended.last() else {
    @insertions.push(whole)
    return
  }

  var arc = whole
  for code in intended[..intended.size - 1] {
    @rule_arcs.push((code, Arc { ..arc, to: @state_count }))
    arc = Arc { from: @state_count, to: whole.to, chance: 1.0 }
    @state_count += 1
  }

  @rule_arcs.push((last, arc))
}

fn Bounds.find_rests(self, most_letters: Size) -> List<List<F64>> {
  var finished = List.filled(@state_count, 0.0)
  finished[@columns.size] = 1.0
  @insert_before(edit finished)

  var rests: List<List<F64>> = [@before(finished, is_word_end: true)]
  while rests.size <= most_letters {
    // The chances soon sink to 0 and stay there, so one very long word doesn't slow every search.
    longer = @before(rests[rests.size - 1], is_word_end: false)
    if longer == rests[rests.size - 1] { break }
    rests.push(longer)
  }

  rests
}

// Returns the bounds for a rest with one more symbol at its start, which is any letter or else the
// mark for a word's end.
fn Bounds.before(self, rest: [F64], is_word_end: Bool) -> List<F64> {
  var longer = List.filled(@state_count, 0.0)
  for at in 0..=@columns.size {
    longer[at] = if is_word_end { rest[at] } else { @dropped.highest * rest[at] }
  }

  if not is_word_end {
    for at, column in @columns { longer[at] += column.written.highest * rest[at + 1] }
  }

  for (code, arc) in @rule_arcs {
    if code != start_code and (code == end_code) == is_word_end {
      longer[arc.from] += arc.chance * rest[arc.to]
    }
  }

  @insert_before(edit longer)

  // A sum over many rules can pass 1, but the true chance can't.
  for edit chance in longer { chance = min(chance, 1.0) }
  longer
}

fn Bounds.insert_before(self, edit rest: [F64]) {
  for arc in reverse @insertions { rest[arc.from] += arc.chance * rest[arc.to] }
}

fn Bounds.rest(self, letters_left: Size) -> [F64] { @rests[min(letters_left, @rests.size - 1)] }

// Returns the bound for any word of so many letters.
pub fn Bounds.of_length(self, length: Size) -> F64 {
  var total = 0.0
  for state, chance in @rest(length) { total += @opening[state][0] * chance }
  total
}

// Room for two rows, which one block after another can use.
pub type Rows { row: List<Lanes>, next: List<Lanes> }

pub fn Bounds.rows(self) -> Rows { Rows { row: @opening, next: @opening } }

// Returns a bound on the chance of each of a block's words being chosen, and coming out as
// observed. Returns none as soon as they're all known to be below `least`.
pub simd fn Bounds.of_block(self, block: Block, least: F64, edit rows: Rows) -> Lanes? {
  rows.row.copy_from(@opening)
  var chances = [0.0; lanes]
  for at, codes in block.letters {
    @advance(edit rows.row, codes, edit rows.next)
    swap(edit rows.row, edit rows.next)

    chances = [0.0; lanes]
    for state, onward in @rest(block.letters.size - at - 1) {
      here = rows.row[state]
      for lane in 0..lanes { chances[lane] += here[lane] * onward }
    }

    var ruled_out = 0
    for lane in 0..lanes {
      chances[lane] *= block.shares[lane]
      ruled_out += Int(chances[lane] < least)
    }

    if ruled_out == lanes { return none }
  }

  chances
}

// Adds the insertions to a row, and then fills in the next one by reading a symbol in each lane.
inline fn Bounds.advance(self, edit row: [Lanes], codes: [Code; lanes], edit next: [Lanes]) {
  for arc in @insertions {
    var (from, to) = (row[arc.from], row[arc.to])
    for lane in 0..lanes { to[lane] += from[lane] * arc.chance }
    row[arc.to] = to
  }

  var dropped = [0.0; lanes], written = [0.0; lanes], sum = [0.0; lanes]
  drops = @dropped.by_code
  for lane in 0..lanes { dropped[lane] = drops[codes[lane]] }
  for at, column in @columns {
    here = row[at]
    for lane in 0..lanes { sum[lane] = written[lane] + here[lane] * dropped[lane] }
    next[at] = sum

    // With the size that `drops` has, the codes needn't be checked again.
    writes = column.written.by_code[..drops.size]
    for lane in 0..lanes { written[lane] = writes[codes[lane]] * here[lane] }
  }

  here = row[@columns.size]
  for lane in 0..lanes { sum[lane] = written[lane] + here[lane] * dropped[lane] }
  next[@columns.size] = sum

  next[@columns.size + 1..].fill([0.0; lanes])
  for (code, arc) in @rule_arcs {
    var (from, to) = (row[arc.from], next[arc.to])
    for lane in 0..lanes {
      to[lane] += from[lane] * if codes[lane] == code { arc.chance } else { 0.0 }
    }

    next[arc.to] = to
  }
}
