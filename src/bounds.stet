// Upper bounds on the chance that a listed word came out as some part of an observed text. They're
// far quicker to work out than a Lattice is, and most words are ruled out before their last letter.
//
// A word is read a symbol at a time, and a row has the chance of being at each column by then.
// Every step of a Lattice is here too, with at least as high a chance: nothing is taken off for the
// decisions that come before it, and every gap is open to insertions. The chances are scaled, as
// chance_tables.stet describes. Other modules get only costs, which have the scale taken out.

import ./chance_tables { ChanceTables, Column, Family, Outcome }
import ./shelves { Block, Codes, Lanes, Shelf, lanes }

// What's lost to underflow could have been scaled up later. So each chance is raised by this much,
// which leaves room to multiply it by any single edit's.
const underflow_margin = 1.0 / F64(2).powi(800)

// A bound may be a little low by rounding, and one that's near the smallest F64 may have lost any
// part of itself to underflow. So a budget that's as large as that, once it's scaled as the bounds
// are, rules nothing out. Nor does a bound that has overflowed.
pub const rounding = 1e-6
const highest_bound = 960.0

data Insertion { from: Size, to: Size, chance: F64 }

// The columns of the part at which a family's rules can begin.
data Fit { family: read Family, starts: List<Size> }

// The bounds for one part of the observed text.
pub type Bounds {
  columns: [Column],
  dropped: read Outcome,
  // For each column and for the end, the product of the scales before it, in bits.
  scales_before: List<F64>,
  fits: List<Fit> = [],
  // These go from left to right, so one pass follows any number of them in a row.
  insertions: List<Insertion> = [],
  // The row for a word's start. Passing the mark there doesn't change it.
  opening: List<Lanes> = [],
  // For each number of symbols that a word may have left, and each column, a bound on the chance of
  // going on from there to the end, whatever the letters are.
  rests: List<List<F64>> = [],
}

pub fn Bounds.new(tables: ChanceTables, start: Size, end: Size, most_letters: Size) -> Bounds {
  columns = tables.columns[start..end]
  var scales_before = List.filled(columns.size + 1, 0.0)
  for at, column in columns {
    scales_before[at + 1] = scales_before[at] + column.scale.log2()
  }

  var bounds = Bounds { columns, dropped: tables.dropped, scales_before }
  for from in 0..end - start {
    bounds.insertions.push(Insertion {
      from,
      to: from + 1,
      chance: tables.columns[start + from].inserted,
    })
  }

  for family in tables.families {
    width = family.shape.written.size
    starts: List<Size> =
      family.starts.filter(at => start <= at <= end - width).map(at => at - start)
    if family.shape.reads == 0 {
      for from in starts {
        bounds.insertions.push(Insertion { from, to: from + width, chance: family.highest })
      }
    } else if not starts.is_empty() {
      bounds.fits.push(Fit { family, starts })
    }
  }

  bounds.insertions.sort_by(insertion => insertion.from)
  bounds.find_rests(most_letters + 1)

  var opening = List.filled(end - start + 1, [underflow_margin; lanes])
  opening[0] = [1.0; lanes]
  bounds.insert(edit opening)
  bounds.opening = opening
  bounds
}

// Visits every word whose cost may be within the budget, which covers its price and its coming out
// as the part. `visit` gets its position in the list and the least that it can cost, and returns
// the budget for the rest of the search.
pub fn Bounds.each_candidate(self, shelves: [Shelf], budget: F64, visit: fn(Size, F64) -> F64) {
  var cutoff = @cutoff_for(budget), scratch = @scratch()

  // The likeliest lengths come first, so that the budget shrinks early.
  var order = List.filled_by(shelves.size, at => (@of_length(shelves[at].length), at))
  order.sort_by(((bound, _)) => -bound)
  for (bound, at) in order {
    for block in shelves[at].blocks {
      if bound * block.shares[0] < cutoff { break }

      chances = @of_block(block, cutoff, edit scratch) else continue
      for lane, entry in block.entries {
        if not (chances[lane] < cutoff) {
          cutoff = @cutoff_for(visit(entry, @least_cost(chances[lane], 0)))
        }
      }
    }
  }
}

// For each column, returns the least that any word can cost for what's left of the part from there.
// It goes only by the words' lengths and weights.
pub fn Bounds.floors(self, shelves: [Shelf]) -> List<F64> {
  var highest = List.filled(@columns.size, 0.0)
  for shelf in shelves {
    chances = @of_length_from(shelf.length)
    for at in 0..@columns.size {
      highest[at] = max(highest[at], chances[at] * shelf.blocks[0].shares[0])
    }
  }

  List.filled_by(@columns.size, at => @least_cost(highest[at], at))
}

// A bound for what's left of the part from a column on is too high by this many bits.
fn Bounds.scale_bits(self, from: Size) -> F64 {
  @scales_before[@columns.size] - @scales_before[from]
}

// A word whose bound is below this costs more than the budget.
fn Bounds.cutoff_for(self, budget: F64) -> F64 {
  scaled = budget - @scale_bits(0)
  if scaled < highest_bound { (-scaled - rounding).exp2() } else { 0.0 }
}

// Turns a bound for what's left of the part from a column on into the least that it can cost.
fn Bounds.least_cost(self, bound: F64, from: Size) -> F64 {
  if not bound.is_finite() { return -F64.infinity() }
  min(-bound.log2() - rounding, highest_bound) + @scale_bits(from)
}

fn Bounds.find_rests(edit self, most_symbols: Size) {
  var finished = List.filled(@columns.size + 1, underflow_margin)
  finished[@columns.size] = 1.0
  @insert_before(edit finished)
  @rests.push(finished)

  reach = @fits.map(fit => fit.family.shape.reads).max() else 1
  for left in 1..=most_symbols {
    // The chances soon sink to the least and stay there, so one very long word doesn't slow every
    // search.
    longer = @rest_from(left, is_start: false)
    if left > reach + 1 and @rests.last_items(reach).all(rest => rest == longer) { return }
    @rests.push(longer)
  }
}

fn Bounds.rest(self, left: Size) -> [F64] { @rests[min(left, @rests.size - 1)] }

// Works out the bounds for so many symbols from those for fewer. The last is the mark for a word's
// end, and the others are letters, unless the first is the mark for its start.
fn Bounds.rest_from(self, left: Size, is_start: Bool) -> List<F64> {
  shorter = @rest(left - 1)
  var longer = copy shorter
  if not is_start and left > 1 {
    for edit chance in longer { chance *= @dropped.highest }
    for at, column in @columns { longer[at] += column.written.highest * shorter[at + 1] }
  }

  for fit in @fits {
    Family { shape, highest, .. } = fit.family
    if shape.reads > left
        or (shape.place is :start | :whole_word) != is_start
        or (shape.place is :end | :whole_word) != (shape.reads == left) {
      continue
    }

    after = @rest(left - shape.reads)
    for from in fit.starts { longer[from] += highest * after[from + shape.written.size] }
  }

  @insert_before(edit longer)

  // A sum over many rules can pass 1 before it's scaled, but the true chance can't.
  var certain = 1.0
  for at in reverse 0..longer.size {
    if at < @columns.size { certain *= @columns[at].scale }

    // This also replaces a sum that isn't a number, after an overflow.
    longer[at] = if longer[at] < certain { longer[at] + underflow_margin } else { certain }
  }

  longer
}

fn Bounds.insert_before(self, edit rest: [F64]) {
  for step in reverse @insertions { rest[step.from] += step.chance * rest[step.to] }
}

// Returns the bound for any word of so many letters.
fn Bounds.of_length(self, length: Size) -> F64 { @of_length_from(length)[0] }

// Does the same for what's left of the part at each column, scaled only by the columns from there
// on.
fn Bounds.of_length_from(self, length: Size) -> List<F64> { @rest_from(length + 2, is_start: true) }

// A rule that's under way, and will be at `column` when the word has `left` symbols left.
data Jump { left: Size, column: Size, chances: Lanes }

// Room that one block after another can use.
type Scratch { row: List<Lanes>, jumps: List<Jump> }

fn Bounds.scratch(self) -> Scratch { Scratch { row: @opening, jumps: [] } }

// Returns a bound on the chance of each of a block's words being chosen, and coming out as
// observed. Returns none as soon as they're all known to be below the cutoff.
simd fn Bounds.of_block(self, block: Block, cutoff: F64, edit scratch: Scratch) -> Lanes? {
  edit row = scratch.row
  edit jumps = scratch.jumps
  row.copy_from(@opening)
  jumps.clear()
  @start_rules(row, block.symbols, edit jumps)
  land(edit jumps, block.symbols.size - 1, edit row)

  var chances = [0.0; lanes]
  for at in 1..block.symbols.size - 1 {
    left = block.symbols.size - at - 1
    @insert(edit row)
    @start_rules(row, block.symbols[at..], edit jumps)
    @read_letter(edit row, block.symbols[at])
    land(edit jumps, left, edit row)
    chances = @onward(row, jumps, left)

    var ruled_out = 0
    for lane in 0..lanes {
      chances[lane] *= block.shares[lane]
      ruled_out += Int(chances[lane] < cutoff)
    }

    if ruled_out == lanes { return none }
  }

  chances
}

inline fn Bounds.insert(self, edit row: [Lanes]) {
  for step in @insertions {
    var (from, to) = (row[step.from], row[step.to])
    for lane in 0..lanes { to[lane] += from[lane] * step.chance }
    row[step.to] = to
  }
}

// Adds a jump for each use of a rule that fits the first of the symbols, in any lane.
inline fn Bounds.start_rules(self, row: [Lanes], symbols: [Codes], edit jumps: List<Jump>) {
  for fit in @fits {
    shape = fit.family.shape
    if shape.reads > symbols.size { continue }

    for (intended, chance) in fit.family.chances {
      var differs: Codes = [0; lanes]
      for at, code in intended {
        codes = symbols[at]
        for lane in 0..lanes { differs[lane] |= codes[lane] ^ code }
      }

      var fitting: u32 = 0
      for lane in 0..lanes {
        fitting |= if differs[lane] == 0 { u32(1) << lane } else { 0 }
      }

      if fitting == 0 { continue }

      var used = [0.0; lanes]
      for lane in 0..lanes {
        used[lane] = if differs[lane] == 0 { chance } else { 0.0 }
      }

      for from in fit.starts {
        var chances = row[from]
        for lane in 0..lanes { chances[lane] *= used[lane] }
        jumps.push(Jump {
          left: symbols.size - shape.reads,
          column: from + shape.written.size,
          chances,
        })
      }
    }
  }
}

// Keeps, replaces or drops one letter in each lane.
inline fn Bounds.read_letter(self, edit row: [Lanes], codes: Codes) {
  var dropped = [0.0; lanes], written = [underflow_margin; lanes], sum = [0.0; lanes]
  drops = @dropped.by_code
  for lane in 0..lanes { dropped[lane] = drops[codes[lane]] }
  for at, column in @columns {
    here = copy row[at]
    for lane in 0..lanes { sum[lane] = written[lane] + here[lane] * dropped[lane] }
    row[at] = sum

    // With the size that `drops` has, the codes needn't be checked again.
    writes = column.written.by_code[..drops.size]
    for lane in 0..lanes {
      written[lane] = writes[codes[lane]] * here[lane] + underflow_margin
    }
  }

  here = row[@columns.size]
  for lane in 0..lanes { sum[lane] = written[lane] + here[lane] * dropped[lane] }
  row[@columns.size] = sum
}

// Moves the rules that end here into the row.
inline fn land(edit jumps: List<Jump>, left: Size, edit row: [Lanes]) {
  for jump in jumps {
    if jump.left != left { continue }

    var sum = row[jump.column]
    for lane in 0..lanes { sum[lane] += jump.chances[lane] }
    row[jump.column] = sum
  }

  jumps.retain(jump => jump.left < left)
}

// Returns the bounds for going on to the end, from the row or by a rule that's still under way.
inline fn Bounds.onward(self, row: [Lanes], jumps: [Jump], left: Size) -> Lanes {
  var chances = [0.0; lanes]
  for column, rest in @rest(left) {
    here = row[column]
    for lane in 0..lanes { chances[lane] += here[lane] * rest }
  }

  for jump in jumps {
    rest = @rest(jump.left)[jump.column]
    for lane in 0..lanes { chances[lane] += jump.chances[lane] * rest }
  }

  chances
}
