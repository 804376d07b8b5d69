// Aligns a pair for training, without filling in the whole of its lattice.
//
// No chance is above 1, so the paths through a cell weigh no more than those from it to the end.
// Once that's far less than the whole pair's weight, the cell can't matter, and nor can the cells
// that lead only to such ones. If the two texts are much alike, that leaves a narrow band.

import ./lattice { Cell, Lattice, Path, Step, origin }
import ./weight { Weight }

// A band wouldn't be much narrower than a lattice with fewer rows or columns than this.
const least_width = 12

// About the chance of a line with one or two mistakes.
const first_guess = 1e-6

// Returns what Lattice.best_path does.
pub fn best_path(lattice: Lattice) -> Path {
  claim every step in result.steps { lattice.is_allowed(step) }

  best = band_of(lattice, 1.0, (a, b) => a.larger(b))
  lattice.follow(cell => best.at(cell))
}

// Visits each step with its share of the total, which is the chance that the true alignment took
// it. Steps with less than `least_share` aren't followed. Returns the total.
pub fn weigh_steps(lattice: Lattice, least_share: F64, visit: fn(Step, F64)) -> Weight {
  proved require 0.0 <= least_share <= 1.0

  onward = band_of(lattice, least_share, (a, b) => a.plus(b))

  // A cell's share is divided among its steps by the weight of the paths that begin with each.
  var shares = List.filled(onward.weights.size, 0.0)
  shares[onward.index(origin) else panic("a band has the origin")] = 1.0
  for row, span in onward.spans {
    for column in span.start..span.end {
      cell = Cell { row, column }
      from = span.index(column)
      if shares[from] == 0.0 { continue }

      lattice.each_step(cell, lattice.end(), step => {
        to = onward.index(step.to) else return
        part = onward.weights[to].times(step.chance).divided_by(onward.weights[from])
        share = shares[from] * part
        if share < least_share { return }
        shares[to] += share
        visit(step, share)
      })
    }
  }

  visit(lattice.last_step(), 1.0)
  onward.at(origin).times(lattice.stop_chance())
}

// A row's columns from `start` up to `end`. Their weights are stored from the last to the first,
// beginning at `offset`.
data Span { start: Size = 0, end: Size = 0, offset: Size = 0 }

fn Span.index(self, column: Size) -> Size { @offset + @end - 1 - column }

// For some cells of each row, the combined weights of their paths to the end.
type Band { spans: List<Span>, weights: List<Weight> }

fn Band.index(self, cell: Cell) -> Size? {
  span = @spans[cell.row]
  if span.start <= cell.column < span.end { span.index(cell.column) } else { none }
}

fn Band.at(self, cell: Cell) -> Weight {
  if @index(cell) is some(index) { @weights[index] } else { weight.zero }
}

// Returns a band with every cell whose weight is at least `least_share` of the origin's. That isn't
// known until the end, so this lowers a guess at it until the guess turns out low enough.
fn band_of(lattice: Lattice, least_share: F64, combine: fn(Weight, Weight) -> Weight) -> Band {
  proved require 0.0 <= least_share <= 1.0

  end = lattice.end()
  var guess = if min(end.row, end.column) < least_width {
    weight.zero
  } else {
    weight.one.times(first_guess)
  }

  loop {
    band = band_above(lattice, guess.times(least_share), combine)
    found = band.at(origin)
    if not found.is_below(guess) { return band }

    // Texts that have little in common would otherwise be aligned in full several times over.
    guess = if found != weight.zero {
      found
    } else if band.spans.any(span => 2 * (span.end - span.start) > end.column) {
      weight.zero
    } else {
      guess.squared()
    }
  }
}

fn band_above(lattice: Lattice, floor: Weight, combine: fn(Weight, Weight) -> Weight) -> Band {
  end = lattice.end()
  most_inserted = lattice.channel.most_inserted()
  var band = Band { spans: List.filled(end.row + 1, Span {}), weights: [] }
  band.weights.reserve(band.spans.size * least_width)
  for row in reverse 0..=end.row {
    var (first, last) = band.leading_down(lattice, row)
    var column = last
    while column >= max(first, 0) {
      cell = Cell { row, column }
      var onward = if cell == end { weight.one } else { weight.zero }
      lattice.each_step(cell, end, step => {
        onward = combine(onward, band.at(step.to).times(step.chance))
      })

      if not onward.is_below(floor) {
        band.add(cell, onward)
        first = min(first, column - most_inserted)
      }

      column -= 1
    }
  }

  band
}

// Returns the first and last columns of a row that may have a step to the band's later rows.
fn Band.leading_down(self, lattice: Lattice, row: Size) -> (Int, Int) {
  end = lattice.end()
  if row == end.row { return (end.column, end.column) }

  next = @spans[row + 1]
  var (first, last) = if next.start < next.end {
    (next.start - 1, next.end - 1)
  } else {
    (end.column, -1)
  }

  for offer in lattice.rows[row].offers {
    rewrite = lattice.channel.rules[offer.rule].rewrite
    span = @spans[row + rewrite.intended.size]
    if span.start == span.end { continue }
    first = min(first, span.start - rewrite.observed.size)
    last = max(last, span.end - 1 - rewrite.observed.size)
  }

  (first, last)
}

// Adds a cell before all the others.
fn Band.add(edit self, cell: Cell, onward: Weight) {
  edit span = @spans[cell.row]
  if span.start == span.end { span = Span { end: cell.column + 1, offset: @weights.size } }
  span.start = cell.column
  @weights.grow_to(span.index(cell.column), weight.zero)
  @weights.push(onward)
}
