// All the alignments of an intended text with an observed one, as the paths through a grid.
// Each step is one of the source's moves, which channel.stet describes.

import ./channel { Channel, Decisions, GapOffer, Move, Rewrite, product_rounded_up }
import ./singles { Single, least_random_share }
import ./symbols { Symbol, is_open_gap, symbols_of }
import ./weight { Weight }

// The source has read `row` intended symbols, and written `column` observed characters.
pub data Cell { row: Size, column: Size }

pub Cell is Ordered

pub const origin = Cell { row: 0, column: 0 }

pub type Step {
  pub readonly from: Cell,
  pub readonly to: Cell,
  pub readonly move: Move,
  pub readonly chance: F64,
}
  // Only a rule can be impossible. Any single edit can happen, whether or not it was ever seen.
  claim 0.0 < @chance <= 1.0 or (@chance == 0.0 and @move is :rule(_) | :gap_rule(_))

pub fn Step.is_change(self) -> Bool {
  match @move {
    :single(single) => single.intended != single.observed
    :insertion(_) | :rule(_) | :gap_rule(_) => true
    :pass_mark | :stop => false
  }
}

// What the steps that write one observed character have in common. The gap rules are those that
// write what's observed from here on.
data Column { random_share: F64, inserted: F64, gap_offers: List<GapOffer> }

pub type Lattice {
  pub readonly channel: read Channel,
  pub readonly intended: [Symbol],
  pub readonly observed: [Char],
  pub readonly rows: List<Decisions>,
  columns: List<Column>,
}
  claim @rows.size == @intended.size + 1 and @columns.size == @observed.size
  claim every at, row in @rows {
    every offer in row.offers {
      @channel.rule_fits(offer.rule, @intended, at) and 0.0 <= offer.chance <= 1.0
    }
  }

  claim @rows[@intended.size].is_open
  claim every row in @rows { 0.0 < row.unclaimed <= 1.0 and 0.0 < row.after_offers <= 1.0 }
  claim every at, column in @columns {
    every offer in column.gap_offers { @channel.can_insert(offer, @observed, at) }
  }

  claim every column in @columns {
    least_random_share <= column.random_share <= 1.0 and 0.0 < column.inserted <= 1.0
  }

pub fn Lattice.new(channel: Channel, intended: [Symbol], observed: [Char]) -> Lattice {
  require is_open_gap(intended, intended.size)

  singles = channel.singles
  rows = List.filled_by(intended.size + 1, at => channel.decisions_at(intended, at))
  columns = List.filled_by(observed.size, at => {
    random_share = singles.random_share(observed[at])
    inserted = min(singles.at_gap.writes(observed[at], random_share, false), 1.0)
    Column { random_share, inserted, gap_offers: channel.gap_offers_at(observed, at) }
  })

  Lattice { channel, intended, observed, rows, columns }
}

// Returns the cost of one text coming out as the other, by any alignment.
pub fn cost_of(channel: Channel, intended: Str, observed: [Char]) -> F64 {
  claim never panics except [Grid.new, Weight.times, Weight.plus, Weight.cost, weight.carried]

  Lattice(channel, symbols_of(intended), observed).total().cost()
}

pub fn Lattice.end(self) -> Cell { Cell { row: @intended.size, column: @observed.size } }

// Returns what's read and written between two cells.
pub fn Lattice.rewrite(self, from: Cell, to: Cell) -> Rewrite {
  Rewrite { intended: @intended[from.row..to.row], observed: @observed[from.column..to.column] }
}

// Lists a cell, then the cells that lead to it with no change, and then those that it leads to in
// that way. None is before `first`, after `last`, or more than `reach` characters away.
pub fn Lattice.unchanged_around(
  self,
  cell: Cell,
  first: Cell,
  last: Cell,
  reach: Int,
) -> List<Cell> {
  var cells: List<Cell> = [cell], column = cell.column
  for row in reverse first.row..cell.row {
    if @intended[row] is :char(char) {
      if column == first.column or cell.column - column == reach { break }
      if @observed[column - 1] != char { break }
      column -= 1
    }

    cells.push(Cell { row, column })
  }

  column = cell.column
  for row in cell.row..last.row {
    if @intended[row] is :char(char) {
      if column == last.column or column - cell.column == reach { break }
      if @observed[column] != char { break }
      column += 1
    }

    cells.push(Cell { row: row + 1, column })
  }

  cells
}

// Visits each step that leaves `from` and doesn't go past `limit`.
pub inline fn Lattice.each_step(self, from: Cell, limit: Cell, visit: fn(Step)) {
  Cell { row, column } = from
  decisions = @rows[row]
  Decisions { is_open, offers, unclaimed, choices, .. } = decisions

  for offer in offers {
    rewrite = @channel.rules[offer.rule].rewrite
    to = Cell { row: row + rewrite.intended.size, column: column + rewrite.observed.size }
    if to.row > limit.row or to.column > limit.column { continue }
    if @observed[column..to.column] == rewrite.observed {
      visit(Step { from, to, move: :rule(offer.rule), chance: offer.chance })
    }
  }

  if is_open and column < limit.column {
    for offer in @columns[column].gap_offers {
      to = Cell { row, column: column + @channel.rules[offer.rule].rewrite.observed.size }
      if to.column > limit.column { continue }
      visit(Step { from, to, move: :gap_rule(offer.rule), chance: decisions.chance_of(offer) })
    }
  }

  if row < limit.row {
    down = Cell { row: row + 1, column }
    if @intended[row] is :char(char) {
      if column < limit.column {
        written = @observed[column]
        writes = choices.writes(written, @columns[column].random_share, written == char)
        visit(Step {
          from,
          to: Cell { ..down, column: column + 1 },
          move: :single(Single { intended: char, observed: written }),
          chance: product_rounded_up(unclaimed, writes),
        })
      }

      dropped = Single { intended: char, observed: none }
      visit(Step {
        from,
        to: down,
        move: :single(dropped),
        chance: product_rounded_up(unclaimed, choices.nothing),
      })
    } else {
      visit(Step { from, to: down, move: :pass_mark, chance: unclaimed })
    }
  }

  if is_open and column < limit.column {
    visit(Step {
      from,
      to: Cell { row, column: column + 1 },
      move: :insertion(@observed[column]),
      chance: @columns[column].inserted,
    })
  }
}

// The step by which every alignment ends.
pub fn Lattice.last_step(self) -> Step {
  Step { from: @end(), to: @end(), move: :stop, chance: @stop_chance() }
}

// Returns the chance that the intended text comes out as the observed one, by any alignment.
pub fn Lattice.total(self) -> Weight {
  claim result.is_possible()

  @between(origin, @end()).times(@stop_chance())
}

// Returns the chance that the source, once it's at `first`, gets to `last`.
pub fn Lattice.between(self, first: Cell, last: Cell) -> Weight {
  claim if last == @end() { result.is_possible() }

  @paths(first, last, (a, b) => a.plus(b)).at(first)
}

pub data Path { steps: List<Step>, cost: F64 }

pub spec fn cell_after(steps: [Step]) -> Cell {
  if steps.last() is some(step) { step.to } else { origin }
}

// The step stays in the grid, and any change that it makes is a single edit or one of the rules.
pub spec fn Lattice.is_allowed(self, step: Step) -> Bool {
  Step { from, to, .. } = step
  if not (from.row <= to.row <= @intended.size and from.column <= to.column <= @observed.size) {
    return false
  }

  (reads, writes) = (@intended[from.row..to.row], @observed[from.column..to.column])
  match step.move {
    :insertion(_) | :single(_) => reads.size <= 1
      and writes.size <= 1
      and every symbol in reads { symbol is :char(_) }
    :rule(index) | :gap_rule(index) => index < @channel.rules.size
      and @channel.rules[index].rewrite.intended == reads
      and @channel.rules[index].rewrite.observed == writes
    :pass_mark | :stop => true
  }
}

// Returns the likeliest alignment. Of steps that tie, it takes the first that each_step visits.
pub fn Lattice.best_path(self) -> Path {
  claim every at, step in result.steps { step.from == cell_after(result.steps[..at]) }
  claim cell_after(result.steps) == @end()
  claim every step in result.steps { @is_allowed(step) }
  claim never panics except [Grid.new, Weight.times, Weight.cost, weight.carried]

  // Every cell but the end has a step that needs no rule, and from there the end is possible.
  best = @paths(origin, @end(), (a, b) => a.larger(b))
  @follow(cell => best.at(cell))
}

// Returns the path that `best` points out. It gives the weight of the best path from a cell to the
// end, or no more than that for a cell that isn't on a best path from the origin.
pub inline fn Lattice.follow(self, best: fn(Cell) -> Weight) -> Path {
  end = @end()
  var steps = List<Step>(), cell = origin
  while cell != end {
    invariant cell == cell_after(steps)
    invariant every step in steps { @is_allowed(step) }

    var chosen: Step? = none, chosen_weight = weight.zero
    @each_step(cell, end, step => {
      invariant if chosen is some(found) { found.from == cell and @is_allowed(found) }
      invariant chosen_weight.is_possible() == (chosen is not none)

      onward = best(step.to).times(step.chance)
      if chosen_weight.is_below(onward) { (chosen, chosen_weight) = (step, onward) }
    })

    step = chosen else panic("a best path leads on from each of its cells to the end")
    steps.push(step)
    cell = step.to
  }

  Path { steps, cost: best(origin).times(@stop_chance()).cost() }
}

// Returns the chance that the source stops, once it has read all the symbols.
pub fn Lattice.stop_chance(self) -> F64 { @rows[@intended.size].unclaimed }

// For each cell from `first` to `last`, combines the weights of all its paths to `last`.
fn Lattice.paths(
  self,
  first: Cell,
  last: Cell,
  combine: fn(Weight, Weight) -> Weight,
) -> Grid<Weight> {
  require first.row <= last.row <= @intended.size, first.column <= last.column <= @observed.size
  claim result.spans(first, last)

  // Single edits lead from every cell to the end.
  claim if last == @end() {
    every onward in result.values { onward.is_possible() }
  }

  var grid = Grid(first, last, weight.zero)
  for row in reverse first.row..last.row + 1 {
    invariant grid.spans(first, last)

    for column in reverse first.column..last.column + 1 {
      invariant if last == @end() {
        is_possible_from(grid, (row - first.row) * grid.width + column - first.column)
      }

      cell = Cell { row, column }
      var onward = if cell == last { weight.one } else { weight.zero }
      @each_step(cell, last, step => {
        invariant cell != last or onward.is_possible()

        onward = combine(onward, grid.at(step.to).times(step.chance))
      })

      // A symbol can always be dropped or passed, and the last row can always insert.
      prove if last == @end() { onward.is_possible() }
      grid.set(cell, onward)
    }
  }

  grid
}

spec fn is_possible_from(grid: Grid<Weight>, start: Int) -> Bool {
  every index, onward in grid.values { index < start or onward.is_possible() }
}

// A value for each cell of a rectangle.
type Grid<T: Plain> { first: Cell, width: Int, values: List<T> }

fn Grid.new(first: Cell, last: Cell, value: T) -> Grid<T> {
  width = last.column - first.column + 1
  Grid { first, width, values: List.filled((last.row - first.row + 1) * width, value) }
}

spec fn Grid.spans(self, first: Cell, last: Cell) -> Bool {
  @first == first
    and @width == last.column - first.column + 1
    and @values.size == (last.row - first.row + 1) * @width
}

fn Grid.at(self, cell: Cell) -> T { @values[@index(cell)] }
fn Grid.set(edit self, cell: Cell, value: T) { @values[@index(cell)] = value }

fn Grid.index(self, cell: Cell) -> Int {
  (cell.row - @first.row) * @width + cell.column - @first.column
}
