// Which of two ways to read some text is the better.

// Costs that are this close are tied. Sums that should be equal differ by their rounding.
const tie = 1e-11

// What a reading, or a match for part of one, is judged by, in this order.
pub data Tally { cost: F64 = 0.0, changes: Int = 0, lost_capitals: Int = 0 }

pub fn Tally.beats(self, other: Tally) -> Bool {
  wins_tie = (@changes, @lost_capitals) < (other.changes, other.lost_capitals)
  @cost < other.cost - tie or (@cost <= other.budget() and wins_tie)
}

pub fn Tally.plus(self, other: Tally) -> Tally {
  Tally {
    cost: @cost + other.cost,
    changes: @changes + other.changes,
    lost_capitals: @lost_capitals + other.lost_capitals,
  }
}

pub fn Tally.minus(self, other: Tally) -> Tally {
  Tally {
    cost: @cost - other.cost,
    changes: @changes - other.changes,
    lost_capitals: @lost_capitals - other.lost_capitals,
  }
}

// Nothing that costs more than this can beat the tally.
pub fn Tally.budget(self) -> F64 { @cost + tie }
