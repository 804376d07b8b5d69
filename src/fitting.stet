// Estimates the chance of each edit by expectation maximization. Each pass weighs every alignment
// of every pair by the current chances, counts the edits in them by that weight, and takes the new
// chances from those counts.

import ./corpus { Pair }
import ./lattice { Lattice }
import ./singles { Single, Singles, no_insertion }
import ./symbols { is_open_gap }

// Fitting ends with the first pass that saves fewer bits than this for each example.
const least_saving = 1e-4

// A step with a smaller share isn't counted. Otherwise, with a large alphabet, the counts would
// have an entry for any two characters that ever met in a pair.
const least_share = 1e-9

pub fn fit(edit singles: Singles, pairs: [Pair]) {
  examples = pairs.sum(pair => pair.times)
  var cost = F64.infinity()
  loop {
    new_cost = reestimate(edit singles, pairs)
    if not (cost - new_cost > least_saving * examples) { return }
    cost = new_cost
  }
}

// Makes one pass, and returns what the pairs cost before it.
fn reestimate(edit singles: Singles, pairs: [Pair]) -> F64 {
  var counts = Map<Single, F64>(), cost = 0.0
  for pair in pairs {
    lattice = Lattice(singles, pair.intended, pair.observed)
    cost += pair.times * count_choices(lattice, pair.times, edit counts)
  }

  singles.recount(counts)
  cost
}

// Adds the choices that the source is expected to have made in one pair, and returns its cost.
fn count_choices(lattice: Lattice, times: F64, edit counts: Map<Single, F64>) -> F64 {
  total = lattice.weigh_steps((step, share) => {
    if share < least_share { return }
    if step.move is :single(single) { counts.get_or_insert(single, 0.0) += share * times }
  })

  for row in 0..=lattice.intended.size {
    if is_open_gap(lattice.intended, row) { counts.get_or_insert(no_insertion, 0.0) += times }
  }

  total.cost()
}
