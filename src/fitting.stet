// Estimates the chance of each edit by expectation maximization. Each pass weighs every alignment
// of every pair by the current chances, counts the edits in them by that weight, and takes the new
// chances from those counts.

import ./band
import ./channel { Channel, Counts, has_same_rewrites }
import ./corpus { Pair }
import ./lattice { Lattice }

// Fitting ends with the first pass that saves less than this share of what the examples cost. Their
// number would be a poor measure, since those that came out right cost next to nothing.
const least_saving = 1e-4

// A step with a smaller share isn't counted. Otherwise, with a large alphabet, the counts would
// have an entry for any two characters that ever met in a pair.
const least_share = 1e-9

pub fn fit(edit channel: Channel, pairs: [Pair]) {
  claim has_same_rewrites(channel.rules, old channel.rules)

  var cost = F64.infinity()
  loop {
    new_cost = reestimate(edit channel, pairs)

    // Rounding can take a cost to 0 or just below it, and then saving nothing would be enough.
    if not (cost - new_cost > least_saving * max(new_cost, 1.0)) { return }
    cost = new_cost
  }
}

// Makes one pass, and returns what the pairs cost before it.
fn reestimate(edit channel: Channel, pairs: [Pair]) -> F64 {
  claim has_same_rewrites(channel.rules, old channel.rules)

  var cost = 0.0, counts = Counts(channel)
  for pair in pairs {
    lattice = Lattice(channel, pair.intended, pair.observed)
    total = band.weigh_steps(lattice, least_share, (step, share) => {
      counts.add(lattice.rows[step.from.row], step.move, share * pair.times)
    })

    cost += pair.times * total.cost()
  }

  channel = counts.into_channel(channel.singles.alphabet)
  cost
}
