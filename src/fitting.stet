// Estimates the chance of each edit by expectation maximization. Each pass weighs every alignment
// of every pair by the current chances, counts the edits in them by that weight, and takes the new
// chances from those counts.

import ./band
import ./channel { Channel, Rule }
import ./corpus { Pair }
import ./lattice { Lattice, Move, Row }
import ./singles { Single, Singles, no_insertion }

// Fitting ends with the first pass that saves less than this share of what the examples cost. Their
// number would be a poor measure, since those that came out right cost next to nothing.
const least_saving = 1e-4

// A step with a smaller share isn't counted. Otherwise, with a large alphabet, the counts would
// have an entry for any two characters that ever met in a pair.
const least_share = 1e-9

pub fn fit(edit channel: Channel, pairs: [Pair]) {
  claim has_same_rewrites(channel.rules, old channel.rules)

  var cost = F64.infinity()
  loop {
    new_cost = reestimate(edit channel, pairs)

    // Rounding can take a cost to 0 or just below it, and then saving nothing would be enough.
    if not (cost - new_cost > least_saving * max(new_cost, 1.0)) { return }
    cost = new_cost
  }
}

pub spec fn has_same_rewrites(rules: [Rule], others: [Rule]) -> Bool {
  rules.size == others.size and every at, rule in rules { rule.rewrite == others[at].rewrite }
}

// Makes one pass, and returns what the pairs cost before it.
fn reestimate(edit channel: Channel, pairs: [Pair]) -> F64 {
  claim has_same_rewrites(channel.rules, old channel.rules)

  var cost = 0.0
  var counts = Counts {
    singles: Map(),
    rules: channel.rules.map(rule => Rule { ..rule, used: 0.0, tried: 0.0 }),
    past_gap_rules: 0.0,
  }

  for pair in pairs {
    invariant has_same_rewrites(counts.rules, channel.rules)

    lattice = Lattice(channel, pair.intended, pair.observed)
    total = band.weigh_steps(lattice, least_share, (step, share) => {
      counts.add(lattice.rows[step.from.row], step.move, share * pair.times)
    })

    cost += pair.times * total.cost()
  }

  counts.count_tries_of_gap_rules()
  channel = Channel(Singles(channel.singles.alphabet, counts.singles), counts.rules)
  cost
}

// `past_gap_rules` is how often the source tried all the rules that only insert, and used none.
type Counts { singles: Map<Single, F64>, rules: List<Rule>, past_gap_rules: F64 }

// Counts each decision that leads up to a move, in the order that the source makes them.
fn Counts.add(edit self, row: Row, move: Move, amount: F64) {
  claim has_same_rewrites(@rules, old @rules)

  if move is :single(insertion) and insertion.intended is none {
    @singles.get_or_insert(insertion, 0.0) += amount
    return
  }

  if row.is_open { @singles.get_or_insert(no_insertion, 0.0) += amount }

  for offer in row.offers {
    @rules[offer.rule].tried += amount
    if move == :rule(offer.rule) {
      @rules[offer.rule].used += amount
      return
    }
  }

  if move is :rule(gap_rule) {
    @rules[gap_rule].used += amount
    return
  }

  if row.is_open { @past_gap_rules += amount }
  if move is :single(single) { @singles.get_or_insert(single, 0.0) += amount }
}

// A rule that only inserts was tried whenever the source used it, a later one or none of them.
fn Counts.count_tries_of_gap_rules(edit self) {
  claim has_same_rewrites(@rules, old @rules)

  var tried = @past_gap_rules
  for at in reverse 0..@rules.size {
    if not @rules[at].rewrite.intended.is_empty() { continue }
    tried += @rules[at].used
    @rules[at].tried = tried
  }
}
