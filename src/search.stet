// Finds the listed words that could have come out as some part of an observed text.
//
// Bounds only decide which words aren't worth trying. Each word that's found has its true cost.

import ./bounds { Bounds, Rests }
import ./channel { Channel }
import ./lattice { cost_of }
import ./trie { Node, Trie }
import ./word_list { Entry, WordList }

// The word at position `entry` of the list came out as the characters from `start` up to `end`. The
// cost includes the word's price.
pub data Match { entry: Size, start: Size, end: Size, cost: F64 }

pub type Search {
  pub readonly channel: read Channel,
  pub readonly words: read WordList,
  pub readonly observed: [Char],
  bounds: Bounds,
}

pub fn Search.new(channel: Channel, words: WordList, observed: [Char]) -> Search {
  Search { channel, words, observed, bounds: Bounds(channel, words.trie.alphabet, observed) }
}

// A node that's still to be tried. `chance` is a bound on that of its likeliest word being chosen
// and coming out as observed, and `total` is one on the sum for all of its words.
data Branch { node: Size, depth: Size, chance: F64, total: F64 }

// The state of a search, which carries over from one part of the text to the next.
type Walk {
  // A branch whose chance is below this can't be within the budget.
  least_chance: F64,
  // The sum of the totals of those branches.
  passed_over: F64 = 0.0,
  // For each depth, the row before the symbol at that depth of the current branch.
  rows: List<List<F64>>,
  pending: List<Branch> = [],
}

// Visits every match from one of `starts` to a later one of `ends` that costs no more than the
// budget, and perhaps some others. `visit` returns the budget for the rest of the search. Returns a
// bound on the total chance of the matches that weren't visited.
pub fn Search.each_match(
  self,
  starts: [Size],
  ends: [Size],
  budget: F64,
  visit: fn(Match) -> F64,
) -> ignorable F64 {
  Trie { nodes, root_count, .. } = @words.trie
  if root_count == 0 { return 0.0 }

  var walk = Walk {
    least_chance: least_chance(budget),
    rows: [List.filled(@bounds.state_count, 0.0)],
  }

  for end in ends {
    rests = @bounds.rests(end, nodes[root_count - 1].letters_left)
    for start in starts {
      // An empty part is only searched if it's the whole text.
      if start >= end and not @observed.is_empty() { continue }

      @bounds.begin(start, edit walk.rows[0])
      @add_branches(edit walk, rests, 0, root_count, 0)
      while @next_entry(edit walk, rests) is some(entry) {
        Entry { word, price, .. } = @words.entries[entry]
        cost = price + cost_of(@channel, word, @observed[start..end])
        walk.least_chance = least_chance(visit(Match { entry, start, end, cost }))
      }
    }
  }

  walk.passed_over
}

// The margin is for rounding. A bound that's near the smallest F64 may have lost any part of itself
// to underflow, so a budget that's as large as that rules nothing out.
fn least_chance(budget: F64) -> F64 {
  if budget < 960.0 { (-budget - 1e-6).exp2() } else { 0.0 }
}

// Goes depth first to the next word that can't be ruled out, and returns its position in the list.
fn Search.next_entry(self, edit walk: Walk, rests: Rests) -> Size? {
  while walk.pending.pop() is some(branch) {
    // The budget may have shrunk while the branch waited.
    if walk.passes_over(branch) { continue }

    Node { symbol, letters_left, first, end, .. } = @words.trie.nodes[branch.node]
    if letters_left == 0 { return first }

    depth = branch.depth + 1
    if depth == walk.rows.size { walk.rows.push(List.filled(@bounds.state_count, 0.0)) }
    @bounds.advance(walk.rows[depth - 1], symbol, edit walk.rows[depth])
    @add_branches(edit walk, rests, first, end, depth)
  }

  none
}

// Adds the nodes from `first` up to `end`. The likeliest is tried first, so that the budget shrinks
// early.
fn Search.add_branches(self, edit walk: Walk, rests: Rests, first: Size, end: Size, depth: Size) {
  waiting = walk.pending.size
  for at in first..end {
    node = @words.trie.nodes[at]
    bound = @bounds.through(walk.rows[depth], node.symbol, rests.with_letters(node.letters_left))
    branch = Branch {
      node: at,
      depth,
      chance: bound * node.largest_share,
      total: bound * node.total_share,
    }

    if not walk.passes_over(branch) { walk.pending.push(branch) }
  }

  walk.pending[waiting..].sort_by(branch => branch.chance)
}

fn Walk.passes_over(edit self, branch: Branch) -> Bool {
  is_ruled_out = branch.chance < @least_chance
  if is_ruled_out { @passed_over += branch.total }
  is_ruled_out
}

// Returns the cheapest of those matches, or none if they all cost more than the budget.
pub fn Search.cheapest(self, starts: [Size], ends: [Size], budget: F64) -> Match? {
  var best: Match? = none, most = budget
  @each_match(starts, ends, budget, found => {
    if found.cost <= most { (best, most) = (found, found.cost) }
    most
  })

  best
}

pub fn Search.word(self, found: Match) -> Str { @words.entries[found.entry].word }
