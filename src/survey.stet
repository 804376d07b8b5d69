// Counts what the training pairs have in them, by their likeliest alignments.

import ./channel { Channel, Rewrite }
import ./corpus { Pair }
import ./lattice { Lattice }
import ./symbols { Symbol, is_open_gap }

// `times` includes repeats. `examples` holds the position of each distinct pair.
pub data Usage { times: F64 = 0.0, examples: Set<Size> = Set() }

pub fn Usage.add(edit self, example: Size, times: F64) {
  @times += times
  @examples.add(example)
}

// Returns each change that the likeliest alignments make, whether by a single edit or by a rule.
pub fn changes_used(channel: Channel, pairs: [Pair]) -> Map<Rewrite, Usage> {
  var used = Map<Rewrite, Usage>()
  for example, pair in pairs {
    lattice = Lattice(channel, pair.intended, pair.observed)
    for step in lattice.best_path().steps {
      if not step.is_change() { continue }
      used.get_or_insert(lattice.rewrite(step.from, step.to), Usage {}).add(example, pair.times)
    }
  }

  used
}

// Counts the places where each rewrite could have been made, under its intended symbols.
pub fn opportunities(rewrites: [Rewrite], pairs: [Pair]) -> Map<List<Symbol>, F64> {
  var counts = Map.of(rewrites, rewrite => (rewrite.intended, 0.0))
  longest = rewrites.map(rewrite => rewrite.intended.size).max() else return counts

  for pair in pairs {
    symbols = pair.intended
    for from in 0..=symbols.size {
      for to in from..=min(from + longest, symbols.size) {
        if to == from and not is_open_gap(symbols, from) { continue }
        if edit counts.get(symbols[from..to]) is some(count) { count += pair.times }
      }
    }
  }

  counts
}
