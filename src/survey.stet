// Counts what the training pairs have in them, by their likeliest alignments.

import ./band
import ./channel { Channel, Rewrite }
import ./corpus { Pair }
import ./lattice { Lattice }
import ./symbols { Symbol, is_open_gap }

// `times` counts every use, and `pairs` has the position of each distinct example once.
pub data Usage { times: F64 = 0.0, pairs: List<Size> = [] }

pub fn Usage.support(self) -> Size { @pairs.size }

// Returns each change that the likeliest alignments make, whether by a single edit or by a rule.
pub fn changes_used(channel: Channel, pairs: [Pair]) -> Map<Rewrite, Usage> {
  claim every rewrite, usage in result { usage.support() == supporters(channel, pairs, rewrite) }
  claim every rewrite, _ in result { channel.can_make(rewrite) }
  claim every rewrite: Rewrite {
    result.has(rewrite) or supporters(channel, pairs, rewrite) == 0
  }

  var used = Map<Rewrite, Usage>()
  for at, pair in pairs {
    invariant every rewrite: Rewrite {
      (used.get(rewrite)?.support() else 0) == supporters(channel, pairs[..at], rewrite)
    }

    changes = count_changes(channel, pair)
    for rewrite, count in changes {
      invariant every other: Rewrite {
        (used.get(other)?.support() else 0)
          == supporters(channel, pairs[..at], other)
            + Int(changes.has(other) and not _rest.has(other))
      }

      edit usage = used.get_or_insert(rewrite, Usage {})
      usage.times += F64(count) * pair.times
      usage.pairs.push(at)
    }
  }

  used
}

// The number of pairs whose likeliest alignments make a change.
pub spec fn supporters(channel: Channel, pairs: [Pair], rewrite: Rewrite) -> Int {
  pairs.count(pair => count_changes(channel, pair).has(rewrite))
}

// Counts the changes in one pair's likeliest alignment.
pub fn count_changes(channel: Channel, pair: Pair) -> Map<Rewrite, Int> {
  claim every rewrite, _ in result { channel.can_make(rewrite) }

  lattice = Lattice(channel, pair.intended, pair.observed)
  var changes = Map<Rewrite, Int>()
  for step in band.best_path(lattice).steps {
    if step.is_change() { changes.increment(lattice.rewrite(step.from, step.to)) }
  }

  changes
}

// Counts the places where each rewrite could have been made, under its intended symbols.
pub fn opportunities(rewrites: [Rewrite], pairs: [Pair]) -> Map<List<Symbol>, F64> {
  var counts = Map.of(rewrites, rewrite => (rewrite.intended, 0.0))
  longest = rewrites.map(rewrite => rewrite.intended.size).max() else return counts

  for pair in pairs {
    symbols = pair.intended
    for from in 0..=symbols.size {
      for to in from..=min(from + longest, symbols.size) {
        if to == from and not is_open_gap(symbols, from) { continue }
        if edit counts.get(symbols[from..to]) is some(count) { count += pair.times }
      }
    }
  }

  counts
}
