// Finds clusters of neighboring steps that deserve to be rules of their own.
//
// Being frequent isn't enough. If a source often writes o for a, it often writes "on" for "an" too,
// and a rule for that would add nothing. So a cluster is promoted only if it happens clearly more
// often than the model, as it stands, can account for.

import ./band
import ./channel { Channel, Rewrite, Rule }
import ./corpus { Pair }
import ./lattice { Cell, Lattice, Step, origin }
import ./survey { Usage }
import ./symbols { Symbol, chars_in }

pub type Count = Int where it >= 1

pub data Options {
  // A longer rule needs at least this many distinct examples whose likeliest alignments use it.
  min_support: Count = 3,
  // Neither side of a rule has more characters than this.
  max_rule_length: Count = 4,
}

// A cluster has to be at least this many times as common as expected. With enough data, the
// smallest difference would be significant, and the table would fill with rules that change
// nothing.
const least_lift = 1.5

// Neither side has more than so many characters.
pub spec fn is_within(rewrite: Rewrite, max_length: Int) -> Bool {
  chars_in(rewrite.intended).size <= max_length and rewrite.observed.size <= max_length
}

// The mismatches in one pair's likeliest alignment.
data Alignment { lattice: Lattice, mismatches: List<Mismatch>, times: F64 }

// A step that changes something. A rule that did the same could begin at any of `starts`, and
// end at any of `ends`.
data Mismatch { step: Step, starts: List<Cell>, ends: List<Cell> }

// The mismatches from `first` up to `end` in one alignment. The cells `from` and `to` enclose both
// them and the rewrite that they're listed under.
data Cluster { example: Size, first: Size, end: Size, from: Cell, to: Cell }

// What clusters are judged against.
data Evidence {
  alignments: List<Alignment>,
  used: Map<Rewrite, Usage>,
  opportunities: Map<List<Symbol>, F64>,
  // The more rewrites there are to choose from, the further one can stand out by luck.
  bits_to_beat: F64,
}

// Returns new rules, none of which is in `excluded`. `used` is what survey.changes_used returns.
pub fn propose(
  channel: Channel,
  pairs: [Pair],
  take used: Map<Rewrite, Usage>,
  excluded: Set<Rewrite>,
  options: Options,
) -> List<Rule> {
  claim every rule in result { is_within(rule.rewrite, options.max_rule_length) }

  alignments = pairs.map(pair => {
    lattice = Lattice(channel, pair.intended, pair.observed)
    Alignment {
      mismatches: mismatches_in(lattice, options.max_rule_length),
      lattice,
      times: pair.times,
    }
  })

  var found = find_clusters(alignments, options.max_rule_length)
  bits_to_beat = F64(found.size).log2()
  found.retain(
    (rewrite, clusters) => support_of(clusters) >= options.min_support and not excluded.has(rewrite)
  )

  opportunities = survey.opportunities(found.keys() + used.keys(), pairs)
  evidence = Evidence { alignments, used, opportunities, bits_to_beat }
  evidence.choose(found, options.min_support)
}

// A rule can take in unchanged letters beside a mismatch. It can also leave out letters that are
// only between two mismatches because of how a tie was broken. If "column" came out as "colurnn" by
// way of m → r, n kept and n inserted, a rule can end before the kept n, and so be just m → rn.
fn mismatches_in(lattice: Lattice, reach: Int) -> List<Mismatch> {
  steps = band.best_path(lattice).steps.filter(step => step.is_change())
  List.filled_by(steps.size, at => {
    step = steps[at]
    previous = steps.get(at - 1)?.to else origin
    next = steps.get(at + 1)?.from else lattice.end()
    Mismatch {
      step,
      starts: lattice.unchanged_around(step.from, previous, lattice.end(), reach),
      ends: lattice.unchanged_around(step.to, origin, next, reach),
    }
  })
}

// Lists each cluster of neighboring mismatches under every rewrite that could be a rule for it.
fn find_clusters(alignments: [Alignment], max_length: Int) -> Map<Rewrite, List<Cluster>> {
  claim every rewrite, _ in result { is_within(rewrite, max_length) }

  var found = Map<Rewrite, List<Cluster>>()
  for example, alignment in alignments {
    for first in 0..alignment.mismatches.size {
      for end in first + 1..=alignment.mismatches.size {
        spans =
          alignment.spans(alignment.mismatches[first], alignment.mismatches[end - 1], max_length)
        if spans.is_empty() { break }

        for rewrite, (from, to) in spans {
          if can_be_rule(rewrite) {
            found.get_or_insert(rewrite, []).push(Cluster { example, first, end, from, to })
          }
        }
      }
    }
  }

  found
}

// Returns each rewrite that does the work of the mismatches from `first` to `last`, with the cells
// that enclose it and them. One that fits in two places, as ll → l does in "lll", is there once.
fn Alignment.spans(
  self,
  first: Mismatch,
  last: Mismatch,
  max_length: Int,
) -> Map<Rewrite, (Cell, Cell)> {
  claim every rewrite, _ in result { is_within(rewrite, max_length) }

  var spans = Map<Rewrite, (Cell, Cell)>()
  for from in first.starts {
    for to in last.ends {
      if from.row > to.row or not (0 <= to.column - from.column <= max_length) { continue }
      reads = @lattice.intended[from.row..to.row].count(symbol => symbol is :char(_))
      if reads > max_length { continue }

      rewrite = @lattice.rewrite(from, to)
      proof count_chars(rewrite.intended)
      _ = spans.get_or_insert(rewrite, (min(from, first.step.from), max(to, last.step.to)))
    }
  }

  spans
}

proof fn count_chars(symbols: [Symbol]) {
  claim chars_in(symbols).size == symbols.count(symbol => symbol is :char(_))
}

fn can_be_rule(rewrite: Rewrite) -> Bool {
  Rewrite { intended, observed } = rewrite
  chars = intended.filter_map(symbol => symbol.as_char())
  is_single = chars.size == intended.size and chars.size <= 1 and observed.size <= 1

  // The mark of a word that's otherwise outside the rule has no place in the confusion table.
  has_stray_mark = intended is [:word_end, _, ..] or intended is [.., _, :word_start]
  chars != observed and not is_single and not has_stray_mark
}

fn support_of(clusters: [Cluster]) -> Size { Set.of(clusters.map(cluster => cluster.example)).size }

// Takes the best rewrites first. One mistake is part of many clusters, such as "rn", "orn" and
// "rne" in "corner", so once a rule has explained it, it's no longer evidence for the others.
fn Evidence.choose(self, found: Map<Rewrite, List<Cluster>>, min_support: Int) -> List<Rule> {
  claim every rule in result { found.has(rule.rewrite) }

  var ranked = found.filter_map((rewrite, clusters) => (try @merit(rewrite, clusters), rewrite))
  ranked.sort_by(((merit, _)) => -merit)

  var rules = List<Rule>(), explained = Set<(Size, Size)>()
  for (_, rewrite) in ranked {
    clusters = found[rewrite].filter(
      cluster => not cluster.mismatches().any(mismatch => explained.has(mismatch))
    )
    if support_of(clusters) < min_support or @merit(rewrite, clusters) is none { continue }

    for cluster in clusters { explained.extend(cluster.mismatches()) }

    // A special case of a new rule waits for the next round, when that rule may account for it.
    // The two needn't share a mismatch: until m → rn is a rule, "em" → "rn" is two substitutions.
    if rules.any(rule => is_strictly_inside(rule.rewrite.intended, rewrite.intended)) { continue }

    (times, tried) = @frequency(rewrite, clusters)
    rules.push(Rule { rewrite, used: times, tried })
  }

  rules
}

fn is_strictly_inside(part: [Symbol], whole: [Symbol]) -> Bool {
  if not (0 < part.size < whole.size) { return false }
  for at in 0..=whole.size - part.size {
    if whole[at..at + part.size] == part { return true }
  }

  false
}

// Identifies each of a cluster's mismatches, by its example and its position there.
fn Cluster.mismatches(self) -> List<(Size, Size)> {
  List.filled_by(@end - @first, at => (@example, @first + at))
}

// Returns how often a rewrite was made, and how often it could have been.
fn Evidence.frequency(self, rewrite: Rewrite, clusters: [Cluster]) -> (F64, F64) {
  times = clusters.sum(cluster => @alignments[cluster.example].times)

  // A gap can be used more than once, by several insertions in a row.
  (times, max(times, @opportunities[rewrite.intended]))
}

// Returns the bits that a rule would save, less one for each of its intended symbols, so that the
// more general of two rules wins a tie. Returns none if the rule isn't worth having.
fn Evidence.merit(self, rewrite: Rewrite, clusters: [Cluster]) -> F64? {
  (times, tried) = @frequency(rewrite, clusters)
  rate = times / tried
  expected = clusters.sum(cluster => @chance_so_far(cluster) * @alignments[cluster.example].times)
    / times * @rarity_elsewhere(clusters[0], times, tried)

  if rate < least_lift * expected { return none }

  var merit = times * (rate / expected).log2() - F64(rewrite.intended.size)
  if times < tried {
    merit += (tried - times) * ((1.0 - rate) / (1.0 - expected)).log2()
  }

  if merit > @bits_to_beat { merit } else { none }
}

// Returns the chance that the model gives to a cluster's outcome. It has to cover all alignments,
// or "ll" would seem to lose a letter twice as often as it should.
fn Evidence.chance_so_far(self, cluster: Cluster) -> F64 {
  (-@alignments[cluster.example].lattice.between(cluster.from, cluster.to).cost()).exp2()
}

// The model was fitted to the very clusters that are being judged, which hides how much they stand
// out. This returns a factor of at most 1, for how much rarer the cluster's mismatches are outside
// those clusters.
fn Evidence.rarity_elsewhere(self, cluster: Cluster, times: F64, tried: F64) -> F64 {
  alignment = @alignments[cluster.example]
  mismatches = alignment.mismatches[cluster.first..cluster.end]

  // This decides when there's little to go on elsewhere. A lone edit is then taken to be general,
  // and edits that have only been seen together are taken to belong together.
  imagined_uses = if mismatches.size == 1 { 1.0 } else { 0.25 }

  var factor = 1.0
  for mismatch in mismatches {
    rewrite = alignment.lattice.rewrite(mismatch.step.from, mismatch.step.to)
    (uses, chances) = (@used[rewrite].times, @opportunities[rewrite.intended])
    rate_elsewhere = (max(uses - times, 0.0) + imagined_uses) / (max(chances - tried, 0.0) + 1.0)
    factor *= min(rate_elsewhere / (uses / chances), 1.0)
  }

  factor
}
