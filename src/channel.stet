// The model of a source: its single edits, and the longer rules that take precedence over them.

import ./singles { Singles }
import ./symbols { Symbol, is_open_gap }

// Some intended symbols in a row, and what's written for them.
pub data Rewrite { intended: List<Symbol>, observed: List<Char> }

// A single edit reads and writes at most one character, and pays no heed to the edges of words.
pub spec fn is_single_edit(rewrite: Rewrite) -> Bool {
  rewrite.intended.size <= 1
    and rewrite.observed.size <= 1
    and every symbol in rewrite.intended { symbol is :char(_) }
}

// In training, the rule was expected to have been `tried` so many times, and `used` in so many.
pub data Rule { rewrite: Rewrite, used: F64, tried: F64 }

// One imagined try in which the rule isn't used keeps this below 1, so single edits stay possible.
pub fn Rule.chance(self) -> F64 { @used / (@tried + 1.0) }

pub type Channel {
  pub readonly singles: Singles,
  pub readonly rules: List<Rule>,
  // The rules' positions, under their first intended symbols. Those that only insert are under
  // none.
  by_first: Map<Symbol?, List<Size>>,
}
  claim every rule in @rules { 0.0 <= rule.chance() <= 1.0 }
  claim every first, indexes in @by_first {
    every index in indexes {
      index < @rules.size and @rules[index].rewrite.intended.first() == first
    }
  }

pub fn Channel.new(take singles: Singles, take rules: List<Rule>) -> Channel {
  require rules.all(rule => 0.0 <= rule.chance() <= 1.0)

  var by_first = Map<Symbol?, List<Size>>()
  for index, rule in rules {
    by_first.get_or_insert(rule.rewrite.intended.first(), []).push(index)
  }

  for _, edit indexes in by_first {
    indexes.sort_by(index => -rules[index].rewrite.intended.size)
  }

  Channel { singles, rules, by_first }
}

pub spec fn Channel.can_make(self, rewrite: Rewrite) -> Bool {
  is_single_edit(rewrite) or any rule in @rules { rule.rewrite == rewrite }
}

// There's a rule at this position, and the symbols have its intended side at `at`.
pub spec fn Channel.rule_fits(self, index: Int, symbols: [Symbol], at: Int) -> Bool {
  if not (0 <= index < @rules.size) { return false }
  intended = @rules[index].rewrite.intended
  0 <= at <= symbols.size - intended.size and symbols[at..at + intended.size] == intended
}

// Visits the position of each rule that fits the symbols from `at` on, in the order that the source
// tries them. Longer rules come first, since they're the exceptions to shorter ones.
pub fn Channel.each_rule_at(self, symbols: [Symbol], at: Size, visit: fn(Size)) {
  if at < symbols.size and @by_first.get(symbols[at]) is some(indexes) {
    for index in indexes {
      intended = @rules[index].rewrite.intended
      if symbols[at..].first_items(intended.size) == intended { visit(index) }
    }
  }

  if is_open_gap(symbols, at) and @by_first.get(none) is some(indexes) {
    for index in indexes { visit(index) }
  }
}

// Returns how often each single edit and each rule was expected to have been used in training.
pub fn Channel.expected_counts(self) -> Map<Rewrite, F64> {
  var counts = Map.of(@rules, rule => (rule.rewrite, rule.used))
  for single, count in @singles.counts {
    var rewrite = Rewrite { intended: [], observed: [] }
    if single.intended is some(char) { rewrite.intended.push(:char(char)) }
    if single.observed is some(char) { rewrite.observed.push(char) }
    counts[rewrite] = count
  }

  counts
}
