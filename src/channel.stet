// The model of a source: its single edits, and the longer rules that take precedence over them.

import ./singles { Singles }
import ./symbols { Symbol }

// Some intended symbols in a row, and what's written for them.
pub data Rewrite { intended: List<Symbol>, observed: List<Char> }

// A single edit reads and writes at most one character, and pays no heed to the edges of words.
pub spec fn is_single_edit(rewrite: Rewrite) -> Bool {
  rewrite.intended.size <= 1
    and rewrite.observed.size <= 1
    and every symbol in rewrite.intended { symbol is :char(_) }
}

// In training, the rule was expected to have been `tried` so many times, and `used` in so many.
pub data Rule { rewrite: Rewrite, used: F64, tried: F64 }

// One imagined try in which the rule isn't used keeps this below 1, so single edits stay possible.
pub fn Rule.chance(self) -> F64 { @used / (@tried + 1.0) }

// Each rule that's tried leaves less for the single edits, and a hundred likely ones can leave less
// than an F64 holds. So their chances are rounded up to this, and never down to 0.
const least_product = 1e-300

// Returns the chance that the source makes one decision and then another. The second chance may be
// a sum that rounding has taken just past 1.
pub fn product_rounded_up(first: F64, second: F64) -> F64 {
  proved require 0.0 <= first <= 1.0 and 0.0 <= second <= 1e30
  claim least_product <= result <= 1.0

  product = first * second
  raised = if product > least_product { product } else { least_product }
  if raised < 1.0 { raised } else { 1.0 }
}

// A rule that fits, and the chance that the source gets as far as trying it and then uses it.
pub data Offer { rule: Size, chance: F64 }

// The rules that only insert. They fit every gap, where they're tried last and in the same order,
// so their chances are worked out once, for a source that has got as far as the first of them.
// `offers` has each under the first character that it writes. `unused` is the chance that none is.
pub data GapRules { offers: Map<Char, List<Offer>>, unused: F64, most_written: Size }

// The offer is of one of these rules, and it only inserts.
spec fn only_inserts(offer: Offer, rules: [Rule]) -> Bool {
  offer.rule < rules.size
    and rules[offer.rule].rewrite.intended.is_empty()
    and 0.0 <= offer.chance <= 1.0
}

spec fn GapRules.are_of(self, rules: [Rule]) -> Bool {
  0.0 < @unused <= 1.0 and every _, offers in @offers {
    every offer in offers { only_inserts(offer, rules) }
  }
}

fn GapRules.new(rules: [Rule]) -> GapRules {
  proved require every rule in rules { 0.0 <= rule.chance() <= 1.0 }
  claim result.are_of(rules)

  var offers = Map<Char, List<Offer>>(), unused = 1.0, most_written: Size = 0
  for index, rule in rules {
    invariant 0.0 < unused <= 1.0
    invariant every _, listed in offers {
      every offer in listed { only_inserts(offer, rules) }
    }

    if rule.rewrite.intended.is_empty() and rule.rewrite.observed.first() is some(first) {
      offers.get_or_insert(first, []).push(Offer { rule: index, chance: unused * rule.chance() })
      unused = product_rounded_up(unused, 1.0 - rule.chance())
      most_written = max(most_written, rule.rewrite.observed.size)
    }
  }

  GapRules { offers, unused, most_written }
}

pub type Channel {
  pub readonly singles: Singles,
  pub readonly rules: List<Rule>,
  pub readonly gap_rules: GapRules,
  // The other rules' positions, under their first intended symbols.
  by_first: Map<Symbol, List<Size>>,
}
  claim every rule in @rules { 0.0 <= rule.chance() <= 1.0 }
  claim @gap_rules.are_of(@rules)
  claim every first, indexes in @by_first {
    every index in indexes {
      index < @rules.size and @rules[index].rewrite.intended.first() == first
    }
  }

pub fn Channel.new(take singles: Singles, take rules: List<Rule>) -> Channel {
  require rules.all(rule => 0.0 <= rule.chance() <= 1.0)

  var by_first = Map<Symbol, List<Size>>()
  for index, rule in rules {
    if rule.rewrite.intended.first() is some(first) {
      by_first.get_or_insert(first, []).push(index)
    }
  }

  for _, edit indexes in by_first {
    indexes.sort_by(index => -rules[index].rewrite.intended.size)
  }

  Channel { singles, gap_rules: GapRules(rules), rules, by_first }
}

pub spec fn Channel.can_make(self, rewrite: Rewrite) -> Bool {
  is_single_edit(rewrite) or any rule in @rules { rule.rewrite == rewrite }
}

// There's a rule at this position, and the symbols have its intended side at `at`.
pub spec fn Channel.rule_fits(self, index: Int, symbols: [Symbol], at: Int) -> Bool {
  if not (0 <= index < @rules.size) { return false }
  intended = @rules[index].rewrite.intended
  0 <= at <= symbols.size - intended.size and symbols[at..at + intended.size] == intended
}

// The offer's rule only inserts, and the text has what it writes at `at`.
pub spec fn Channel.can_insert(self, offer: Offer, observed: [Char], at: Int) -> Bool {
  if not only_inserts(offer, @rules) { return false }
  written = @rules[offer.rule].rewrite.observed
  0 <= at <= observed.size - written.size and observed[at..at + written.size] == written
}

// Visits the position of each rule that reads the symbols from `at` on, in the order that the
// source tries them. Longer rules come first, since they're the exceptions to shorter ones.
pub fn Channel.each_rule_at(self, symbols: [Symbol], at: Size, visit: fn(Size)) {
  if at < symbols.size and @by_first.get(symbols[at]) is some(indexes) {
    for index in indexes {
      intended = @rules[index].rewrite.intended
      if symbols[at..].first_items(intended.size) == intended { visit(index) }
    }
  }
}

// Returns the rules that only insert, and that write what a text has from `at` on.
pub fn Channel.gap_rules_at(self, observed: [Char], at: Size) -> List<Offer> {
  claim every offer in result { @can_insert(offer, observed, at) }

  first = observed.get(at) else return []
  offers = @gap_rules.offers.get(first) else return []
  offers.filter(offer => {
    written = @rules[offer.rule].rewrite.observed
    observed[at..].first_items(written.size) == written
  })
}

// Returns how often each single edit and each rule was expected to have been used in training.
pub fn Channel.expected_counts(self) -> Map<Rewrite, F64> {
  var counts = Map.of(@rules, rule => (rule.rewrite, rule.used))
  for single, count in @singles.counts {
    var rewrite = Rewrite { intended: [], observed: [] }
    if single.intended is some(char) { rewrite.intended.push(:char(char)) }
    if single.observed is some(char) { rewrite.observed.push(char) }
    counts[rewrite] = count
  }

  counts
}
