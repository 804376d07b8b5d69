// The model of a source: its single edits, its longer rules, and the order in which it tries them.
//
// The source works through the intended symbols from left to right. At each position, it makes the
// first of these moves that it decides on:
// 1. If the gap there is open, it may insert a character.
// 2. It may use a rule that reads the symbols from there on, and tries the longest first.
// 3. If the gap is open, it may use a *gap rule*, which is a rule that only inserts.
// 4. It keeps, replaces or drops the character, passes the mark or, at the end, stops.
//
// Each decision's chances add up to 1, and so the chances of all the texts that it could write do
// too. Channel.decisions_at follows this order to give each move its chance, and Counts.add follows
// it to count the decisions behind a move.

import ./singles { Choices, Single, Singles, no_insertion }
import ./symbols { Symbol, is_open_gap }

// Some intended symbols in a row, and what's written for them.
pub data Rewrite { intended: List<Symbol>, observed: List<Char> }

// A single edit reads and writes at most one character, and pays no heed to the edges of words.
pub spec fn is_single_edit(rewrite: Rewrite) -> Bool {
  rewrite.intended.size <= 1
    and rewrite.observed.size <= 1
    and every symbol in rewrite.intended { symbol is :char(_) }
}

// In training, the rule was expected to have been `tried` so many times, and `used` in so many.
pub data Rule { rewrite: Rewrite, used: F64, tried: F64 }

// One imagined try in which the rule isn't used keeps this below 1, so single edits stay possible.
pub fn Rule.chance(self) -> F64 { @used / (@tried + 1.0) }

// Each rule that's tried leaves less for the single edits, and a hundred likely ones can leave less
// than an F64 holds. So their chances are rounded up to this, and never down to 0.
const least_product = 1e-300

// Returns the chance that the source makes one decision and then another. The second chance may be
// a sum that rounding has taken just past 1.
pub fn product_rounded_up(first: F64, second: F64) -> F64 {
  proved require 0.0 <= first <= 1.0 and 0.0 <= second <= 1e30
  claim least_product <= result <= 1.0

  product = first * second
  raised = if product > least_product { product } else { least_product }
  if raised < 1.0 { raised } else { 1.0 }
}

// These are in the order that the source tries them. Either kind of rule is given by its position
// among the channel's rules.
pub type Move = insertion(Char) | rule(Size) | gap_rule(Size) | single(Single) | pass_mark | stop

// A rule that reads the symbols at some position, and the whole chance that the source uses it
// there.
pub data Offer { rule: Size, chance: F64 }

// A gap rule, and its share of the times that the source gets as far as the gap rules.
pub data GapOffer { rule: Size, share: F64 }

// A model can have hundreds of gap rules. They fit every open gap and are always tried in the same
// order, so their shares are worked out once. `offers` has each under the first character that it
// writes, and `unused` is the share that's left.
type GapRules { offers: Map<Char, List<GapOffer>>, unused: F64, most_written: Size }

fn Rule.is_gap_rule(self) -> Bool { @rewrite.intended.is_empty() }

// The offer is of one of these rules, and that's a gap rule.
spec fn GapOffer.is_of(self, rules: [Rule]) -> Bool {
  @rule < rules.size and rules[@rule].is_gap_rule() and 0.0 <= @share <= 1.0
}

spec fn GapRules.are_of(self, rules: [Rule]) -> Bool {
  0.0 < @unused <= 1.0 and every _, offers in @offers {
    every offer in offers { offer.is_of(rules) }
  }
}

fn GapRules.new(rules: [Rule]) -> GapRules {
  proved require every rule in rules { 0.0 <= rule.chance() <= 1.0 }
  claim result.are_of(rules)

  var offers = Map<Char, List<GapOffer>>(), unused = 1.0, most_written: Size = 0
  for index, rule in rules {
    invariant 0.0 < unused <= 1.0
    invariant every _, listed in offers {
      every offer in listed { offer.is_of(rules) }
    }

    if rule.is_gap_rule() and rule.rewrite.observed.first() is some(first) {
      offers.get_or_insert(first, []).push(GapOffer { rule: index, share: unused * rule.chance() })
      unused = product_rounded_up(unused, 1.0 - rule.chance())
      most_written = max(most_written, rule.rewrite.observed.size)
    }
  }

  GapRules { offers, unused, most_written }
}

pub type Channel {
  pub readonly singles: Singles,
  pub readonly rules: List<Rule>,
  gap_rules: GapRules,
  // The other rules' positions, under their first intended symbols.
  by_first: Map<Symbol, List<Size>>,
}
  claim every rule in @rules { 0.0 <= rule.chance() <= 1.0 }
  claim @gap_rules.are_of(@rules)
  claim every first, indexes in @by_first {
    every index in indexes {
      index < @rules.size and @rules[index].rewrite.intended.first() == first
    }
  }

pub fn Channel.new(take singles: Singles, take rules: List<Rule>) -> Channel {
  require rules.all(rule => 0.0 <= rule.chance() <= 1.0)

  var by_first = Map<Symbol, List<Size>>()
  for index, rule in rules {
    if rule.rewrite.intended.first() is some(first) {
      by_first.get_or_insert(first, []).push(index)
    }
  }

  for _, edit indexes in by_first {
    indexes.sort_by(index => -rules[index].rewrite.intended.size)
  }

  Channel { singles, gap_rules: GapRules(rules), rules, by_first }
}

pub spec fn Channel.can_make(self, rewrite: Rewrite) -> Bool {
  is_single_edit(rewrite) or any rule in @rules { rule.rewrite == rewrite }
}

// There's a rule at this position, and the symbols have its intended side at `at`.
pub spec fn Channel.rule_fits(self, index: Int, symbols: [Symbol], at: Int) -> Bool {
  if not (0 <= index < @rules.size) { return false }
  intended = @rules[index].rewrite.intended
  0 <= at <= symbols.size - intended.size and symbols[at..at + intended.size] == intended
}

// The offer is of a gap rule, and the text has what it writes at `at`.
pub spec fn Channel.can_insert(self, offer: GapOffer, observed: [Char], at: Int) -> Bool {
  if not offer.is_of(@rules) { return false }
  written = @rules[offer.rule].rewrite.observed
  0 <= at <= observed.size - written.size and observed[at..at + written.size] == written
}

// Visits the position of each rule that reads the symbols from `at` on, in the order that the
// source tries them. Longer rules come first, since they're the exceptions to shorter ones.
fn Channel.each_rule_at(self, symbols: [Symbol], at: Size, visit: fn(Size)) {
  if at < symbols.size and @by_first.get(symbols[at]) is some(indexes) {
    for index in indexes {
      intended = @rules[index].rewrite.intended
      if symbols[at..].first_items(intended.size) == intended { visit(index) }
    }
  }
}

// Returns the gap rules that write what a text has from `at` on.
pub fn Channel.gap_offers_at(self, observed: [Char], at: Size) -> List<GapOffer> {
  claim every offer in result { @can_insert(offer, observed, at) }

  first = observed.get(at) else return []
  offers = @gap_rules.offers.get(first) else return []
  offers.filter(offer => {
    written = @rules[offer.rule].rewrite.observed
    observed[at..].first_items(written.size) == written
  })
}

// Returns the most characters that one move can write without reading anything.
pub fn Channel.most_inserted(self) -> Size { max(@gap_rules.most_written, 1) }

// Returns how often each single edit and each rule was expected to have been used in training.
pub fn Channel.expected_counts(self) -> Map<Rewrite, F64> {
  var counts = Map.of(@rules, rule => (rule.rewrite, rule.used))
  for single, count in @singles.counts {
    var rewrite = Rewrite { intended: [], observed: [] }
    if single.intended is some(char) { rewrite.intended.push(:char(char)) }
    if single.observed is some(char) { rewrite.observed.push(char) }
    counts[rewrite] = count
  }

  counts
}

// What the source decides among at one intended position.
pub data Decisions {
  is_open: Bool,
  offers: List<Offer>,
  // The chance that it gets past those offers, and so as far as any gap rules.
  after_offers: F64,
  // The chance that it gets past the gap rules too, and so to its last move.
  unclaimed: F64,
  // What it does then, if there's a character here.
  choices: read Choices,
}

pub fn Channel.decisions_at(self, symbols: [Symbol], at: Size) -> Decisions {
  claim result.is_open == is_open_gap(symbols, at)
  claim 0.0 < result.unclaimed <= 1.0 and 0.0 < result.after_offers <= 1.0
  claim every offer in result.offers {
    @rule_fits(offer.rule, symbols, at) and 0.0 <= offer.chance <= 1.0
  }

  // 1. Insertions.
  is_open = is_open_gap(symbols, at)
  var unclaimed = if is_open { min(@singles.at_gap.nothing, 1.0) } else { 1.0 }

  // 2. Rules that read symbols.
  var offers = List<Offer>()
  @each_rule_at(symbols, at, rule => {
    invariant every offer in offers {
      @rule_fits(offer.rule, symbols, at) and 0.0 <= offer.chance <= 1.0
    }

    invariant 0.0 < unclaimed <= 1.0

    chance = @rules[rule].chance()
    offers.push(Offer { rule, chance: unclaimed * chance })
    unclaimed = product_rounded_up(unclaimed, 1.0 - chance)
  })

  // 3. Gap rules.
  after_offers = unclaimed
  if is_open { unclaimed = product_rounded_up(unclaimed, @gap_rules.unused) }

  // 4. The symbol itself.
  choices = if symbols.get(at) is some(:char(char)) {
    @singles.at_char(char)
  } else {
    @singles.at_gap
  }

  Decisions { is_open, offers, after_offers, unclaimed, choices }
}

// Returns the whole chance that the source uses a gap rule here, if the gap is open.
pub fn Decisions.chance_of(self, offer: GapOffer) -> F64 { @after_offers * offer.share }

// How often the source made each decision. `past_gap_rules` is how often it tried all of those and
// used none, which saves counting a try of each one at every gap.
pub type Counts { singles: Map<Single, F64>, pub readonly rules: List<Rule>, past_gap_rules: F64 }

pub spec fn has_same_rewrites(rules: [Rule], others: [Rule]) -> Bool {
  rules.size == others.size and every at, rule in rules { rule.rewrite == others[at].rewrite }
}

pub fn Counts.new(channel: Channel) -> Counts {
  claim has_same_rewrites(result.rules, channel.rules)

  rules = channel.rules.map(rule => Rule { ..rule, used: 0.0, tried: 0.0 })
  Counts { singles: Map(), rules, past_gap_rules: 0.0 }
}

// Counts a move, and each decision against another that led up to it.
pub fn Counts.add(edit self, decisions: Decisions, move: Move, amount: F64) {
  claim has_same_rewrites(@rules, old @rules)

  // 1. Insertions.
  if move is :insertion(char) {
    @singles.get_or_insert(Single { intended: none, observed: char }, 0.0) += amount
    return
  }

  if decisions.is_open { @singles.get_or_insert(no_insertion, 0.0) += amount }

  // 2. Rules that read symbols.
  for offer in decisions.offers {
    @rules[offer.rule].tried += amount
    if move == :rule(offer.rule) {
      @rules[offer.rule].used += amount
      return
    }
  }

  // 3. Gap rules.
  if move is :gap_rule(rule) {
    @rules[rule].used += amount
    return
  }

  if decisions.is_open { @past_gap_rules += amount }

  // 4. The symbol itself.
  if move is :single(single) { @singles.get_or_insert(single, 0.0) += amount }
}

// Returns a channel whose chances come from the counts.
pub fn Counts.into_channel(take self, take alphabet: Frozen<Set<Char>>) -> Channel {
  claim has_same_rewrites(result.rules, old @rules)

  // A gap rule was tried whenever the source used it, a later one or none of them.
  var rules = @rules, tried = @past_gap_rules
  for edit rule in reverse rules {
    if not rule.is_gap_rule() { continue }
    tried += rule.used
    rule.tried = tried
  }

  Channel(Singles(alphabet, @singles), rules)
}
