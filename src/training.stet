// Alternates between fitting the chances and changing the set of rules, until neither has more to
// do.

import ./channel { Channel, Rewrite }
import ./corpus { Pair }
import ./fitting
import ./promotion { Options }
import ./singles { Singles }
import ./survey

pub fn train(pairs: [Pair], options: Options) -> Channel {
  claim every rule in result.rules {
    survey.supporters(result, pairs, rule.rewrite) >= options.min_support
  }

  claim every rule in result.rules { promotion.is_within(rule.rewrite, options.max_rule_length) }

  var channel = Channel(Singles(Frozen.of(corpus.alphabet_of(pairs)), Map()), [])

  // No rewrite is promoted twice, so rules can't keep displacing one another.
  var promoted = Set<Rewrite>()
  loop {
    invariant every rule in channel.rules {
      promotion.is_within(rule.rewrite, options.max_rule_length)
    }

    fitting.fit(edit channel, pairs)
    used = survey.changes_used(channel, pairs)

    // A rule can lose its examples to a better one, so support is counted again after each fit.
    supported =
      channel.rules.filter(rule => (used.get(rule.rewrite)?.support else 0) >= options.min_support)
    if supported.size < channel.rules.size {
      channel = Channel(channel.singles, supported)
      continue
    }

    proposed = promotion.propose(channel, pairs, used, promoted, options)
    if proposed.is_empty() { return channel }
    promoted.extend(proposed.map(rule => rule.rewrite))
    channel = Channel(channel.singles, channel.rules + proposed)
  }
}
