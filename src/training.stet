// Alternates between fitting the chances and changing the set of rules, until neither has more to
// do.

import ./channel { Channel, Rewrite, Rule }
import ./corpus { Pair }
import ./fitting
import ./promotion { Options }
import ./singles { Singles }
import ./survey { Usage }

// In a large sample, a few more clusters nearly always stand out, and each round aligns every pair
// again. So a round that adds less than one rule for this many that there are already is the last.
const most_rules_per_new_rule = 20

pub fn train(pairs: [Pair], options: Options) -> Channel {
  claim every rule in result.rules {
    survey.supporters(result, pairs, rule.rewrite) >= options.min_support
  }

  claim every rule in result.rules { promotion.is_within(rule.rewrite, options.max_rule_length) }

  var channel = Channel(Singles(Frozen.of(corpus.alphabet_of(pairs)), Map()), [])

  // No rewrite is promoted twice, so rules can't keep displacing one another.
  var promoted = Set<Rewrite>(), is_last_round = false
  loop {
    fitting.fit(edit channel, pairs)
    used = survey.changes_used(channel, pairs)

    // A rule can lose its examples to a better one, so support is counted again after each fit.
    if channel.rules.any(rule => support(rule, used) < options.min_support) {
      channel = without_weak_rules(channel, pairs, used, options.min_support)
      continue
    }

    if is_last_round { return channel }

    proposed = promotion.propose(channel, pairs, used, promoted, options)
    if proposed.is_empty() { return channel }
    is_last_round = channel.rules.size > most_rules_per_new_rule * proposed.size
    promoted.extend(proposed.map(rule => rule.rewrite))
    channel = Channel(channel.singles, channel.rules + proposed)
  }
}

fn support(rule: Rule, used: Map<Rewrite, Usage>) -> Int {
  used.get(rule.rewrite)?.support() else 0
}

// Rules that are in use go one at a time, since a rival may have enough once it has the examples of
// the weakest. Only those examples are aligned again, so dropping many rules takes just one fit.
fn without_weak_rules(
  take channel: Channel,
  pairs: [Pair],
  take used: Map<Rewrite, Usage>,
  min_support: Int,
) -> Channel {
  claim every rule in result.rules { channel.rules.has(rule) }

  var rest = channel
  while rest.rules.min_by(rule => support(rule, used)) is some(weakest)
      and support(weakest, used) < min_support {
    freed = used.get(weakest.rewrite)?.pairs else []
    rest = Channel(
      rest.singles,
      rest.rules.filter(rule => rule.rewrite != weakest.rewrite and support(rule, used) > 0),
    )

    for at in freed {
      for rewrite, _ in survey.count_changes(rest, pairs[at]) {
        used.get_or_insert(rewrite, Usage {}).pairs.push_unique(at)
      }
    }
  }

  rest
}
