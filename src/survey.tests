import ./corpus { Example }
import ./singles { Singles }

test "every use of a change counts toward its times, and each example once toward its support" {
  twice = Example { intended: "aba", observed: "obo" }
  pairs = corpus.distinct_pairs([twice, Example { intended: "a", observed: "o" }, twice])
  channel = Channel(Singles(Frozen.of(corpus.alphabet_of(pairs)), Map()), [])
  expect changes_used(channel, pairs).entry_list().map(entry => (entry.key, entry.value))
    == [(Rewrite { intended: [:char('a')], observed: ['o'] }, Usage { times: 5.0, pairs: [0, 1] })]
}
