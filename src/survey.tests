import ./corpus { Example }
import ./fixtures { rewrite_of, untrained_for }

test "every use of a change counts toward its times, and each example once toward its support" {
  twice = Example { intended: "aba", observed: "obo" }
  pairs = corpus.distinct_pairs([twice, Example { intended: "a", observed: "o" }, twice])
  expect changes_used(untrained_for(pairs), pairs)
      .entry_list()
      .map(entry => (entry.key, entry.value))
    == [(rewrite_of("a", "o"), Usage { times: 5.0, pairs: [0, 1] })]
}
