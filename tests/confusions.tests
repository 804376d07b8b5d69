import editcosts { learn }
import ./sources { examples_of, written }
import ./texts { WordPairs }

test "the table lists the mistakes that were made, the commonest first" {
  model = learn(written("cat>cot cat>cot bad>bod cab tab the>te ash be>bee 木>本"))
  expect model.confusion_table() == """
    intended  observed  where        rate  count  examples
    "a"       "o"       anywhere   50.00%    3.0         2
    ""        "e"       anywhere    3.04%    1.0         1
    "木"      "本"      anywhere  100.00%    1.0         1
    "h"       ""        anywhere   49.98%    1.0         1

    """
}

test "an accent that's lost can be seen in the table" {
  model = learn(written("cafe\u{301}>cafe ne\u{301}e>nee"))
  expect model.confusion_table() == """
    intended   observed  where       rate  count  examples
    "\\u\{301}"  ""        anywhere  99.98%    2.0         2

    """
}

test "a source that makes no mistakes has no confusions" {
  expect learn(written(each("", "cat dog"))).confusions.is_empty()
}

test "each confusion is a change that some example supports" (pairs: WordPairs) {
  rows = learn(examples_of(pairs)).confusions
  expect rows.is_empty() == pairs.all(((from, to)) => from == to)
  for at, row in rows {
    expect row.intended != row.observed
    expect 1 <= row.support <= Set.of(pairs).size
    expect row.count > 0.0 and row.rate > 0.0

    // One gap can take several insertions.
    expect row.rate <= 1.0 + 1e-9 or row.intended == ""
    expect at == 0 or row.count <= rows[at - 1].count
  }
}
