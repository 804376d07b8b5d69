# Notes

## Open questions
- **What is a symbol?** SPEC.md speaks of sequences. Here they're texts, and a symbol is one Unicode
  code point. Case and accents aren't normalized, since they may be what the source gets wrong.
- **What makes two examples distinct?** Here, a different intended text or a different observed
  text. So one word that was misread in three ways is three examples.
- **How many examples are enough?** Three, unless the caller says otherwise.
- **What is a word?** Here, a run of symbols in the intended text that has no white space in it.
  Punctuation is part of the word that it touches.
- **Should a word's edge be able to make a mistake rarer?** Here a rule only adds a mistake. If a
  source writes a for half of its e's but never at the start of a word, "end" → "and" costs as
  little as "bed" → "bad". The alternative is rules that keep their letters, listed in the table.
- **Should a row's rate be how often its `intended` came out as its `observed`?** Here, rows that
  can make the same mistake share it. If h is dropped anywhere, and more often after t, the row for
  "th" → "t" can say 21% when that happened in 37% of cases. The alternative counts a mistake in
  each row that fits it, and then the counts add up to more than the mistakes.
- **Should a repeated example count toward whether a run is more than luck?** Here it does, as it
  does toward rates. That's right for real repeats, but ten copies of one noisy data set made 56
  rules where one copy made 5. The alternative counts it once, and needs more data to find a rule.
- **Should there be a rule for a space before a word, or after one?** Here no rule mentions the edge
  of a word that's otherwise outside it, since the table has no way to show that. So a source that
  loses only leading spaces gets a rule for each first letter, such as " a" → "a".

## Rules that must always hold
1. Applying an explanation's edits to its candidate gives exactly what was observed.
2. An edit that was never seen in training is costly, but never rules a candidate out, however long
   or strange the texts are.
3. A longer rule is adopted only when enough distinct examples support it. Repeating an example
   adds no support.
4. A cost weighs every alignment of the two texts, and an explanation is the likeliest one.
5. The chances of all that an original could turn into add up to 1, so no candidate is favored just
   because more rules match it.
6. The likeliest candidate comes first.

## Other rules
- Enough support doesn't get a rule adopted by itself. Its run also has to be at least 1.5 times as
  common as the shorter edits predict, by more than luck would explain. They're judged by how often
  they happen outside the run, so a source that writes capitals can get a rule for "qu" → "QU".
- A rule that's dropped for lack of support isn't tried again.
- A single edit that's tied to the start or the end of a word is a longer rule, and needs support.
- Where several rules fit, the source tries the longest first. A rule for a word's start comes
  before any other rule for its first letter.
- A character that never came up in training is kept, replaced and dropped as often as the source
  does those things to the others. With no examples, about 8 in 10 are kept.
- The order of the examples doesn't change the model.
- Training ignores a step of an alignment whose share of its example is below one in a billion.
  Costs and rankings ignore none.
- The table lists only the mistakes that some example's likeliest alignment makes. An insertion's
  rate is per gap between characters, so it can be above 100%.
- The table and explanations escape a character that can't be seen, and an accent that has no letter
  to sit on, as in "\u{301}".
- An explanation lists only changes. A rule's edit includes any letters that the rule keeps, as in
  "ing" → "in".
