# Notes

## Open questions
- **What is a symbol?** SPEC.md speaks of sequences. Here they're texts, and a symbol is one Unicode
  code point. Case and accents aren't normalized, since they may be what the source gets wrong.
- **What makes two examples distinct?** Here, a different intended text or a different observed
  text. So one word that was misread in three ways is three examples.
- **How many examples are enough?** Three, unless the caller says otherwise.
- **What is a word?** Here, a run of symbols in the intended text that has no white space in it.
  Punctuation is part of the word that it touches.

## Rules that must always hold
1. Applying an explanation's edits to its candidate gives exactly what was observed.
2. An edit that was never seen in training is costly, but never rules a candidate out, however long
   or strange the texts are.
3. A longer rule is adopted only when enough distinct examples support it. Repeating an example
   adds no support.
4. A cost weighs every alignment of the two texts, and an explanation is the likeliest one.
5. The chances of all that an original could turn into add up to 1, so no candidate is favored just
   because more rules match it.
6. The likeliest candidate comes first.

## Other rules
- Enough support doesn't get a rule adopted by itself. Its run also has to be at least 1.5 times as
  common as the shorter edits predict, by more than luck would explain.
- A repeated example counts each time toward rates, and toward whether a run is more than luck. So
  copying a whole data set can promote runs that one copy wouldn't.
- A single edit that's tied to the start or the end of a word is a longer rule, and needs support.
- Where several rules fit, the source tries the longest first. A rule for a word's start comes
  before any other rule for its first letter.
- A character that never came up in training is kept, replaced and dropped as often as the source
  does those things to the others. With no examples, about 8 in 10 are kept.
- The order of the examples doesn't change the model.
- Training ignores a step of an alignment whose share of its example is below one in a billion.
  Costs and rankings ignore none.
- The table lists only the mistakes that some example's likeliest alignment makes. An insertion's
  rate is per gap between characters, so it can be above 100%.
- If both a rule and single edits can make a mistake, their rows share it. So a rule's rate can be
  lower than how often its `intended` came out as its `observed`.
- No rule mentions the edge of a word that's otherwise outside it, so there's none for losing a space
  only before a word.
- An explanation lists only changes. A rule's edit includes any letters that the rule keeps, as in
  "ing" → "in".
