# Notes

## Open questions
- **What is a symbol?** SPEC.md speaks of sequences. Here they're texts, and a symbol is one Unicode
  code point. Case and accents aren't normalized, since they may be what the source gets wrong.
- **What makes two examples distinct?** Here, a different intended text or a different observed
  text. So one word that was misread in three ways is three examples.
- **How many examples are enough?** Three, unless the caller says otherwise.
- **What is a word?** Here, a run of symbols in the intended text that has no white space in it.
  Punctuation is part of the word that it touches.

## Rules that must always hold
1. Applying an explanation's edits to its candidate gives exactly what was observed.
2. An edit that was never seen in training is costly, but never rules a candidate out, however long
   or strange the texts are.
3. A longer rule is adopted only when enough distinct examples support it. Repeating an example
   adds no support.
4. A cost weighs every alignment of the two texts, and an explanation is the likeliest one.
5. The chances of all that an original could turn into add up to 1, so no candidate is favored just
   because more rules match it.
6. The likeliest candidate comes first.
