# Notes

## Rules that must always hold
1. Applying an explanation's edits to its candidate, or to a change's replacement, gives exactly
   what was observed.
2. An edit that was never seen in training is costly, but never rules a candidate out, however long
   or strange the texts are.
3. A longer rule is adopted only when enough distinct examples support it. Two examples are distinct
   if their intended texts or their observed texts differ. So repeating an example adds no support,
   and one word that was misread in three ways is three examples.
4. A cost weighs every alignment of the two texts, and an explanation is the likeliest one.
5. The chances of all that an original could turn into add up to 1, so no candidate is favored just
   because more rules match it.
6. The likeliest candidate comes first. A lookup never misses a word that the full ranking would
   return, whatever edits it needs and however long the text is.
7. Making a correction's changes to the observed text gives exactly the corrected text. Each
   replacement is one or two listed words, which may have been given a capital if `capitals` is on.
8. No allowed reading of a text is cheaper than the one returned, however long a run is or however
   much an unknown one costs. Costs within 1e-11 bits of each other are tied, so that rounding
   doesn't make a change. A tie goes to the fewest changes and then, if `capitals` is on, to the
   fewest lost capitals.
9. A capital is read as a small letter only if `capitals` is on, and turning that on never makes a
   text cost more, but for rounding.

## Other rules
### Texts
- A sequence is a text, and a symbol is one Unicode code point. Case and accents aren't normalized,
  since they may be what the source gets wrong.
- White space is Unicode's, so a no-break space ends a word or a run. Only U+0020 can be read as
  part of a split word.
- In learning, a word is all that lies between white space in the intended text, so punctuation is
  part of the word that it touches.

### Learning
- The order of the examples doesn't change the model.
- A character that never came up in training is kept, replaced and dropped as often as the source
  does those things to the others. With no examples, about 8 in 10 are kept.
- Beside its support, a longer rule has to be at least 1.5 times as common as the shorter edits
  predict, by more than luck would explain. Repeated examples count toward that, as they do toward
  rates. The shorter edits are judged by how often they happen elsewhere, so a source that writes
  capitals can get a rule for "qu" → "QU".
- A single edit that's tied to the start or the end of a word is a longer rule, and needs support.
- A rule only adds a mistake, so a word's edge can't make one rarer. If a source writes a for half
  of its e's but never at the start of a word, "end" → "and" costs as little as "bed" → "bad".
- No rule mentions the edge of a word that's otherwise outside it. So a source that loses only
  leading spaces gets a rule for each first letter, such as " a" → "a".
- Where several rules fit, the source tries the longest first. A rule for a word's start comes
  before any other rule for its first letter.
- A special case of a new rule waits for the next round. A round that adds less than one rule for
  every 20 that there are already is the last, so a model with many rules may miss a few.
- Rules that lack support are dropped one at a time, and a rival may then have their examples. The
  chances are fitted again only once they've all gone. A rule that's dropped isn't tried again.
- Training ignores a step of an alignment whose share of its example is below one in a billion, and
  leaves alignments that are as unlikely as that out of the example's total.

### The table and explanations
- The table lists only the mistakes that some example's likeliest alignment makes. An insertion's
  rate is per gap between characters, so it can be above 100%.
- An explanation lists only changes. A rule's edit includes any letters that the rule keeps, as in
  "ing" → "in".
- Both escape a character that can't be seen, and an accent that has no letter to sit on, as in
  "\u{301}".

### Word lists and corrections
- If several of a list's words are bad, the failure names the first.
- A run of more than 64 characters costs what an unknown run does, even if it's listed. Two shorter
  runs can be joined however long they are together.
- Parting two words is one change, and so is joining two runs.
- If the numbers for an unknown run are so large that a text's cost is too much for an F64, its cost
  is infinite. The rest of the text is corrected as usual.

### Capitals
- A capital and its small letter are two characters that Unicode's simple case mappings turn into
  each other. So ß, ẞ, İ, ς, ǅ and the Kelvin sign are neither.
- A capital counts at the start of whatever is read as one word, which is after any punctuation
  that's kept. It's lost if the word that's put there doesn't start with a capital.
- An explanation has the places and costs that it would in small letters. If a capital is on a
  different letter in the two texts, the nearest edit takes that letter in. An edit that only writes
  the capital that the word gets anyway isn't listed, as in "XThe" read as "The", but its cost still
  counts.
