# Notes

## Open questions
None.

## Rules that must always hold
1. Applying an explanation's edits to its candidate gives exactly what was observed.
2. An edit that was never seen in training is costly, but never rules a candidate out, however long
   or strange the texts are.
3. A longer rule is adopted only when enough distinct examples support it. Repeating an example
   adds no support.
4. A cost weighs every alignment of the two texts, and an explanation is the likeliest one.
5. The chances of all that an original could turn into add up to 1, so no candidate is favored just
   because more rules match it.
6. The likeliest candidate comes first.
7. Making a correction's changes to the observed text gives exactly the corrected text. Each
   replacement is one or two listed words, and its explanation turns it back into what was there.
   With the setting for capitals on, a word whose small first letter was made a capital counts as
   that listed word.
8. No allowed reading of a text is cheaper than the one returned, but for rounding, however long a
   run is or however much an unknown one costs.
9. A lookup never misses a word that the full ranking would return, whatever edits it needs and
   however long the text is.
10. With the setting for capitals off, as it is by default, no capital is read as a small letter.
11. Turning that setting on never makes a text cost more, but for rounding.
12. With that setting on, no reading that costs the same and has as few changes loses fewer capitals
    than the one returned.

## Other rules
### Learning and explaining
- A sequence is a text, and a symbol is one Unicode code point. Case and accents aren't normalized,
  since they may be what the source gets wrong. The one exception is correcting's setting for
  capitals.
- Two examples are distinct if their intended texts or their observed texts differ. So one word that
  was misread in three ways is three examples.
- Three distinct examples are enough for a longer rule, unless the caller says otherwise.
- A word is a run of symbols in the intended text that has no white space in it. Punctuation is part
  of the word that it touches.
- A rule only adds a mistake, so a word's edge can't make one rarer. If a source writes a for half
  of its e's but never at the start of a word, "end" → "and" costs as little as "bed" → "bad".
- Rows of the table that can make the same mistake share it. If h is dropped anywhere, and more
  often after t, the row for "th" → "t" can say 21% when that happened in 37% of cases.
- A repeated example counts toward whether a run is more than luck, as it does toward rates. So ten
  copies of a data set can make more rules than one copy does.
- No rule mentions the edge of a word that's otherwise outside it. So a source that loses only
  leading spaces gets a rule for each first letter, such as " a" → "a".
- Enough support doesn't get a rule adopted by itself. Its run also has to be at least 1.5 times as
  common as the shorter edits predict, by more than luck would explain. They're judged by how often
  they happen outside the run, so a source that writes capitals can get a rule for "qu" → "QU".
- Rules that lack support are dropped one at a time, the weakest first, and a rival may then have
  its examples. The chances are fitted again only once they've all gone. A rule that's dropped isn't
  tried again.
- Rules are added in rounds, and a special case of a new rule waits for the next. A round that adds
  less than one rule for every 20 that there are already is the last. So a model with many rules may
  miss a few that more rounds would find.
- A single edit that's tied to the start or the end of a word is a longer rule, and needs support.
- Where several rules fit, the source tries the longest first. A rule for a word's start comes
  before any other rule for its first letter.
- A character that never came up in training is kept, replaced and dropped as often as the source
  does those things to the others. With no examples, about 8 in 10 are kept.
- The order of the examples doesn't change the model.
- Training ignores a step of an alignment whose share of its example is below one in a billion, and
  leaves alignments that are as unlikely as that out of the example's total. Costs and rankings
  ignore none.
- The table lists only the mistakes that some example's likeliest alignment makes. An insertion's
  rate is per gap between characters, so it can be above 100%.
- The table and explanations escape a character that can't be seen, and an accent that has no letter
  to sit on, as in "\u{301}".
- An explanation lists only changes. A rule's edit includes any letters that the rule keeps, as in
  "ing" → "in".

### Word lists, lookups and corrections
- A word list refuses an empty word, a word with white space in it, and a weight that a weighted
  ranking would refuse. If several words are bad, the failure names the first.
- White space is Unicode's, so a no-break space ends a run. Only U+0020 can be read as part of a
  split word.
- A lookup's probabilities are within 0.01 of the ranking's, so they can differ a little from one
  limit to another.
- A run of more than 64 characters costs what an unknown run does, even if it's listed, and is never
  joined to its neighbor. Two shorter runs can be joined however long they are together.
- Parting two words is one change, and so is joining two runs.
- Costs that are within 1e-11 bits of each other are tied, so that rounding doesn't make a change.
- If the numbers for an unknown run are so large that a text's cost is too much for an F64, its cost
  is infinite. The rest of the text is corrected as usual.

### The setting for capitals
- A capital and its small letter are two characters that Unicode's simple case mappings turn into
  each other. So ß, ẞ, İ, ς, ǅ and the Kelvin sign are neither.
- A piece that starts with a capital may also be read as a listed word that starts with a small
  letter, at what that would cost if the piece's first letter were small. The word gets a capital.
  A piece is a run after its kept punctuation, either part of two words that lost their space, or
  two joined runs.
- Such a change's explanation has the edits, places and costs that it would in small letters, but
  is spelled with the capitals, as in "T" → "B".
- If that wouldn't give what was there (rule 7), since a capital is on a different letter in the two
  texts, the nearest edit takes that letter in. So "Ill", read as "Will", shows "Wi" → "I".
- An edit that only writes the capital that the word gets anyway isn't listed, as in "XThe" read as
  "The". Its cost still counts.
- A piece loses its capital if it starts with one and the word that's put in its place doesn't. That
  only settles a tie (rule 12), so a cheaper reading wins even if it loses one.
