# Reviews
Both bugs from 2027-01-08 have since been fixed, and so has the lost capital. README.md has today's
times.

## 2027-01-08, at 986699a
I found one bug, which is about speed. I found no wrong answer and no panic.

### Bug: a line of a table of contents can take half a minute to correct
The model and the list are those of bench/pages.stet (seed 1, 100,000 words of equal weight), in an
optimized build. An *entry* is a title, 40 full stops and "12", with no spaces, as in
`Introduction........................................12`.

| Text | Unknown cost | `capitals` off | On |
|-|-|-|-|
| Five entries (Preface, Introduction, Methods, Results, Index), then the list's first 295 words | `per_run: 1e6` | 133 s | 197 s |
| The entry for Introduction alone | `per_run: 1e6` | 25 s | 35 s |
| The same | `per_run: 1000.0` | 19 s | 30 s |
| `https://www.example.org/docs/getting-started/index.html` alone | `per_run: 1e6` | 24 s | 24 s |
| That entry on each of 300 lines, as in an index | the default | 3.1 s | 5.9 s |
| For comparison, the list's first 300 words | `per_run: 1e6` | 0.1 s | 0.1 s |

The right answer is a few seconds at most. The tickets ask for 3 s for a page of 300 words, with or
without `capitals`. README.md tells a user to raise the unknown cost to get more changes, and says
that with a million bits a page took 0.4 to 2 s, or up to 7 s with long words.

It isn't just that model. With the tickets' 30 examples, the lone entry took 21 s and 30 s at a
million bits, and the 300 lines took 3.8 s and 7.0 s at the default. With English words and a
scanner that also adds specks, 300 different entries took 7 s and 16 s at the default, and 48 s and
89 s with `per_run: 14.0, per_char: 4.0`.

### For the owner to decide
README.md or NOTES.md names each of these, so I don't count them as bugs.
- **A correction can lose a sentence's capital, with `capitals` on.** Add "X" → "X" and "x" → "x" to
  the ticket's examples, and use its nine words. "Xogether" becomes "together", though "Together"
  costs the same. Should the capital win a tie? It's rare: I lost none in 149 corrections of a
  misread capital in English words.
- **Nothing refuses texts that are too long to align.** `cost` on two texts of 10,000 characters
  took 2 GB, so two of 100,000 would need about 160 GB. I didn't run that. Should such a call fail,
  and not use up its caller's memory?
- **Words that lost their spaces miss the 3 s for a page.** 300 runs of five capitalized English
  words each took 4.5 to 7.7 s with `capitals` on, at the default unknown cost.
- **Repeating the examples slows learning.** 1,000 lines took 2 s, ten copies of them 13 s and a
  hundred copies 31 s. NOTES.md says that copies can make more rules, but not that they take longer.

### What I tried
- Some 10,000 random models, lists and texts, against a separate version of the tickets' rules that
  tries every reading, with `capitals` on and off. Costs and numbers of changes all matched, and
  lookups matched the full ranking. The texts had many ties, accents, no-break spaces, and Georgian,
  Deseret, Turkish and circled letters.
- Every pair of a capital and its small letter, against Python's tables (Unicode 14).
- Weights from 5e-324 to 1.7e308, words of 200 letters, a huge `limit`, and an infinite total cost.
- English prose from a made-up scanner, with 100,000 words: as it stands, in title case and in
  capitals, and up to 45,000 words long. Also forms, banners, web addresses and Russian.
- Learning from sources with a known habit: capitals, ROT13, doubled, swapped and lost letters,
  suffixes, wrong encodings, CR LF, empty texts, DNA and Chinese. Also shuffled examples, and both
  options at 1 and at the largest Int.

## 2027-01-08, second review, at fb1550a
I found one more bug, which is about the speed of learning. I found no wrong answer and no panic.
The code hasn't changed since the review above, so its bug is still open.

### Bug: learning takes minutes if the source now and then writes a word twice
Each example is a line from `random_line(10, edit rng)` in bench/scanner.stet, with seed 1. It comes
out right, except that every tenth line has its first word twice, as in "the the". So one word in a
hundred is doubled. The options are the defaults, and the build is optimized.

| Lines | Nothing doubled | One word in a hundred doubled |
|-|-|-|
| 1,000 | 0.6 s | 16 s |
| 2,000 | 1.8 s | 110 s |
| 4,000 | 2.5 s | 561 s |

The right answer is seconds, and about twice as long for twice the lines. README.md gives about 6 s
for 2,000 lines of 10 words, and about 4 s for 100,000 words. It warns of texts that don't belong
together, but these do, and a doubled word is an ordinary slip for SPEC.md's hurried typist.

It isn't just those lines:
- 2,000 lines of English prose took 104 s with one word in a hundred doubled. With one in twenty, I
  stopped it after 400 s.
- 100,000 examples of one word each, with one in a hundred doubled, took 41 s when they were drawn
  from that prose. From a list of 100,000 words, I stopped it after 400 s.
- An extra random word in place of the doubled one took 181 s for the 2,000 lines. Losing the first
  word instead took only 7 s.

Up to four runs shared four cores, so these times may be a little high.

### For the owner to decide
README.md says that harder cases take longer, so I don't count these as bugs.
- **Long words from a small alphabet miss the tickets' 3 s.** With 100,000 DNA sequences of 50
  letters and 3% of letters misread, 300 lookups took 42 s, and a page of 300 took 18 s. At 20
  letters they took 6 s and 2 s. Are such lists meant to be covered?
- **Learning a typist's slips grows faster than the examples do.** With slips at 4% of letters,
  2,000 lines of English took 5 s, and 10,000 took 66 s. Should the README say so?

### What I tried
- Learning from 2,000 and 20,000 words of 13 sources, and then ranking. They included phonetic
  spelling, transliteration, Morse, a phone's keypad, caps lock, a shifted hand, lost vowels, and
  words that were cut short, spaced out, lost or replaced.
- Eight such models, with 66 to 581 rows. 3,200 lookups matched the full ranking, and 240 corrections
  cost the same as the cheapest of all readings, with `capitals` off. No row's support was above the
  number of distinct examples in which `explain` showed its change.
- Lookups and pages with 100,000 words of Chinese, Korean, digits, part numbers and DNA, and with a
  model that had no examples.
- Which characters count as white space and punctuation, for all of Unicode 14 but private use. Also
  how odd spaces and invisible characters are quoted.
- The README's examples, in a new project that got the package by `stet add`. Also the demo, CR LF
  texts, and 16 tasks that shared one model and one list.
