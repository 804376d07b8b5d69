# editcosts
This Stet package learns which mistakes a noisy source really makes, such as a scanner that reads
"rn" as "m" or a typist who drops the g of "-ing". You give it examples of what was intended and
what came out. It can then rank the likely originals of new input, or correct a whole text against a
word list, and it explains each answer.

## Learning and ranking
Add the package to a project with `stet add PATH/TO/THIS/FOLDER local/editcosts`. Each example on
this page is a whole program, so save it there as example.stet and run `stet run example.stet`.

```stet
import local/editcosts { Example }

fn main() {
  model = editcosts.learn([
    Example { intended: "modern", observed: "modem" },
    Example { intended: "corner", observed: "comer" },
    Example { intended: "burn", observed: "bum" },
    Example { intended: "barn", observed: "barn" },
    Example { intended: "rain", observed: "rain" },
  ])

  Console.print(model.confusion_table())
  for guess in model.rank("tom", ["ton", "top", "torn"], limit: 2) {
    Console.print("{guess.candidate} {guess.probability.to_fixed(3)}: {guess.explanation}")
  }
}
```
```text
intended  observed  where       rate  count  examples
"rn"      "m"       anywhere  75.00%    3.0         3

torn 0.993: "rn" → "m" at 2
top 0.005: "p" → "m" at 2
```

Train on the examples that came out right too, in their true proportion, or the model will expect
more mistakes than the source makes. Check that each example's two texts belong together, since
unrelated ones are learned as mistakes. For a longer program, run `stet run demo/main.stet` in this
folder.

## Correcting a text
Prepare a word list once, with a weight for how common each word is. It works with any model.

```stet
import local/editcosts { Example, WordList }

fn main() {
  model = editcosts.learn([
    Example { intended: "modern", observed: "modem" },
    Example { intended: "corner", observed: "comer" },
    Example { intended: "burn", observed: "bum" },
    Example { intended: "barn", observed: "barn" },
    Example { intended: "rain", observed: "rain" },
  ])

  words = WordList(Map.of_pairs([("the", 60.0), ("of", 30.0), ("corner", 5.0), ("barn", 5.0)]))
  correction = model.correct("the comer ofthe bam, Ann!", words)
  Console.print(correction.text)
  for change in correction.changes { Console.print("{change}: {change.explanation}") }

  Console.print(model.correct("The Comer ofthe Bam", words).text)
  Console.print(model.correct("The Comer ofthe Bam", words, capitals: true).text)
}
```
```text
the corner of the barn, Ann!
"comer" to "corner" at 4: "rn" → "m" at 2
"ofthe" to "of the" at 10: " " → "" at 2
"bam" to "barn" at 16: "rn" → "m" at 2
The Comer of the Bam
The Corner of the Barn
```

A cost is in bits, so an outcome that costs one more is half as likely. A run is a longest stretch
of text with no white space. `correct` returns the cheapest way to read all the runs, and of ways
that tie, one with the fewest changes. Each run is read in one of four ways:

| A run is read as | Which costs |
|-|-|
| Unknown, and left as it is | 10 bits, and 2 for each character but the punctuation at its ends. Nothing if it's all punctuation. |
| One listed word, perhaps itself | The word's price, and the cost of its coming out as the run. |
| Two listed words that lost their space | The same for each part, and the cost of a lone space coming out as nothing. |
| One listed word, with one ordinary space and the next run | The word's price, and the cost of its coming out as all three. |

A word's price is −log2(its weight ÷ the total weight), and by default case matters. Punctuation is
Unicode's punctuation and symbols. Any of it at the outer ends can be kept in place for free, or be
read as part of the word, as in "wil!". A run of more than 64 characters is always left as it is.

To make more changes or fewer, raise or lower the cost of an unknown run. To do that, pass
`editcosts.UnknownCost { per_run: 14.0, per_char: 2.0 }` after the word list.

### Capitals
If the list is in small letters and the text has sentences, turn `capitals` on, as the example's
last call does. It's off by default, since in some texts the case is what the source gets wrong.

A word that starts with a capital may then also be read as a listed word that starts with a small
letter, at what it would cost if its own first letter were small. The corrected word gets a capital.
That goes for each part of two words that lost their space, and for two runs that are joined. Other
letters are read as they stand, so "THE" gains nothing, and a listed name is found as before.

Of readings that tie in cost and have the fewest changes, one that loses the fewest capitals wins.
So if an X is as likely a mistake as an x, "Xthe" becomes "The" and not "the". A cheaper reading
still wins, even if it loses a capital.

An explanation shows the mistakes that it would in small letters, spelled with the capitals. If a
first letter was lost or added, its edit takes in the letter beside it, as in "Co" → "O".

## Calls
| Call | What it returns |
|-|-|
| `learn(examples, options)` | A `Model`. The options can be left out. |
| `model.rank(observed, candidates, limit)` | The best `limit` guesses (10 by default), best first. Each has its `candidate`, `probability`, `cost` and `explanation`. |
| `model.rank_weighted(observed, weights, limit)` | The same, for a Map from each candidate to how common it is. It fails with `BadWeight` unless each weight is finite and above 0. |
| `WordList(weights)` | A prepared list, from a Map like that one. It fails with a `BadWord` that names the `word`, if that's empty, has white space in it or has a bad weight. |
| `model.look_up(observed, words, limit)` | What `rank_weighted` would for that list, but much sooner. Each probability is within 0.01 of the ranking's. |
| `model.correct(observed, words, unknown, capitals)` | The corrected `text`, its `cost` and its `changes`. A change has `at` (a byte offset in the observed text), `observed`, `replacement` and `explanation`. `unknown` and `capitals` can be left out. It fails with `BadUnknownCost` if either number in `unknown` is negative or not finite. |
| `model.cost(intended, observed)` | The cost of one text coming out as the other, over all alignments. |
| `model.explain(intended, observed)` | The likeliest alignment's `edits`, and its `cost`. An edit has `at` (a byte offset in the intended text), `intended`, `observed`, `place` and `cost`. |
| `explanation.apply(intended)` | The text with the edits made, or none if they don't fit it. |
| `model.confusions`, `model.confusion_table()` | The mistakes that were learned, the commonest first, as records or as text. |

A guess's probability supposes that the original is among the candidates. To notice that it isn't,
look at the best cost.

In the table, the count is how many mistakes are put down to that row, and the rate is the count
divided by the times that `intended` came up. A mistake that two rows could have made is shared
between them, so for the whole chance of an outcome, use `model.cost`. `where` is anywhere, word
start, word end or whole word.

| Option | Default | Meaning |
|-|-|-|
| `min_support` | 3 | The distinct examples that a longer rule needs. At least 1. |
| `max_rule_length` | 4 | The most characters on either side of a rule. At least 1. |

## How it learns
1. It weighs all the alignments of each example, counts the edits in them, and takes new chances
   from those counts, until they settle (src/fitting.stet). A little of each character's chance is
   held back for edits that were never seen. In a long example, it skips the alignments that are
   too unlikely to count (src/band.stet).
2. It looks for clusters of neighboring steps that happen clearly more often than those chances
   predict, and makes them rules (src/promotion.stet). A word's start and end count as steps, so a
   rule can be tied to them.
3. It fits the chances again, drops the rules that have lost their support, the weakest first, and
   repeats until there's nothing to add, or until a round adds only a few rules to many.

## Speed and memory
Aligning two texts takes time and memory in proportion to the product of their lengths. It needs 16
bytes or so for each pair of their characters, and nothing refuses texts that need more memory than
there is. So learn from words and lines, and split a long document first, except to correct it.
Ranking aligns every candidate, so for a large dictionary and many queries, prepare a `WordList`.

bench/learn_and_rank.stet and bench/learning.stet measured these on one core, with words of 4 to 10
letters:

| Job | Time |
|-|-|
| Learn from 100,000 words | about 4 s |
| Learn from 2,000 lines of 10 words | about 1.5 s |
| The same, with a word doubled or added in every tenth line | about 2 s, and 7 s for 4,000 |
| Learn from 8,000 lines of a typist's, with a slip in one word in five | about 15 s |
| Learn from 3 texts of 2,000 characters | about 1 s |
| Rank 100,000 candidates | about 0.2 s |

A made-up scanner misread 50 words. The package put the original first for 49 of them, and plain
edit distance did for 42. The package also put it first for 991 of 1,000 words that the typist got
wrong.

Repeated examples make learning slower. Each is aligned only once a pass, but repeats make more
clusters stand out, and so more rules. 1,000 of the typist's lines took 1 s, ten copies of them 3 s,
and a hundred copies 5 s.

Lookups and corrections rule out most of a list by quick upper bounds on each word's chance
(src/bounds.stet), and align only the words that remain. For a list of up to 100,000 words like a
language's, with 4 to 10 letters from an alphabet of twenty or so, and a model that was learned from
such words, each of these takes at most 3 seconds, with `capitals` on or off:
- 300 lookups of misread words.
- Correcting a page of 300 runs, at the default cost for an unknown run. They may be words, entries
  in a table of contents or words that lost their spaces.
- Correcting a single run, such as one of those entries or a web address, whatever an unknown run
  costs.

bench/pages.stet and bench/long_runs.stet measured these on one core, with 100,000 such words. The
first four were about the same whether the weights were equal or followed Zipf's law.

| Job | Time |
|-|-|
| Prepare the list | about 0.03 s |
| 300 lookups of misread words | about 0.7 s |
| Correct a page of 300 words, even with `capitals` and one on every word | about 0.07 s |
| Correct 3,000 words | about 0.7 s |
| Correct 300 entries in a table of contents, or 300 runs of five words | about 0.1 s |
| Correct one entry or web address, with a million bits for an unknown run | about 0.3 s |

Correcting takes time and memory in step with the text's length. 300 lookups took about 1 s with a
model of 300 longer rules, and as long when every word had 8 to 14 letters. With a million bits for
an unknown run, a page of ordinary words took 0.2 to 0.5 s.

The 3 seconds don't cover other lists and texts, which can take far longer:
- **Long words from a small alphabet.** With 100,000 DNA sequences of 50 letters, 300 lookups took
  44 s, and a page of 300 took 12 s (bench/sequences.stet).
- **Many long runs, when an unknown run costs a lot.** Each can take as long as it would alone.
- **Runs for which thousands of words tie.** With a model that had no examples and a million bits
  for an unknown run, a run of 64 characters that no word has took 10 s.

## What's proved
`stet prove` shows that these hold for every call that returns. No call is proved to end.
- **Explanations.** Applying an explanation's edits to its candidate gives exactly the observed
  text, whether it came from `explain`, a ranking or a lookup.
- **Unseen edits.** In any model, each single edit has a chance above 0, and so does any text coming
  out as any other, however long they are.
- **Longer rules.** Each has a row in `model.confusions`, with a `support` of at least
  `min_support`. That's the number of distinct examples in which its change was found. Neither side
  of any row has more than `max_rule_length` characters.
- **Rankings and lookups.** They stay within their limit, and hold only candidates that they were
  given, each once, with the cost that `model.cost` gives.
- **A ranking's order.** In `rank` and `rank_weighted`, no candidate is left out before the limit is
  reached, and none is behind a worse one or left out for it. Worse means costlier, and twice the
  weight makes up for one bit.
- **Corrections.** Making the changes to the observed text gives exactly the corrected text. Each
  replacement is one listed word, or two with a space between, and its explanation turns it back
  into what was there. A listed word is given a capital only if `capitals` is on.
- **Bad input.** `rank_weighted`, `WordList` and `correct` fail exactly when the table of calls says
  that they do. A list that's accepted has just the words that it was given.
- **Panics.** `cost`, `explain`, `rank` and `rank_weighted` don't panic, except perhaps in making
  room for an alignment and in the arithmetic on its chances.

Those proofs start from some facts that are checked on every call, which panics if one is false.
`learn` checks that its options are in range, that its counts are from 0 to 1e20, and that each
rule's chance is from 0 to 1. `correct` checks that its changes are in order, don't overlap and cut
no character in two. Any index that isn't proved to be in range is checked too.

## What's only tested
`stet test --scripts` checks these on examples and on generated input. They aren't proved.
- **Costs.** A cost is finite, and an explanation is the likeliest one. Both match a plain version
  that lists every alignment. The chances of all outputs add up to 1, and an unseen edit costs more
  than a learned edit to the same character, though perhaps by only a few bits.
- **Learning.** The chances settle, and made-up sources' habits are recovered at their true rates. A
  mistake that three examples share becomes one rule, whatever letters are beside it. Edits that
  only meet by chance don't, and nor do those that are less than 1.5 times as common together as
  predicted. An example's changes and their places are found as `explain` shows them. The alignments
  that training skips change no likeliest alignment, and no step's share by as much as one in a
  million.
- **Rankings and lookups.** Probabilities follow Bayes' rule, and ties keep their order. A lookup
  has the words and the order of the full ranking, and nearly its probabilities.
- **Word lists.** Each word keeps its weight and gets the right price, and a failure names the first
  bad word.
- **Which changes are made.** A correction and its cost match a plain version that tries every
  reading, even for long runs and ties. Other white space and punctuation are left alone. Capitals
  are handled as described above, and turning them on never makes a text cost more.
- **Panics.** `learn`, `WordList`, `look_up` and `correct` don't panic, and nor do the two jobs that
  the proof about panics leaves out.
- **The table and the defaults.** The table has the right rates, counts, order and quoting, and the
  defaults are those on this page.
- **Speed.** Lookups and corrections keep to the 3 seconds above. Learning takes at most 20 s for
  2,000 lines with doubled or extra words, 40 s for 4,000, and 60 s for the typist's 8,000, whose
  model puts the original first for 97 words in 100. For seven made-up sources, it takes no longer
  than aligning each example 100 times. test/benchmarks.sh runs these.
