// Corrects a whole text, by choosing the cheapest reading of its runs.

import unicode
import ./explanations { Explanation }
import ./quoting { quoted }
import ./readings { Reader, Reading, Run, UnknownCost }
import ./recasing { recased }
import ./tally { Tally }

// The part `observed`, which starts at the byte `at` of the observed text, was meant to be
// `replacement`. The explanation is of the replacement coming out as that part.
pub data Change { at: Size, observed: Text, replacement: Text, explanation: Explanation }

pub Change is Shown {
  fn text(self) -> Text { "{quoted(@observed)} to {quoted(@replacement)} at {@at}" }
}

// The changes go from left to right. The cost is that of the whole text, changed or not.
pub data Correction { text: Text, cost: F64, changes: List<Change> }

// One of the numbers was negative, infinite or not a number.
pub data BadUnknownCost { given: UnknownCost }

pub BadUnknownCost is Shown {
  fn text(self) -> Text {
    "an unknown run's costs have to be finite and at least 0, "
      + "but are {@given.per_run} and {@given.per_char} a character"
  }
}

// The byte of the observed text at which the last change ends.
pub spec fn end_of(changes: [Change]) -> Int {
  if changes.last() is some(last) { last.at + last.observed.size } else { 0 }
}

// The changes are in order, and the text has what each one replaces.
pub spec fn fit(changes: [Change], text: Str) -> Bool {
  every index, change in changes {
    end_of(changes[..index]) <= change.at
      and text.slice(change.at, change.at + change.observed.size) == change.observed
  }
}

// What the changes make of the text, up to the end of the last one.
pub spec fn changed(changes: [Change], text: Str) -> [u8] {
  last = changes.last() else return []
  earlier = changes[..changes.size - 1]
  if not (end_of(earlier) <= last.at <= text.size) { return [] }
  changed(earlier, text) + text.bytes[end_of(earlier)..last.at] + last.replacement.bytes
}

pub spec fn turns_into(changes: [Change], observed: Str, corrected: Str) -> Bool {
  fit(changes, observed)
    and changed(changes, observed) + observed.bytes[end_of(changes)..] == corrected.bytes
}

pub fn correct(reader: Reader, observed: Str) -> Correction {
  claim turns_into(result.changes, observed, result.text)
  claim every change in result.changes {
    reader.words.has_one_or_two(change.replacement, reader.capitals)
      and explanations.turns_into(change.explanation.edits, change.replacement, change.observed)
  }

  var text = "", done = 0, cost = 0.0, changes = List<Change>()
  for reading in cheapest_readings(reader, observed) {
    invariant fit(changes, observed) and done == end_of(changes)

    cost += reading.cost
    mend = reading.mend else continue
    replaced = observed[mend.start..mend.end]
    as_weighed = explanations.explain(reader.channel, mend.listed, mend.read_as)
    changes.push(Change {
      at: mend.start,
      observed: replaced,
      replacement: mend.replacement,
      explanation: recased(as_weighed, mend.listed, mend.replacement, replaced),
    })

    text.add(observed[done..mend.start])
    text.add(mend.replacement)
    done = mend.end
  }

  text.add(observed[done..])
  Correction { text, cost, changes }
}

// How the best reading of a text would end, if the text stopped after one of its runs.
data Ending { reading: Reading, run_count: Size }

// Returns readings that cover each run once, from left to right.
fn cheapest_readings(reader: Reader, observed: Str) -> List<Reading> {
  claim every reading in result { reading.is_from(reader) }

  runs = runs_in(observed)

  // `added` is what the previous run added to the best tally. Comparing whole tallies would lose
  // small differences to rounding, once they had grown large.
  var endings = List<Ending>(), added = Tally {}
  for at, run in runs {
    alone = reader.read_alone(run)
    apart = added.plus(alone.tally())
    if at > 0 and reader.read_joined(observed, runs[at - 1], run, apart) is some(joined) {
      added = joined.tally().minus(added)
      endings.push(Ending { reading: joined, run_count: 2 })
    } else {
      added = alone.tally()
      endings.push(Ending { reading: alone, run_count: 1 })
    }
  }

  var chosen = List<Reading>(), left = runs.size
  while left > 0 {
    chosen.push(endings[left - 1].reading)
    left -= endings[left - 1].run_count
  }

  chosen.reverse()
  chosen
}

fn runs_in(text: Str) -> List<Run> {
  var runs = List<Run>(), at = 0
  loop {
    (gap, rest) = unicode.split_prefix_where(text[at..], char => char.is_space())
    if rest.is_empty() { return runs }

    (run, _) = unicode.split_prefix_where(rest, char => not char.is_space())
    runs.push(Run { at: at + gap.size, text: run })
    at += gap.size + run.size
  }
}
