// Corrects a whole text, by choosing the cheapest reading of its runs.

import unicode
import ./explanations { Explanation, quoted }
import ./readings { Reader, Reading, Run, UnknownCost }

// The part `observed`, which starts at the byte `at` of the observed text, was meant to be
// `replacement`. The explanation is of the replacement coming out as that part.
pub data Change { at: Size, observed: Text, replacement: Text, explanation: Explanation }

pub Change is Shown {
  fn text(self) -> Text { "{quoted(@observed)} to {quoted(@replacement)} at {@at}" }
}

// The changes go from left to right. The cost is that of the whole text, changed or not.
pub data Correction { text: Text, cost: F64, changes: List<Change> }

// One of the numbers was negative, infinite or not a number.
pub data BadUnknownCost { given: UnknownCost }

pub BadUnknownCost is Shown {
  fn text(self) -> Text {
    "an unknown run's costs have to be finite and at least 0, "
      + "but are {@given.per_run} and {@given.per_char} a character"
  }
}

pub fn correct(reader: Reader, observed: Str) -> Correction {
  var text = "", done = 0, cost = 0.0, changes = List<Change>()
  for reading in cheapest_readings(reader, observed) {
    cost += reading.cost
    mend = reading.mend else continue
    replaced = observed[mend.start..mend.end]
    changes.push(Change {
      at: mend.start,
      observed: replaced,
      replacement: mend.replacement,
      explanation: explanations.explain(reader.channel, mend.replacement, replaced),
    })

    text.add(observed[done..mend.start])
    text.add(mend.replacement)
    done = mend.end
  }

  text.add(observed[done..])
  Correction { text, cost, changes }
}

fn cheapest_readings(reader: Reader, observed: Str) -> List<Reading> {
  runs_in(observed).map(run => reader.read_alone(run))
}

fn runs_in(text: Str) -> List<Run> {
  var runs = List<Run>(), at = 0
  loop {
    (gap, rest) = unicode.split_prefix_where(text[at..], char => char.is_space())
    if rest.is_empty() { return runs }

    (run, _) = unicode.split_prefix_where(rest, char => not char.is_space())
    runs.push(Run { at: at + gap.size, text: run })
    at += gap.size + run.size
  }
}
