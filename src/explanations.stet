// The likeliest alignment of two texts, as a list of edits that a person can read and apply.

import unicode
import ./channel { Channel }
import ./lattice { Lattice }
import ./symbols { Place, place_of, symbols_of }

// The part `intended`, which starts at the byte `at` of the intended text, came out as `observed`.
// An insertion has an empty `intended`, and an omission has an empty `observed`. The place says
// where the rule behind the edit applies.
pub data Edit { at: Size, intended: Text, observed: Text, place: Place, cost: F64 }

// The edits go from left to right. The cost is more than theirs, since it includes getting the rest
// of the text right.
pub data Explanation { edits: List<Edit>, cost: F64 }

pub fn explain(channel: Channel, intended: Str, observed: Str) -> Explanation {
  symbols = symbols_of(intended)
  chars = observed.char_list()
  path = Lattice(channel, symbols, chars).best_path()

  var edits = List<Edit>(), read_bytes = 0, written_bytes = 0
  for step in path.steps {
    reads =
      symbols[step.from.row..step.to.row].sum(symbol => Int(symbol.as_char()?.utf8_size() else 0))
    writes = chars[step.from.column..step.to.column].sum(char => Int(char.utf8_size()))
    before = intended[read_bytes..read_bytes + reads]
    after = observed[written_bytes..written_bytes + writes]
    if before != after {
      edits.push(Edit {
        at: read_bytes,
        intended: before,
        observed: after,
        place: place_of(symbols[step.from.row..step.to.row]),
        cost: -step.chance.log2(),
      })
    }

    read_bytes += reads
    written_bytes += writes
  }

  Explanation { edits, cost: path.cost }
}

// Makes the edits to a text. Returns none if they're out of order, or if the text doesn't have what
// one of them replaces.
pub fn Explanation.apply(self, intended: Str) -> Text? {
  var output = "", done = 0
  for change in @edits {
    output.add(try intended.slice(done, change.at))
    done = change.at + change.intended.size
    if intended.slice(change.at, done) != change.intended { return none }
    output.add(change.observed)
  }

  output.add(intended[done..])
  output
}

pub Edit is Shown {
  fn text(self) -> Text { "{quoted(@intended)} → {quoted(@observed)} at {@at}" }
}

pub Explanation is Shown {
  fn text(self) -> Text {
    if @edits.is_empty() { "no edits" } else { @edits.map(change => change.text()).join(", ") }
  }
}

// Puts quotes around a text, so that a space or nothing at all can be seen, and escapes what can't.
pub fn quoted(text: Str) -> Text {
  var output = "\""
  for char in text.chars {
    if char is '"' | '\\' { output.push('\\') }
    if unicode.is_printable(char) and not unicode.is_default_ignorable(char) {
      output.push_char(char)
    } else {
      output.add("\\u\{{Int(char).hex(1)}}")
    }
  }

  output + "\""
}
