// The likeliest alignment of two texts, as a list of edits that a person can read and apply.

import ./channel { Channel }
import ./lattice { Lattice, cell_after }
import ./quoting { quoted }
import ./symbols { Place, Symbol, chars_in, place_of, symbols_of }

// The part `intended`, which starts at the byte `at` of the intended text, came out as `observed`.
// An insertion has an empty `intended`, and an omission has an empty `observed`. The place says
// where the rule behind the edit applies.
pub data Edit { at: Size, intended: Text, observed: Text, place: Place, cost: F64 }

// The edits go from left to right. The cost is more than theirs, since it includes getting the rest
// of the text right.
pub data Explanation { edits: List<Edit>, cost: F64 }

pub fn explain(channel: Channel, intended: Str, observed: Str) -> Explanation {
  claim turns_into(result.edits, intended, observed)
  claim never panics except [
    lattice.Grid.new,
    weight.Weight.times,
    weight.Weight.cost,
    weight.carried,
  ]

  symbols = symbols_of(intended)
  chars = observed.char_list()
  path = Lattice(channel, symbols, chars).best_path()

  var edits = List<Edit>(), read_bytes = 0, written_bytes = 0
  for at, step in path.steps {
    invariant read_bytes
      == symbols[..cell_after(path.steps[..at]).row].sum(symbol => symbol.byte_count())
    invariant written_bytes
      == chars[..cell_after(path.steps[..at]).column].sum(char => char.utf8_size())
    invariant fit(edits, intended) and end_of(edits) <= read_bytes <= intended.size
    invariant 0 <= written_bytes <= observed.size
    invariant edited(edits, intended) + intended.bytes[end_of(edits)..read_bytes]
      == observed.bytes[..written_bytes]

    invariant intended.is_boundary(read_bytes)
    invariant observed.is_boundary(written_bytes)

    reads = symbols[step.from.row..step.to.row].sum(symbol => symbol.byte_count())
    writes = chars[step.from.column..step.to.column].sum(char => char.utf8_size())
    proof symbols_end_at_boundary(intended, symbols, step.to.row)
    proof chars_end_at_boundary(observed, step.to.column)
    prove read_bytes + reads == symbols[..step.to.row].sum(symbol => symbol.byte_count())
    prove written_bytes + writes == chars[..step.to.column].sum(char => char.utf8_size())
    before = intended[read_bytes..read_bytes + reads]
    after = observed[written_bytes..written_bytes + writes]
    if before != after {
      edits.push(Edit {
        at: read_bytes,
        intended: before,
        observed: after,
        place: place_of(symbols[step.from.row..step.to.row]),
        cost: -step.chance.log2(),
      })
    }

    read_bytes += reads
    written_bytes += writes
  }

  proof chars_fill(observed)
  Explanation { edits, cost: path.cost }
}

// Makes the edits to a text. Returns none if they're out of order, or if the text doesn't have what
// one of them replaces.
pub fn Explanation.apply(self, intended: Str) -> Text? {
  claim (result is not none) == fit(@edits, intended)
  claim if result is some(output) { turns_into(@edits, intended, output) }

  var output = "", done = 0
  for at, change in @edits {
    invariant fit(@edits[..at], intended) and done == end_of(@edits[..at])

    output.add(try intended.slice(done, change.at))
    done = change.at + change.intended.size
    if intended.slice(change.at, done) != change.intended { return none }
    output.add(change.observed)
  }

  output.add(intended[done..])
  output
}

// The byte of the intended text at which the last edit ends.
pub spec fn end_of(edits: [Edit]) -> Int {
  if edits.last() is some(last) { last.at + last.intended.size } else { 0 }
}

// The edits are in order, and the text has what each one replaces.
pub spec fn fit(edits: [Edit], text: Str) -> Bool {
  every index, change in edits {
    end_of(edits[..index]) <= change.at
      and text.slice(change.at, change.at + change.intended.size) == change.intended
  }
}

// What the edits make of the text, up to the end of the last one.
pub spec fn edited(edits: [Edit], text: Str) -> [u8] {
  last = edits.last() else return []
  earlier = edits[..edits.size - 1]
  if not (end_of(earlier) <= last.at <= text.size) { return [] }
  edited(earlier, text) + text.bytes[end_of(earlier)..last.at] + last.observed.bytes
}

pub spec fn turns_into(edits: [Edit], intended: Str, observed: Str) -> Bool {
  fit(edits, intended)
    and edited(edits, intended) + intended.bytes[end_of(edits)..] == observed.bytes
}

// A text's characters account for all of its bytes.
proof fn chars_fill(text: Str) {
  claim text.char_list().sum(char => char.utf8_size()) == text.size
  decreases text.size

  if text.size > 0 {
    rest = text[utf8_width(text[0])..]
    chars_fill(rest)
  }
}

proof fn chars_end_at_boundary(text: Str, count: Int) {
  require 0 <= count <= text.char_list().size
  claim text.is_boundary(text.char_list()[..count].sum(char => char.utf8_size()))
  decreases text.size

  if count > 0 {
    rest = text[utf8_width(text[0])..]
    chars_end_at_boundary(rest, count - 1)
  }
}

proof fn symbols_end_at_boundary(text: Str, symbols: [Symbol], count: Int) {
  require chars_in(symbols) == text.char_list(), 0 <= count <= symbols.size
  claim text.is_boundary(symbols[..count].sum(symbol => symbol.byte_count()))

  chars = chars_in(symbols[..count])
  marks_take_no_bytes(symbols[..count])
  chars_end_at_boundary(text, chars.size)
}

proof fn marks_take_no_bytes(symbols: [Symbol]) {
  claim symbols.sum(symbol => symbol.byte_count())
    == chars_in(symbols).sum(char => char.utf8_size())
}

pub Edit is Shown {
  fn text(self) -> Text { "{quoted(@intended)} → {quoted(@observed)} at {@at}" }
}

pub Explanation is Shown {
  fn text(self) -> Text {
    if @edits.is_empty() { "no edits" } else { @edits.map(change => change.text()).join(", ") }
  }
}
