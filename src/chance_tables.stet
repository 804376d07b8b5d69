// Tables of the chances with which a word list's symbols can come out as an observed text.
//
// A long text's chance is too small for an F64. But every alignment writes each character once, so
// all the chances of writing a character can be scaled up by one factor, which is taken out again
// at the end.

import ./channel { Channel }
import ./shelves { Code }
import ./symbols { Place, Symbol, place_of }

// The chance of one outcome for each symbol of the alphabet, and the highest for any letter.
pub data Outcome { by_code: List<F64>, highest: F64 }

// The chances of writing one observed character, multiplied by `scale`.
pub data Column { written: Outcome, inserted: F64, scale: F64 }

// What the rules of one family share: how many symbols they read, where in a word, and what they
// write.
pub data Shape { reads: Size, place: Place, written: List<Char> }

// Rules that differ only in which letters they read, so that at most one of them fits at any place
// in a word. `starts` has the columns at which the observed text has what they write.
pub data Family { shape: Shape, chances: List<(List<Code>, F64)>, highest: F64, starts: List<Size> }

pub data ChanceTables { columns: List<Column>, dropped: Outcome, families: List<Family> }

// No one alignment's chance is scaled up past this, which leaves room for their sum.
const most_scaled = F64(2).powi(600)

pub fn ChanceTables.new(
  channel: Channel,
  alphabet: Map<Symbol, Code>,
  observed: [Char],
  most_letters: Size,
) -> ChanceTables {
  singles = channel.singles
  letters = alphabet.filter_map((symbol, _) => symbol.as_char())
  choices = letters.map(letter => singles.at_char(letter))
  var families = families_in(channel, alphabet, observed)

  // Most of a long text has to be inserted, so a scale is as high as it can be without taking an
  // insertion past 1, or an edit that reads a symbol past its part of the most for an alignment.
  most_for_symbol = most_scaled.pow(1.0 / F64(min(most_letters + 2, observed.size)))
  columns = observed.map(char => {
    share = singles.random_share(char)
    var writes =
      List.filled_by(letters.size, at => choices[at].writes(char, share, letters[at] == char))
    inserted = singles.at_gap.writes(char, share, false)

    var scale = min(1.0 / inserted, most_for_symbol / (writes.max() else 1.0))
    for family in families {
      Shape { reads, written, .. } = family.shape
      if not written.has(char) { continue }

      most = if reads == 0 { 1.0 } else { most_for_symbol }
      scale = min(scale, (most / family.highest).pow(1.0 / F64(written.size)))
    }

    for edit chance in writes { chance *= scale }
    Column { written: Outcome(0.0, writes), inserted: inserted * scale, scale }
  })

  for edit family in families { family.scale_by(columns) }

  ChanceTables { columns, dropped: Outcome(1.0, choices.map(it => it.nothing)), families }
}

// A character has the same scale wherever it is, so one of the family's places does for them all.
fn Family.scale_by(edit self, columns: [Column]) {
  for column in columns[@starts[0]..].first_items(@shape.written.size) {
    @highest *= column.scale
    for edit entry in @chances { entry.1 *= column.scale }
  }
}

// The alphabet's two marks come before its letters.
fn Outcome.new(for_marks: F64, for_letters: [F64]) -> Outcome {
  Outcome { by_code: List.filled(2, for_marks) + for_letters, highest: for_letters.max() else 0.0 }
}

// Leaves out the families whose writing isn't in the text.
fn families_in(channel: Channel, alphabet: Map<Symbol, Code>, observed: [Char]) -> List<Family> {
  var by_shape = Map<Shape, Map<List<Code>, F64>>()
  for rule in channel.rules {
    intended = rule.rewrite.intended
    codes = intended.filter_map(symbol => alphabet.get(symbol))
    if codes.size < intended.size { continue }

    shape = Shape { reads: codes.size, place: place_of(intended), written: rule.rewrite.observed }
    by_shape.get_or_insert(shape, Map()).get_or_insert(codes, 0.0) += rule.chance()
  }

  by_shape.filter_map((shape, chances) => {
    var starts = List<Size>()
    for start in 0..=observed.size - shape.written.size {
      if observed[start..start + shape.written.size] == shape.written { starts.push(start) }
    }

    if starts.is_empty() { return none }

    Family {
      shape,
      chances: chances.map((codes, chance) => (codes, chance)),
      highest: chances.values().max() else 0.0,
      starts,
    }
  })
}
