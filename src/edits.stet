// The chances of all the edits by which a word list's symbols can come out as an observed text.

import ./channel { Channel }
import ./shelves { Code }
import ./symbols { Place, Symbol, place_of }

// The chance of one outcome for each symbol of the alphabet, and the highest for any letter.
pub data Outcome { by_code: List<F64>, highest: F64 }

// The chances of writing one observed character.
pub data Column { written: Outcome, inserted: F64 }

// What the rules of one family share: how many symbols they read, where in a word, and what they
// write.
pub data Shape { reads: Size, place: Place, written: List<Char> }

// Rules that differ only in which letters they read, so that at most one of them fits at any place
// in a word. `starts` has the columns at which the observed text has what they write.
pub data Family { shape: Shape, chances: List<(List<Code>, F64)>, highest: F64, starts: List<Size> }

pub data Edits { columns: List<Column>, dropped: Outcome, families: List<Family> }

pub fn Edits.new(channel: Channel, alphabet: Map<Symbol, Code>, observed: [Char]) -> Edits {
  singles = channel.singles
  letters = alphabet.filter_map((symbol, _) => symbol.as_char())
  choices = letters.map(letter => singles.at_char(letter))
  columns = observed.map(char => {
    share = singles.random_share(char)
    writes =
      List.filled_by(letters.size, at => choices[at].writes(char, share, letters[at] == char))
    Column { written: Outcome(0.0, writes), inserted: singles.at_gap.writes(char, share, false) }
  })

  dropped = Outcome(1.0, choices.map(it => it.nothing))
  Edits { columns, dropped, families: families_in(channel, alphabet, observed) }
}

// The alphabet's two marks come before its letters.
fn Outcome.new(for_marks: F64, for_letters: [F64]) -> Outcome {
  Outcome { by_code: List.filled(2, for_marks) + for_letters, highest: for_letters.max() else 0.0 }
}

fn families_in(channel: Channel, alphabet: Map<Symbol, Code>, observed: [Char]) -> List<Family> {
  var by_shape = Map<Shape, Map<List<Code>, F64>>()
  for rule in channel.rules {
    intended = rule.rewrite.intended
    codes = intended.filter_map(symbol => alphabet.get(symbol))
    if codes.size < intended.size { continue }

    shape = Shape { reads: codes.size, place: place_of(intended), written: rule.rewrite.observed }
    by_shape.get_or_insert(shape, Map()).get_or_insert(codes, 0.0) += rule.chance()
  }

  by_shape.map((shape, chances) => {
    var starts = List<Size>()
    for start in 0..=observed.size - shape.written.size {
      if observed[start..start + shape.written.size] == shape.written { starts.push(start) }
    }

    Family {
      shape,
      chances: chances.map((codes, chance) => (codes, chance)),
      highest: chances.values().max() else 0.0,
      starts,
    }
  })
}
