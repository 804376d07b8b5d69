// The chances of edits to single characters, estimated from how often each was seen.

// One choice that the source makes. At a character, it writes the same one, another or none. At a
// gap between characters, where `intended` is none, it inserts a character or moves on.
pub data Single { intended: Char?, observed: Char? }

pub const no_insertion = Single { intended: none, observed: none }

// Unicode has this many code points, leaving out the surrogates.
pub const char_count = 0x11_0000 - 0x800

// How often each kind of choice is made, whatever the character.
data Habits { kept: F64, replaced: F64, dropped: F64, inserted: F64, not_inserted: F64 }

// These imagined choices are added to the real ones. They keep every kind of edit possible, and
// start training from the belief that most characters come through unchanged.
const imagined = Habits { kept: 8.0, replaced: 1.0, dropped: 1.0, inserted: 0.5, not_inserted: 9.5 }

// The chances of the choices at one character, or at a gap.
pub type Choices {
  // For each character, the part of its chance that comes from its own count.
  counted: Map<Char, F64>,
  // The parts that come from the source's habits.
  kept: F64,
  at_random: F64,
  // The whole chance of writing nothing.
  pub readonly nothing: F64,
}

// Beside its real counts, each character gets one more, which is spread over all choices by the
// source's habits. So no chance is 0, and the more often a character was seen, the less likely a
// new edit to it is.
fn Choices.new(counts: Map<Char?, F64>, kept: F64, at_random: F64, nothing: F64) -> Choices {
  habits = kept + at_random + nothing
  total = counts.values().sum() + 1.0
  Choices {
    counted: Map.of_pairs(counts.filter_map((observed, count) => (try observed, count / total))),
    kept: kept / habits / total,
    at_random: at_random / habits / total,
    nothing: ((counts.get(none) else 0.0) + nothing / habits) / total,
  }
}

// Returns the chance of writing a character. The caller passes its Singles.random_share, so that
// the inner loops make only one lookup for each pair of characters.
pub fn Choices.writes(self, char: Char, random_share: F64, is_intended: Bool) -> F64 {
  (@counted.get(char) else 0.0) + @at_random * random_share + if is_intended { @kept } else { 0.0 }
}

pub type Singles {
  // The characters of the training data.
  pub readonly alphabet: Frozen<Set<Char>>,
  pub readonly counts: Map<Single, F64>,
  pub readonly at_gap: Choices,
  at_known_char: Map<Char, Choices>,
  at_new_char: Choices,
}

pub fn Singles.new(take alphabet: Frozen<Set<Char>>, take counts: Map<Single, F64>) -> Singles {
  var at_gap = Map<Char?, F64>(), at_char = Map<Char, Map<Char?, F64>>(), habits = imagined
  for single, count in counts {
    if single.intended is some(char) {
      at_char.get_or_insert(char, Map())[single.observed] = count
    } else {
      at_gap[single.observed] = count
    }

    match (single.intended, single.observed) {
      (none, none) => habits.not_inserted += count
      (none, some(_)) => habits.inserted += count
      (some(_), none) => habits.dropped += count
      (some(a), some(b)) => if a == b { habits.kept += count } else { habits.replaced += count }
    }
  }

  Habits { kept, replaced, dropped, inserted, not_inserted } = habits
  Singles {
    alphabet,
    counts,
    at_gap: Choices(at_gap, 0.0, inserted, not_inserted),
    at_known_char: Map.of_pairs(
      at_char.map((char, seen) => (char, Choices(seen, kept, replaced, dropped)))
    ),
    at_new_char: Choices(Map(), kept, replaced, dropped),
  }
}

pub fn Singles.at_char(self, char: Char) -> read Choices {
  @at_known_char.get(char) else @at_new_char
}

// Returns the chance that a character that's picked at random is this one. Each character of the
// alphabet has an equal share, and the rest of Unicode divides one more.
pub fn Singles.random_share(self, char: Char) -> F64 {
  share = 1.0 / F64(@alphabet.size + 1)
  if @alphabet.has(char) { share } else { share / F64(char_count - @alphabet.size) }
}
