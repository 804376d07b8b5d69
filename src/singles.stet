// The chances of edits to single characters, estimated from how often each was seen.

// One choice that the source makes. At a character, it writes the same one, another or none. At a
// gap between characters, where `intended` is none, it inserts a character or moves on.
pub data Single { intended: Char?, observed: Char? }

pub const no_insertion = Single { intended: none, observed: none }

// Unicode has this many code points, leaving out the surrogates.
pub const char_count = 0x11_0000 - 0x800

// How often each kind of choice is made, whatever the character.
data Habits { kept: F64, replaced: F64, dropped: F64, inserted: F64, not_inserted: F64 }

// These imagined choices are added to the real ones. They keep every kind of edit possible, and
// start training from the belief that most characters come through unchanged.
const imagined = Habits { kept: 8.0, replaced: 1.0, dropped: 1.0, inserted: 0.5, not_inserted: 9.5 }

pub type Singles {
  alphabet: Set<Char>,
  pub readonly counts: Map<Single, F64>,
  totals: Map<Char?, F64>,
  habits: Habits,
}

// The alphabet is the characters of the training data.
pub fn Singles.new(take alphabet: Set<Char>, take counts: Map<Single, F64>) -> Singles {
  var totals = Map<Char?, F64>(), habits = imagined
  for single, count in counts {
    totals.get_or_insert(single.intended, 0.0) += count
    match (single.intended, single.observed) {
      (none, none) => habits.not_inserted += count
      (none, some(_)) => habits.inserted += count
      (some(_), none) => habits.dropped += count
      (some(a), some(b)) => if a == b { habits.kept += count } else { habits.replaced += count }
    }
  }

  Singles { alphabet, counts, totals, habits }
}

pub fn Singles.recounted(self, take counts: Map<Single, F64>) -> Singles {
  Singles(@alphabet, counts)
}

// Returns the chance of a choice, among all those with the same `intended`. Beside its real counts,
// each character gets one more, which is spread over all choices by the source's habits. So the
// chance is never 0, and the more often a character was seen, the less likely a new edit to it is.
pub fn Singles.chance(self, single: Single) -> F64 {
  count = @counts.get(single) else 0.0
  total = @totals.get(single.intended) else 0.0
  (count + @chance_by_habit(single)) / (total + 1.0)
}

fn Singles.chance_by_habit(self, single: Single) -> F64 {
  Habits { kept, replaced, dropped, inserted, not_inserted } = @habits
  at_gaps = inserted + not_inserted
  at_chars = kept + replaced + dropped

  match (single.intended, single.observed) {
    (none, none) => not_inserted / at_gaps
    (none, some(b)) => inserted * @chance_at_random(b) / at_gaps
    (some(_), none) => dropped / at_chars
    (some(a), some(b)) =>
      (replaced * @chance_at_random(b) + if a == b { kept } else { 0.0 }) / at_chars
  }
}

// Each character of the alphabet has an equal share, and the rest of Unicode divides one more.
fn Singles.chance_at_random(self, char: Char) -> F64 {
  share = 1.0 / F64(@alphabet.size + 1)
  if @alphabet.has(char) { share } else { share / F64(char_count - @alphabet.size) }
}
