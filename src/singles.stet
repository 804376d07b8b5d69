// The chances of edits to single characters, estimated from how often each was seen.

// One choice that the source makes. At a character, it writes the same one, another or none. At a
// gap between characters, where `intended` is none, it inserts a character or moves on.
pub data Single { intended: Char?, observed: Char? }

pub const no_insertion = Single { intended: none, observed: none }

// Unicode has this many code points, leaving out the surrogates.
pub const char_count = 0x11_0000 - 0x800

// How often each kind of choice is made, whatever the character.
data Habits { kept: F64, replaced: F64, dropped: F64, inserted: F64, not_inserted: F64 }

// These imagined choices are added to the real ones. They keep every kind of edit possible, and
// start training from the belief that most characters come through unchanged.
const imagined = Habits { kept: 8.0, replaced: 1.0, dropped: 1.0, inserted: 0.5, not_inserted: 9.5 }

// Counts are of characters that are in memory, so none comes near this, and nor does their total.
const most_counted = 1e20

// So at least this much of a chance comes from the imagined choices.
const least_imagined = 1e-41

// No character's random share is below this.
pub const least_random_share = 1e-13

// The chances of the choices at one character, or at a gap. They're rounded sums, so a near-certain
// one can be just past 1. The claims' upper limits are only there to rule out infinities.
pub type Choices {
  // For each character, the part of its chance that comes from its own count.
  counted: Map<Char, F64>,
  // The parts that come from the source's habits.
  kept: F64,
  at_random: F64,
  // The whole chance of writing nothing.
  pub readonly nothing: F64,
}
  claim every _, part in @counted { 0.0 <= part <= 2.0 * most_counted }
  claim 0.0 <= @kept <= 2.0 * most_counted
  claim least_imagined <= @at_random <= 2.0 * most_counted
  claim least_imagined <= @nothing <= 2.0 * most_counted

// Beside its real counts, each character gets one more, which is spread over all choices by the
// source's habits. So no chance is 0, and the more often a character was seen, the less likely a
// new edit to it is.
fn Choices.new(counts: Map<Char?, F64>, kept: F64, at_random: F64, nothing: F64) -> Choices {
  require counts.all((_, count) => 0.0 <= count <= most_counted)
  require 0.0 <= counts.values().sum() <= most_counted
  require kept <= most_counted, at_random <= most_counted, nothing <= most_counted
  proved require kept >= 0.0 and at_random >= 0.5 and nothing >= 0.5

  habits = kept + at_random + nothing
  total = counts.values().sum() + 1.0
  Choices {
    counted: Map.of_pairs(counts.filter_map((observed, count) => (try observed, count / total))),
    kept: kept / habits / total,
    at_random: at_random / habits / total,
    nothing: ((counts.get(none) else 0.0) + nothing / habits) / total,
  }
}

// Returns the chance of writing a character. The caller passes its Singles.random_share, so that
// the inner loops make only one lookup for each pair of characters.
pub fn Choices.writes(self, char: Char, random_share: F64, is_intended: Bool) -> F64 {
  proved require least_random_share <= random_share <= 1.0
  claim 0.0 < result <= 10.0 * most_counted

  counted = @counted.get(char) else 0.0
  prove 0.0 <= counted <= 2.0 * most_counted
  at_random = @at_random * random_share
  counted + at_random + if is_intended { @kept } else { 0.0 }
}

pub type Singles {
  // The characters of the training data.
  pub readonly alphabet: Frozen<Set<Char>>,
  pub readonly counts: Map<Single, F64>,
  pub readonly at_gap: Choices,
  at_known_char: Map<Char, Choices>,
  at_new_char: Choices,
}

pub fn Singles.new(take alphabet: Frozen<Set<Char>>, take counts: Map<Single, F64>) -> Singles {
  require counts.all((_, count) => count >= 0.0)

  var at_gap = Map<Char?, F64>(), at_char = Map<Char, Map<Char?, F64>>(), habits = imagined
  for single, count in counts {
    invariant habits.kept >= 0.0 and habits.replaced >= 0.5 and habits.dropped >= 0.5
    invariant habits.inserted >= 0.5 and habits.not_inserted >= 0.5

    if single.intended is some(char) {
      at_char.get_or_insert(char, Map())[single.observed] = count
    } else {
      at_gap[single.observed] = count
    }

    match (single.intended, single.observed) {
      (none, none) => habits.not_inserted += count
      (none, some(_)) => habits.inserted += count
      (some(_), none) => habits.dropped += count
      (some(a), some(b)) => if a == b { habits.kept += count } else { habits.replaced += count }
    }
  }

  Habits { kept, replaced, dropped, inserted, not_inserted } = habits
  Singles {
    alphabet,
    counts,
    at_gap: Choices(at_gap, 0.0, inserted, not_inserted),
    at_known_char: Map.of_pairs(
      at_char.map((char, seen) => (char, Choices(seen, kept, replaced, dropped)))
    ),
    at_new_char: Choices(Map(), kept, replaced, dropped),
  }
}

pub fn Singles.at_char(self, char: Char) -> read Choices {
  @at_known_char.get(char) else @at_new_char
}

// Returns the chance that a character that's picked at random is this one. Each character of the
// alphabet has an equal share, and the rest of Unicode divides one more.
pub fn Singles.random_share(self, char: Char) -> F64 {
  claim least_random_share <= result <= 1.0

  proof fits_in_unicode(@alphabet.keys() + if @alphabet.has(char) { [] } else { [char] })
  share = 1.0 / F64(@alphabet.size + 1)
  if @alphabet.has(char) { share } else { share / F64(char_count - @alphabet.size) }
}

proof fn fits_in_unicode(chars: [Char]) {
  require chars.all_distinct(char => char)
  claim chars.size <= char_count

  pigeonhole_in_range(
    chars,
    char => if Int(char) < 0xd800 { Int(char) } else { Int(char) - 0x800 },
    0,
    char_count,
  )
}
