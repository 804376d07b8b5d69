// Respells an explanation that was found in small letters, for texts that have capitals.

import ./explanations { Edit, Explanation, edited, end_of, fit, turns_into }

// `small` explains how `listed` came out as some other text. `intended` and `observed` are those
// two, with any of their characters made capitals. Returns the same mistakes for them.
//
// A letter that was kept may be a capital on one side only, as when "Will" came out as "Ill". Some
// edit has to cover it, so each takes charge of the kept letters that are nearest to it.
pub fn recased(small: Explanation, listed: Str, intended: Str, observed: Str) -> Explanation {
  require not small.edits.is_empty()
  require listed.char_count() == intended.char_count()
  require small.edits.all(it => listed.slice(it.at, it.at + it.intended.size) == it.intended)
  require observed.char_count() - intended.char_count()
    == small.edits.sum(it => it.observed.char_count() - it.intended.char_count())
  claim turns_into(result.edits, intended, observed)

  var edits = List<Edit>(), read_bytes = 0, written_bytes = 0, kept_before = 0
  for index, mistake in small.edits {
    invariant fit(edits, intended) and end_of(edits) <= read_bytes <= intended.size
    invariant 0 <= written_bytes <= observed.size
    invariant edited(edits, intended) + intended.bytes[end_of(edits)..read_bytes]
      == observed.bytes[..written_bytes]
    invariant if index == small.edits.size {
      read_bytes == intended.size and written_bytes == observed.size
    }

    if index == 0 { kept_before = listed[..mistake.at].char_count() }

    var before = intended[read_bytes..], after = observed[written_bytes..]
    reads = kept_before + mistake.intended.char_count()
    writes = kept_before + mistake.observed.char_count()
    same_start = before.first_chars(kept_before).common_prefix(after).size
    if small.edits.get(index + 1) is some(next) {
      between = listed[mistake.at + mistake.intended.size..next.at].char_count()
      kept_before = between / 2
      before = before.first_chars(reads + between - kept_before)
      after = after.first_chars(writes + between - kept_before)
    }

    same_end = without_first(before, reads).common_suffix(without_first(after, writes)).size

    // They're the same if the only mistake was to write a capital where there's one anyway.
    if before != after {
      edits.push(Edit {
        ..mistake,
        at: read_bytes + same_start,
        intended: before[same_start..before.size - same_end],
        observed: after[same_start..after.size - same_end],
      })
    }

    read_bytes += before.size
    written_bytes += after.size
  }

  Explanation { edits, cost: small.cost }
}

fn without_first(text: Str, char_count: Size) -> Str { text[text.first_chars(char_count).size..] }
