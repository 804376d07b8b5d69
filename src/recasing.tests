import random
import unicode
import /tests/texts { random_text }
import ./fixtures { untrained }

// Each mistake is its byte offset in the small letters, what was intended and what came out.
fn respelled(mistakes: List<(Size, Text, Text)>, intended: Str, observed: Str) -> Text {
  edits = mistakes.map(((at, from, to)) => Edit {
    at,
    intended: from,
    observed: to,
    place: :anywhere,
    cost: 1.0,
  })

  recased(Explanation { edits, cost: 9.0 }, unicode.lower_simple(intended), intended, observed)
    .text()
}

test "a mistake is spelled as the texts are" {
  expect respelled([(2, "rn", "m")], "Corner", "Comer") == `"rn" → "m" at 2`
  expect respelled([(0, "t", "b")], "The", "Bhe") == `"T" → "B" at 0`
  expect respelled([(0, "m", "rn")], "Modem", "Rnodem") == `"M" → "Rn" at 0`
}

test "offsets follow a capital that has fewer bytes than its small letter" {
  expect respelled([(3, "rn", "m")], "Ⱥrn", "Ⱥm") == `"rn" → "m" at 2`
}

test "the nearest mistake takes in a kept letter that's a capital on one side only" {
  expect respelled([(0, "w", "")], "Will", "Ill") == `"Wi" → "I" at 0`
  expect respelled([(0, "", "x")], "The", "Xthe") == `"T" → "Xt" at 0`
  expect respelled([(2, "rn", "m"), (6, " ", ""), (7, "r", "")], "corner Roof", "comeRoof")
    == `"rn" → "m" at 2, "r " → "R" at 5, "R" → "" at 7`
}

test "a mistake that only wrote the capital isn't listed" {
  expect respelled([(0, "", "x"), (0, "t", "T")], "The", "XThe") == `"" → "X" at 0`
}

test "with capitals anywhere, the edits still fit, and keep their places and costs" (seed: Int) {
  var rng = random.new(seed)
  (listed, read_as) = (random_text("aéⱥ ", 0, 7, edit rng), random_text("aéⱥ ", 0, 7, edit rng))
  if listed == read_as { return }

  small = explanations.explain(untrained(""), listed, read_as)
  expect recased(small, listed, listed, read_as) == small

  (intended, observed) = (with_capitals(listed, edit rng), with_capitals(read_as, edit rng))
  shown = recased(small, listed, intended, observed)
  expect shown.apply(intended) == observed and shown.cost == small.cost
  expect shown.edits.map(it => (it.place, it.cost)) == small.edits.map(it => (it.place, it.cost))
}

fn with_capitals(text: Str, edit rng: random.Rng) -> Text {
  Text.from_chars(text.char_list()
    .map(char => if rng.chance(0.3) { unicode.upper_char(char) } else { char }))
}
