// Correcting with the setting for capitals.

import editcosts { Correction, Example, UnknownCost, WordList }
import ./answers { summary }
import ./scanner { nine_words, scanner }

fn with_capitals(observed: Str, words: WordList) -> Correction {
  scanner().correct(observed, words, capitals: true)
}

fn list_of(weights: List<(Text, F64)>) -> WordList { WordList(Map.of_pairs(weights)) }

fn explanations(correction: Correction) -> List<Text> {
  correction.changes.map(change => change.explanation.text())
}

test "a word with a capital costs what it would with a small letter" {
  correction = with_capitals("The Comer ofthe Modem", nine_words())
  expect summary(correction)
    == (
      "The Corner of the Modern",
      "22.37",
      `"Comer" to "Corner" at 4, "ofthe" to "of the" at 10, "Modem" to "Modern" at 16`,
    )

  expect explanations(correction)[0] == `"rn" → "m" at 2`
  small = scanner().correct("the comer ofthe modem", nine_words())
  expect correction.cost == small.cost
  expect correction.changes.map(it => it.explanation) == small.changes.map(it => it.explanation)
}

test "the setting is off unless it's asked for" {
  text = "The Comer ofthe Modem"
  correction = scanner().correct(text, nine_words())
  expect summary(correction) == ("The Comer of the Modem", "61.96", `"ofthe" to "of the" at 10`)
  expect scanner().correct(text, nine_words(), capitals: false) == correction
}

test "either of two parted words may have a capital" {
  correction = with_capitals("Ofthe theComer", nine_words())
  expect summary(correction)
    == ("Of the the Corner", "17.41", `"Ofthe" to "Of the" at 0, "theComer" to "the Corner" at 6`)
  expect explanations(correction)[1] == `" " → "" at 3, "rn" → "m" at 6`
  expect with_capitals("OfThe", nine_words()).text == "Of The"
}

test "a capital may follow punctuation, or start a word that was split" {
  expect summary(with_capitals("(Wil!) To gether.", nine_words()))
    == ("(Will) Together.", "21.11", `"Wil!" to "Will" at 1, "To gether" to "Together" at 7`)
}

test "only a piece's first letter is read as small" {
  expect summary(with_capitals("Café, Zxqvk", nine_words())) == ("Café, Zxqvk", "26.91", "")
  expect summary(with_capitals("THE COMER", nine_words())) == ("THE COMER", "36.00", "")
}

test "a listed name is found as before" {
  words = list_of([("école", 5.0), ("Bern", 4.0), ("corner", 1.0)])
  expect summary(with_capitals("École Bem", words))
    == ("École Bern", "5.03", `"Bem" to "Bern" at 7`)
}

test "a name and a word in small letters compete by their costs" {
  expect summary(with_capitals("Modem", list_of([("Modem", 1.0), ("modern", 1.0)])))
    == ("Modem", "1.09", "")
  expect summary(with_capitals("Modem", list_of([("Modem", 1.0), ("modern", 99.0)])))
    == ("Modern", "2.49", `"Modem" to "Modern" at 0`)
}

test "a word with a capital isn't changed to a name that only ties with it" {
  model = scanner()
  odds = (model.cost("Modern", "Modem") - model.cost("modem", "modem")).exp2()
  for (nudge, expected) in [(1e-13, "Modem"), (1e-9, "Modern")] {
    words = list_of([("Modern", odds * (1.0 + nudge)), ("modem", 1.0)])
    expect with_capitals("Modem", words).text == expected
  }
}

const dear = UnknownCost { per_run: 40.0 }

test "a capital isn't lost to a reading that only ties" {
  correction = scanner().correct("(Vill) Vogether.", nine_words(), dear, capitals: true)
  expect summary(correction)
    == ("(Will) Together.", "75.37", `"Vill" to "Will" at 1, "Vogether" to "Together" at 7`)
  expect explanations(correction)[0] == `"W" → "V" at 0`
}

fn at_dear_cost(observed: Str, capitals: Bool) -> (Text, Text) {
  correction = scanner().correct(observed, nine_words(), dear, capitals)
  (correction.text, correction.cost.to_fixed(2))
}

test at_dear_cost {
  "Xthe", true              => ("The", "40.27")
  "Vo gether", true         => ("Together", "47.96")
  "vill", true              => ("will", "35.03")
  "(Vill) Vogether.", false => ("(will) together.", "75.37")
}

test "each of two parted words keeps its capital, and so do two joined runs" {
  unknown = UnknownCost { per_run: 99.0 }
  expect scanner().correct("VillVogether", nine_words(), unknown, capitals: true).text
    == "Will Together"
  expect scanner().correct("Xto gether", nine_words(), dear, capitals: true).text == "Together"
}

test "a listed name keeps a capital too, unless the setting is off" {
  words = list_of([("Will", 1.0), ("'ill", 1.0)])
  expect scanner().correct("Vill", words, dear, capitals: true).text == "Will"
  expect scanner().correct("Vill", words, dear).text == "'ill"
}

test "a cheaper reading wins, even if it loses a capital" {
  model = scanner([Example { intended: "will", observed: "Vill" }])
  expect summary(model.correct("Vill", nine_words(), dear, capitals: true))
    == ("will", "5.35", `"Vill" to "will" at 0`)
}

test "nothing is gained unless the piece has a capital and the word has a small letter" {
  (word, observed) =
    each(("ßrn", "ẞm"), ("kern", "\u{212a}em"), ("Corner", "comer"), ("'corner", "Comer"))
  (words, unknown) = (list_of([(word, 1.0)]), UnknownCost { per_run: 99.0 })
  expect scanner().correct(observed, words, unknown, capitals: true)
    == scanner().correct(observed, words, unknown)
}

// Returns the one change that's made when an unknown run is dear, with its explanation.
fn forced(observed: Str, word: Str) -> Text {
  unknown = UnknownCost { per_run: 99.0 }
  correction = scanner().correct(observed, list_of([(word, 1.0)]), unknown, capitals: true)
  correction.changes.map(change => "{change}: {change.explanation}").join("; ")
}

test forced {
  "Bhe", "the"      => `"Bhe" to "The" at 0: "T" → "B" at 0`
  "Orner", "corner" => `"Orner" to "Corner" at 0: "Co" → "O" at 0`
  "Bthe", "the"     => `"Bthe" to "The" at 0: "T" → "Bt" at 0`
  "«Ⱥm»", "ⱥrn"     => `"Ⱥm" to "Ⱥrn" at 2: "rn" → "m" at 2`
}
