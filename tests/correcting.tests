import editcosts { BadUnknownCost, Correction, UnknownCost, WordList }
import ./answers { summary }
import ./scanner { nine_words, scanner }
import ./sources { written }

fn corrected(observed: Str) -> (Text, Text, Text) {
  summary(scanner().correct(observed, nine_words()))
}

test corrected {
  "the Zxqvk, 1984 --" => ("the Zxqvk, 1984 --", "39.36", "")
  "to  gether"         => ("to  gether", "24.35", "")
  "to\ngether"         => ("to\ngether", "24.35", "")
  "ofthecomer"         => ("ofthecomer", "30.00", "")
  ""                   => ("", "0.00", "")
  "* ...)"             => ("* ...)", "0.00", "")
  "  \n"               => ("  \n", "0.00", "")
  "«comer»"            => ("«corner»", "7.53", `"comer" to "corner" at 2`)
  "\u{a0}$comer+"      => ("\u{a0}$corner+", "7.53", `"comer" to "corner" at 3`)
}

test "lines that end in CR LF keep their ends, and aren't joined" {
  expect corrected("the comer\r\nofthe\r\nto\r\ngether\r\n")
    == (
      "the corner\r\nof the\r\nto\r\ngether\r\n",
      "39.19",
      `"comer" to "corner" at 4, "ofthe" to "of the" at 11`,
    )
}

test "a letter with a separate accent isn't taken for the listed accented letter" {
  text = "cafe\u{301} caf\u{e9}"
  expect corrected(text) == (text, "26.91", "")
}

test "two words that lost their space are parted" {
  correction = scanner().correct("the comer ofthe modem", nine_words())
  expect summary(correction)
    == (
      "the corner of the modern",
      "22.37",
      `"comer" to "corner" at 4, "ofthe" to "of the" at 10, "modem" to "modern" at 16`,
    )

  expect correction.changes.map(change => change.explanation.text())
    == [`"rn" → "m" at 2`, `" " → "" at 2`, `"rn" → "m" at 4`]
}

test "each of two parted words may be misread, and have punctuation outside it" {
  (text, _, changes) = corrected("“wil!comer?”")
  expect text == "“will corner?”" and changes == `"wil!comer" to "will corner" at 3`
}

test "a word that was split is joined" {
  expect corrected("(café)  wil!,\n\tto gether.")
    == (
      "(café)  will,\n\ttogether.",
      "28.02",
      `"wil!" to "will" at 9, "to gether" to "together" at 16`,
    )
}

test "only one ordinary space can be inside a word" {
  expect corrected("to{each("\t", "\u{a0}", "\u{2009}", " \n")}gether").2 == ""
}

test "a run that's all punctuation can be part of a split word" {
  unknown = UnknownCost { per_run: 100.0 }
  words = WordList(Map.of_pairs([("etc...", 1.0)]))
  expect summary(scanner().correct("etc ...)", words, unknown)).2 == `"etc ..." to "etc..." at 0`
}

test "a run is joined to the neighbor that makes the whole text cheaper" {
  (model, text) = (scanner(), "to get her")
  for (toget, gether, expected) in [(9.0, 1.0, "toget her"), (1.0, 9.0, "to gether")] {
    words =
      WordList(Map.of_pairs([("toget", toget), ("gether", gether), ("to", 1.0), ("her", 1.0)]))
    expect model.correct(text, words).text == expected
  }
}

test "only runs of up to 64 characters are joined" {
  (before, after) = ("(".repeat(62), ")".repeat(58))
  together = WordList(Map.of_pairs([("together", 1.0)]))
  expect scanner().correct("{before}to gether", together).text == "{before}together"
  expect scanner().correct("to gether{after}", together).text == "together{after}"
  for text in ["{before}(to gether", "to gether){after}"] {
    expect scanner().correct(text, together).changes.all(change => not change.observed.has(' '))
  }
}

test "two runs can be joined into a word of more than 64 characters" {
  (half, word) = ("e".repeat(40), "e".repeat(80))
  correction = scanner().correct("{half} {half}", WordList(Map.of_pairs([(word, 1.0)])))
  expect summary(correction) == (word, "8.31", "\"{half} {half}\" to \"{word}\" at 0")
  expect correction.changes[0].explanation.text() == `"" → " " at 40`
}

test "of tied readings, the one with the fewest changes is taken" {
  model = scanner()

  // At this share of the weight for each part, changing both runs ties with joining them.
  apart = model.cost("corner", "comer") + model.cost("burn", "bum")
  odds = (model.cost("cornerburn", "comer bum") - apart).exp2()
  share = (-1.0 + (1.0 + odds).sqrt()) / odds
  for (nudge, expected) in [(1e-13, "cornerburn"), (1e-6, "corner burn")] {
    weights: Map<Text, F64> = Map.of_pairs([
      ("corner", share * (1.0 + nudge)),
      ("burn", share * (1.0 + nudge)),
      ("cornerburn", 1.0 - 2.0 * share),
    ])

    expect model.correct("comer bum", WordList(weights), UnknownCost { per_run: 99.0 }).text
      == expected
  }
}

test "a huge cost doesn't hide the differences that follow it" {
  long = "x".repeat(65)
  unknown = UnknownCost { per_char: each(1e30, F64.max_value()) }
  expect scanner().correct("{long} to gether comer", nine_words(), unknown).text
    == "{long} together corner"
}

test "a text whose cost is too much for an F64 is still corrected" {
  long = "x".repeat(65)
  correction = scanner().correct("{long} comer", nine_words(), UnknownCost { per_char: 1e308 })
  expect correction.changes.map(change => change.text()) == [`"comer" to "corner" at 66`]
  expect correction.text == "{long} corner" and correction.cost == F64.infinity()
}

test "punctuation may be a misread letter" {
  correction = scanner().correct("(wil!)", nine_words())
  expect correction.text == "(will)"
  expect correction.changes.map(change => "{change}: {change.explanation}")
    == [`"wil!" to "will" at 1: "l" → "!" at 3`]
}

test "a run of more than 64 characters is left as it is" {
  dots = each(".", "…").repeat(59)
  expect corrected("comer{dots}") == ("corner{dots}", "7.53", `"comer" to "corner" at 0`)
  expect corrected("comer{dots}.") == ("comer{dots}.", "20.00", "")
}

test "a listed word of more than 64 characters costs what an unknown run does" {
  (length, cost) = each((64, "0.55"), (65, "140.00"))
  word = "e".repeat(length)
  expect summary(scanner().correct(word, WordList(Map.of_pairs([(word, 1.0)])))) == (word, cost, "")
}

test "with an empty list, every run is unknown" {
  expect summary(scanner().correct("the comer", WordList(Map()))) == ("the comer", "36.00", "")
}

test "the caller can say what an unknown run costs" {
  text = "the comer ofthe modem"
  free = UnknownCost { per_run: 0.0, per_char: 0.0 }
  expect scanner().correct(text, nine_words(), free) == Correction { text, cost: 0.0, changes: [] }

  unknown = UnknownCost { per_run: 1.0, per_char: 0.25 }
  expect scanner().correct("(it's)", nine_words(), unknown).cost == 2.0
}

test "an unknown run's costs can't be negative or infinite" {
  bad = each(-1.0, F64.infinity(), F64.nan())
  unknown = each(UnknownCost { per_run: bad }, UnknownCost { per_char: bad })
  expect scanner().correct("", nine_words(), unknown) fails BadUnknownCost { .. }
  expect BadUnknownCost { given: UnknownCost { per_run: -1.0 } }.text()
    == "an unknown run's costs have to be finite and at least 0, but are -1 and 2 a character"
}

test "a change that only ties with leaving the run isn't made" {
  (model, words) = (scanner(), nine_words())
  cost = model.correct("comer", words).cost
  tied = UnknownCost { per_run: cost + each(0.0, 1e-13), per_char: 0.0 }
  expect model.correct("comer", words, tied).text == "comer"

  dearer = UnknownCost { per_run: cost + 1e-9, per_char: 0.0 }
  expect model.correct("comer", words, dearer).text == "corner"
}

test "two runs aren't joined if that only ties with leaving them" {
  (model, words) = (scanner(), WordList(Map.of_pairs([("together", 1.0)])))
  half = model.cost("together", "to gether") / 2.0
  for (nudge, expected) in [(1e-13, "to gether"), (1e-9, "together")] {
    unknown = UnknownCost { per_run: half + nudge, per_char: 0.0 }
    expect model.correct("to gether", words, unknown).text == expected
  }
}

test "a listed word isn't changed to another that only ties with it" {
  model = scanner()
  odds = (model.cost("modern", "modem") - model.cost("modem", "modem")).exp2()
  tied = WordList(Map.of_pairs([("modern", odds * (1.0 + 1e-13)), ("modem", 1.0)]))
  expect model.correct("modem", tied).changes.is_empty()
}

test "the README's example" {
  model = editcosts.learn(written("modern>modem corner>comer burn>bum barn rain"))
  words = WordList(Map.of_pairs([("the", 60.0), ("of", 30.0), ("corner", 5.0), ("barn", 5.0)]))
  correction = model.correct("the comer ofthe bam, Ann!", words)
  expect correction.text == "the corner of the barn, Ann!"
  expect correction.changes.map(change => "{change}: {change.explanation}") == [
    `"comer" to "corner" at 4: "rn" → "m" at 2`,
    `"ofthe" to "of the" at 10: " " → "" at 2`,
    `"bam" to "barn" at 16: "rn" → "m" at 2`,
  ]

  expect model.correct("The Comer ofthe Bam", words).text == "The Comer of the Bam"
  expect model.correct("The Comer ofthe Bam", words, capitals: true).text
    == "The Corner of the Barn"
}
