// A small scanner and a small word list, for which costs can be worked out by hand.

import editcosts { Example, Model, WordList }

pub fn scanner(more: [Example] = []) -> Model {
  mistakes = [
    ("modern", "modem"),
    ("corner", "comer"),
    ("burn", "bum"),
    ("of the", "ofthe"),
    ("together", "to gether"),
    ("bell", "bel!"),
  ]

  editcosts.learn(
    more + mistakes.flat_map(((intended, observed)) => {
      List.filled(4, Example { intended, observed: intended }) + [Example { intended, observed }]
    })
  )
}

pub fn nine_words() -> WordList {
  WordList(Map.of_pairs([
    ("the", 400.0),
    ("of", 250.0),
    ("to", 200.0),
    ("will", 60.0),
    ("corner", 30.0),
    ("modern", 30.0),
    ("together", 20.0),
    ("café", 9.0),
    ("modem", 1.0),
  ]))
}
