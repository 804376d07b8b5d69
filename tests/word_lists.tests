import editcosts { BadWord, WordList }

fn list_with(word: Str, weight: F64) -> WordList {
  WordList(Map.of_pairs([("the", 400.0), (copy word, weight), ("of", 250.0)]))
}

test "a word can't be empty, or have white space in it" {
  expect list_with("", 1.0) fails BadWord { word: "", problem: :empty }

  word: Text = each("ice cream", " ice", "ice\n", "\t", "ice\u{a0}cream", "ice\u{3000}")
  expect list_with(word, 1.0) fails BadWord { word, problem: :white_space }
}

test "a word's weight has to be a finite number above 0" {
  expect list_with("will", each(0.0, -1.0, F64.nan(), F64.infinity())) fails BadWord {
    word: "will",
    problem: :bad_weight,
  }
}

test "a failure names the first bad word" {
  expect WordList(Map.of_pairs([("will", 0.0), ("", 1.0)])) fails BadWord { word: "will", .. }
  expect BadWord { word: "ice cream", problem: :white_space }.text()
    == `the word "ice cream" has white space in it`
  expect BadWord { word: "", problem: :empty }.text() == `the word "" is empty`
  expect BadWord { word: "will", problem: :bad_weight }.text()
    == `the word "will" needs a weight that's a finite number above 0`
}

test "a list may be empty, and a word may be any other text" {
  expect WordList(Map()) succeeds
  expect list_with(each("The", "it's", "--", "🙂"), 5e-324) succeeds
}
