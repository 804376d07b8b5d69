fn prices(weights: [F64]) -> List<Text> {
  words = WordList(Map.of_pairs(List.filled_by(weights.size, at => ("w{at}", weights[at]))))
  words.entries.map(entry => entry.price.to_fixed(6))
}

test "a word's price is minus the logarithm of its share of the weight" {
  expect prices([1.0, 4.0, 1.0, 2.0]) == ["3.000000", "1.000000", "3.000000", "2.000000"]
  expect prices([0.3]) == ["0.000000"]
}

test "extreme weights have finite prices" {
  expect prices([F64.max_value(), 5e-324, F64.max_value()])
    == ["1.000000", "2099.000000", "1.000000"]
}
