type Halvings = Int where 0 <= it <= 3000

fn halved(times: Int) -> Weight {
  var weight = one
  for _ in 0..times { weight = weight.times(0.5) }
  weight
}

test "a product far below the smallest float keeps its cost" {
  var weight = one
  for _ in 0..1000 { weight = weight.times(1e-30) }
  expect weight.cost().is_near(30_000.0 * F64(10).log2(), 1e-6)
}

test "sums and comparisons agree with logarithms" (a: Halvings, b: Halvings) {
  expected = F64(min(a, b)) - (1.0 + F64(-(a - b).abs()).exp2()).log2()
  expect halved(a).plus(halved(b)).cost().is_near(expected, 1e-9)
  expect halved(a).is_below(halved(b)) == (a > b)
  expect halved(a).larger(halved(b)) == halved(min(a, b))
}

test "a square costs twice as much" (times: Halvings) {
  expect halved(times).squared() == halved(2 * times)
}

test "a sum carries from one scale to the next" {
  times = each(1, 2) * bits_per_scale + each(-1, 0, 1)
  expect halved(times).plus(halved(times)) == halved(times - 1)
  expect halved(times).plus(halved(times + 1)) == halved(times - 1).times(0.75)
}

test "zero is below everything, and adds nothing" (times: Halvings) {
  weight = halved(times)
  nothing = each(zero, halved(1000).times(0.0))
  expect nothing.is_below(weight) and not weight.is_below(nothing)
  expect nothing.plus(weight) == weight and weight.plus(nothing) == weight
}

test "a share of a tiny whole is an ordinary number" (whole: Halvings, more: u8) {
  expect halved(whole + more).divided_by(halved(whole)) == (-F64(more)).exp2()
}

test "the smallest chance doesn't underflow, whatever it multiplies" (times: Halvings) {
  expect halved(times).times(5e-324) == halved(times + 1074)
}
