import ./fixtures { chance_of, singles_of }

// One side of a single edit.
type Side = a | b | nothing

fn Side.char(self) -> Char? {
  match self {
    :a => 'a'
    :b => 'b'
    :nothing => none
  }
}

fn counted(counts: [(Side, Side, u16)]) -> Singles {
  var table = Map<Single, F64>()
  for (intended, observed, count) in counts {
    table[Single { intended: intended.char(), observed: observed.char() }] = F64(count)
  }

  singles_of("ab", table)
}

test "every choice is possible, and their chances add up to 1" (counts: [(Side, Side, u16)]) {
  singles = counted(counts)
  intended = each(Side.all).char()

  var total = 0.0
  for side in Side.all {
    chance = chance_of(singles, Single { intended, observed: side.char() })
    expect chance > 0.0
    total += chance
  }

  stranger = chance_of(singles, Single { intended, observed: 'ж' })
  expect stranger > 0.0
  expect (total + stranger * F64(char_count - 2)).is_near(1.0, 1e-12)
}

test "a chance is close to the share of the counts" {
  singles = counted([(:a, :a, 750), (:a, :b, 250)])
  expect chance_of(singles, Single { intended: 'a', observed: 'b' }).is_near(0.25, 0.001)
  expect chance_of(singles, Single { intended: 'a', observed: none }) < 0.0001
}

test "a new character is treated as the source treats the others" {
  dropped = Single { intended: 'ж', observed: none }
  expect chance_of(counted([(:a, :a, 1000)]), dropped) < 0.01
  expect chance_of(counted([(:a, :a, 500), (:a, :nothing, 500)]), dropped).is_near(0.5, 0.01)
}
