test "a sum is exact, or else refused" {
  expect add(0.10, 0.20) == 0.30
  expect add(92_233_720_368_547_758.06, 0.01) == 92_233_720_368_547_758.07
  expect add(92_233_720_368_547_758.07, 0.01) fails TooLarge {}
}

test "a product is exact, or else refused" {
  expect times(0.35, 3) == 1.05
  expect times(0.02, Int.max_value()) fails TooLarge {}
}

test "a fraction of a cent is rounded as asked" {
  expect Rounding.all.map(rounding => fraction(0.10, 1, 4, rounding)) == [0.03, 0.02, 0.03]
  expect Rounding.all.map(rounding => fraction(0.10, 1, 3, rounding)) == [0.03, 0.03, 0.04]
  expect fraction(0.10, 1, 2, each(Rounding.all)) == 0.05
}

test "a percentage is taken of any amount" {
  expect percent_of(200, 0.125, :nearest) == 0.25
  expect percent_of(92_233_720_368_547_758.07, 50, :down) == 46_116_860_184_273_879.03
}
