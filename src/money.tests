test "a sum is exact, or else refused" {
  expect add(0.10, 0.20) == 0.30
  expect add(92_233_720_368_547_758.06, 0.01) == 92_233_720_368_547_758.07
  expect add(92_233_720_368_547_758.07, 0.01) fails TooLarge {}
}
