const steps: List<Step> = [
  Step { from: 0, fee: 35 },
  Step { from: 500, fee: 40, plus_each: Increment { width: 500, fee: 20 } },
  Step { from: 2000, fee: 150, plus_percent: 5 },
  Step { from: 10_000, fee: 600 },
]

fn fees(on_boundary: Side, values: [Money]) -> List<Money> {
  values.map(value => Scale { on_boundary, steps }.climb(value, :nearest).fee)
}

test "a value on a boundary follows the stated side" {
  expect fees(:lower_step, [499.99, 500, 500.01]) == [35, 35, 60]
  expect fees(:upper_step, [499.99, 500, 500.01]) == [35, 60, 60]
  expect fees(:lower_step, [2000, 10_000]) == [100, 550]
  expect fees(:upper_step, [2000, 10_000]) == [150, 600]
}

test "so does a value on the boundary between two increments" {
  expect fees(:lower_step, [999.99, 1000, 1000.01]) == [60, 60, 80]
  expect fees(:upper_step, [999.99, 1000, 1000.01]) == [60, 80, 80]
}

test "a percentage is taken only of the part above the step's start" {
  expect fees(each(Side.all), [3000, 2000.09, 2000.10]) == [200, 150, 150.01]
}

test "the scale covers every value" {
  expect fees(each(Side.all), [0, 92_233_720_368_547_758.07]) == [35, 600]
}

test "a value of 0 reaches the first increment" {
  step = Step { from: 0, fee: 1, plus_each: Increment { width: 10, fee: 2 } }
  expect Scale { on_boundary: each(Side.all), steps: [step] }.climb(0, :nearest).fee == 3
}

test "a fee that's too large is refused" {
  step = Step { from: 0, fee: 0, plus_each: Increment { width: 0.01, fee: 1 } }
  scale = Scale { on_boundary: each(Side.all), steps: [step] }
  expect scale.climb(92_233_720_368_547_758.07, :nearest) fails money.TooLarge {}
}

test "increments are refused if there are too many to count, even if they're free" {
  step = Step { from: 0, fee: 7, plus_each: Increment { width: 0.01, fee: 0 } }
  largest: Money = 92_233_720_368_547_758.07
  expect Scale { on_boundary: :lower_step, steps: [step] }.climb(largest, :nearest).fee == 7
  expect Scale { on_boundary: :upper_step, steps: [step] }.climb(
    largest, :nearest,
  ) fails money.TooLarge {}
}
