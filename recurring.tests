const capped = RecurringRule { open_ended_months: 12, fixed_term_max_months: 42 }

fn worth(payment: Money, frequency: Frequency, payments: Count?) -> Money {
  Recurrence { frequency, payments }.value(payment, capped, :nearest)
}

test "a fixed term counts in full up to the schedule's limit" {
  expect worth(100, :monthly, 41) == 4100
  expect worth(100, :monthly, 42) == 4200
  expect worth(100, :monthly, 43) == 4200
  expect worth(100, :monthly, Int.max_value()) == 4200
}

test "a fixed term counts in full if the schedule has no limit" {
  rule = RecurringRule { open_ended_months: 12 }
  expect Recurrence { frequency: :yearly, payments: 99 }.value(100, rule, :nearest) == 9900
}

test "payments with no end count for the schedule's months" {
  expect Frequency.all.map(frequency => worth(1, frequency, none)) == [365, 52, 26, 12, 4, 2, 1]
}

test "a limit that falls between payments counts a part of one" {
  expect worth(1000.01, :yearly, 3) == 3000.03
  expect worth(1000.01, :yearly, 4) == 3500.04
  expect Recurrence { frequency: :yearly, payments: 4 }.value(1000.01, capped, :down) == 3500.03
}

test "a value that's too large is refused" {
  expect worth(90_000_000_000_000_000, :monthly, each(2, none)) fails money.TooLarge {}
}

test "a value that fits is given, however many months count" {
  rule = RecurringRule { open_ended_months: Int.max_value() }
  expect Recurrence { frequency: each(Frequency.all) }.value(0, rule, :nearest) == 0
  expect Recurrence { frequency: :monthly }.value(0.01, rule, :up) == 92_233_720_368_547_758.07
  expect Recurrence { frequency: :weekly }.value(0.01, rule, :down) fails money.TooLarge {}
}
