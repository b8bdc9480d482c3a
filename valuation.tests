const rule = RecurringRule { open_ended_months: 12 }

fn cumulative(amount: Money) -> Claim { Claim { name: "debt", amount } }

fn alternative(amount: Money, take group: Name? = none) -> Claim {
  Claim { name: "remedy", amount, kind: :alternative, group }
}

fn value_of(claims: [Claim]) -> Money { value_claims(claims, rule, :nearest).value }

fn counted(claims: [Claim]) -> List<Bool> {
  value_claims(claims, rule, :nearest).claims.map(valued => valued.is_counted)
}

test "cumulative claims are added, even if they're alike" {
  expect value_of([cumulative(100.10), cumulative(100.10), cumulative(0.05)]) == 200.25
}

test "only the largest alternative counts, wherever it's listed" {
  claims = [alternative(300), cumulative(50), alternative(900), alternative(899.99)]
  expect value_of(claims) == 950
  expect counted(claims) == [false, true, true, false]
  expect value_of(claims.reversed()) == 950
}

test "alternatives that tie count once" {
  expect value_of([alternative(70), alternative(70)]) == 70
  expect counted([alternative(70), alternative(70)]) == [true, false]
}

test "the largest of each group counts" {
  claims = [
    alternative(1, "roof"),
    alternative(20, "car"),
    alternative(3, "roof"),
    alternative(400),
  ]
  expect value_of(claims) == 423
}

test "a value is refused only if what counts is too large" {
  huge: Money = 90_000_000_000_000_000
  expect value_of([alternative(huge), alternative(huge)]) == huge
  expect value_of([alternative(huge), cumulative(huge)]) fails money.TooLarge {}
}

test "a recurring claim is converted before it's added or compared" {
  rent = Claim { name: "rent", amount: 100, recurring: Recurrence { frequency: :monthly } }
  expect value_of([rent, cumulative(5)]) == 1205
  expect value_of([alternative(1000), Claim { ..rent, kind: :alternative }]) == 1200
}
