import ./lawsuit { Plaintiff, Share }
import ./samples { test_schedule }

fn parts(fee: Money, shares: [Share]) -> List<Money> {
  plaintiffs = List.filled_by(shares.size, at => Plaintiff { name: "P{at}", share: shares[at] })
  for_filing(fee, plaintiffs, test_schedule()).map(charge => charge.owed)
}

test "a lone plaintiff owes the whole filing fee" {
  expect for_filing(100, [Plaintiff { name: "Ann" }], test_schedule())
    == [Charge { purpose: :filing, office: "Cashier", party: "Ann", owed: 100 }]
}

test "plaintiffs divide a fee by their shares, and an odd cent goes to the first" {
  expect parts(100, [1, 1, 1]) == [33.34, 33.33, 33.33]
  expect parts(100, [3, 1]) == [75, 25]
  expect parts(0.01, [0, 1, 1]) == [0, 0.01, 0]
}

test "shares may be as large as any number" {
  expect parts(100, [Int.max_value(), Int.max_value()]) == [50, 50]
}
