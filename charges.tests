import ./lawsuit { Plaintiff, Share }
import ./samples { test_schedule }

fn parts(fee: Money, shares: [Share]) -> List<Money> {
  plaintiffs = List.filled_by(shares.size, at => Plaintiff { name: "P{at}", share: shares[at] })
  list(fee, plaintiffs, [], test_schedule()).map(charge => charge.owed)
}

test "a lone plaintiff owes the whole filing fee" {
  expect list(100, [Plaintiff { name: "Ann" }], [], test_schedule())
    == [Charge { purpose: :filing, office: "Cashier", party: "Ann", owed: 100 }]
}

test "plaintiffs divide a fee by their shares, and an odd cent goes to the first" {
  expect parts(100, [1, 1, 1]) == [33.34, 33.33, 33.33]
  expect parts(100, [3, 1]) == [75, 25]
  expect parts(0.01, [0, 1, 1]) == [0, 0.01, 0]
}

test "shares may be as large as any number" {
  expect parts(100, [Int.max_value(), Int.max_value()]) == [50, 50]
}

// Returns the charges that follow Ann's and Bo's parts of the filing fee.
fn charges_for(service: Service) -> List<Text> {
  plaintiffs = [Plaintiff { name: "Ann" }, Plaintiff { name: "Bo" }]
  charges = list(100, plaintiffs, [service], test_schedule())
  charges[2..].map(charge => "{charge.party} owes {charge.office} {charge.owed}")
}

test "the plaintiffs divide a service, which is owed to its method's office" {
  expect charges_for(Service { on: "Cy", method: "post", quantity: 3 })
    == ["Ann owes Cashier 12.38", "Bo owes Cashier 12.37"]
}

test "a party who is named as the payer owes all of a service" {
  expect charges_for(Service { on: "Cy", method: "sheriff", paid_by: "Bo" })
    == ["Bo owes Sheriff 40.00"]
}

test "a method that the schedule lacks is refused" {
  expect charges_for(Service { on: "Cy", method: "Post" }) fails NameError.unknown_method("Post")
}
