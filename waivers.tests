import ./lawsuit { Plaintiff, Service }
import ./samples { test_schedule }

// Ann and Bo each owe 50.01 for filing, 20.00 to the sheriff and 15.00 to the courier.
fn payable_by(
  party: Name,
  held: [(Name, Name)],
  schedule: Schedule = test_schedule(),
) -> List<Money> {
  plaintiffs = [Plaintiff { name: "Ann" }, Plaintiff { name: "Bo" }]
  services = [Service { on: "Cy", method: "sheriff" }, Service { on: "Cy", method: "courier" }]
  lines = apply(charges.list(100.02, plaintiffs, services, schedule), Map.of_pairs(held), schedule)
  lines.filter(line => line.charge.party == party).map(line => line.payable)
}

test "a full waiver leaves only what can't be waived" {
  expect payable_by("Ann", [("Ann", "full")]) == [0, 0, 15]
}

test "a waiver of part of the filing fee leaves service alone, and rounds what's paid" {
  expect payable_by("Ann", [("Ann", "half")]) == [25.01, 20, 15]
  expect payable_by("Ann", [("Ann", "half")], Schedule { ..test_schedule(), rounding: :down })
    == [25, 20, 15]
}

test "another party's waiver changes nothing" {
  expect payable_by("Bo", [(each("Ann", "Cy"), each("full", "half"))]) == [50.01, 20, 15]
}

test "a waiver that the schedule lacks is refused, even if its holder owes nothing" {
  expect payable_by("Ann", [(each("Ann", "Cy"), "ful")]) fails NameError.unknown_waiver("ful")
}
