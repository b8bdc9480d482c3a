import ./lawsuit { NameError, Plaintiff, Service }
import ./samples { test_schedule }
import ./valuation { Claim }

fn ann_and_bo(amount: Money) -> Lawsuit {
  Lawsuit {
    plaintiffs: [Plaintiff { name: "Ann" }, Plaintiff { name: "Bo" }],
    defendants: ["Cy"],
    claims: [Claim { name: "debt", amount }],
    services: [
      Service { on: "Cy", method: "post", paid_by: "Bo" },
      Service { on: "Cy", method: "sheriff", paid_by: "Ann" },
    ],
  }
}

test "an office's filing and service fees are sent together" {
  assessment = assess(ann_and_bo(1000.01), test_schedule())
  expect assessment.payable_to == Map.of_pairs([("Cashier", 258.25), ("Sheriff", 40)])
  expect assessment.payable_by == Map.of_pairs([("Ann", 165), ("Bo", 133.25)])
  expect assessment.total == 298.25
}

test "an office whose fees are all waived is still listed" {
  lawsuit = Lawsuit { ..ann_and_bo(1000), waivers: Map.of_pairs([("Ann", "full")]) }
  assessment = assess(lawsuit, test_schedule())
  expect assessment.payable_to == Map.of_pairs([("Cashier", 58.25), ("Sheriff", 0)])
  expect assessment.payable_by == Map.of_pairs([("Ann", 0), ("Bo", 58.25)])
}

test "a lawsuit whose parties are unclear gets no fee" {
  lawsuit = Lawsuit { ..ann_and_bo(1), defendants: ["Cy", "Ann"] }
  expect assess(lawsuit, test_schedule()) fails NameError.repeated_party("Ann")
}

test "a total is refused only if what's payable is too large" {
  // Each of these costs a little over half of the largest amount.
  dear = Service { on: "Cy", method: "sheriff", quantity: 1_200_000_000_000_000, paid_by: "Ann" }
  lawsuit = Lawsuit {
    ..ann_and_bo(1),
    services: [dear, Service { ..dear, paid_by: each("Ann", "Bo") }],
  }

  expect assess(lawsuit, test_schedule()) fails money.TooLarge {}

  waived = Lawsuit { ..lawsuit, waivers: Map.of_pairs([("Ann", "full")]) }
  bo_serves = lawsuit.services[1].paid_by == "Bo"
  expect assess(waived, test_schedule()).total
    == if bo_serves { 48_000_000_000_000_050 } else { 50 }
}

test "a service whose fee is too large is refused, even if it would be waived" {
  dear = Service { on: "Cy", method: "sheriff", quantity: Int.max_value(), paid_by: "Ann" }
  lawsuit = Lawsuit { ..ann_and_bo(1), services: [dear], waivers: Map.of_pairs([("Ann", "full")]) }
  expect assess(lawsuit, test_schedule()) fails money.TooLarge {}
}
